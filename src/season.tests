// Plays seasons against the real server, beside the list that paper.tests keeps. After each step,
// the rosters, the printer's sheets, the payments, and each player's own screen and mail have to
// agree with the paper.
import calls { Edit, Seen }
import server/scenarios { Checkpoint, TestClient, checkpoint, kill, start, wait }
import ../share/kit { ShirtSize, Style }
import ../share/money { Amount, Balance, Kind, Method, Percent, pesos }
import ../share/numbers { Number }
import ./batches { Line, NextBatch }
import ./book { Due, EntryDetails, TeamDues }
import ./helpers {
  add_player, add_style, add_team, all_players, book_of, invited, joined, mail_to, player_named,
  seen_batch, seen_book, seen_linking, signed_in,
}
import ./main { play }
import ./numbering { Popular, Signup, requests_of }
import ./orders { OrderDetails, PlacedOrder }
import ./paper { Back, Design, Paper, Person, Receipt, Row, Side, Slip, net }
import ./payments
import ./players { Linking, ListedPlayer, PlayerDetails }
import ./progress
import ./rosters
import ./styles
import ./swaps { Offer, Swap, Trader }
import ./teams { TeamDetails }

with scenarios

// Olga is an organizer, and Ana and Ben are players. The last three are listed with no account.
const accounts: List<Text> = ["olga", "ana", "ben"]
const listed: List<Text> = ["Cris", "Dino", "Eli"]

// Whom a step is about, as a position among the people on the paper.
type Who = Int where 0 <= it <= 5

// `owner` is the player's own account, or the admin's if they have none.
type Caller = owner | admin | olga | ana

data Choice {
  side: Side,
  wishes: (Popular, Popular, Popular),
  design: Design,
  size: ShirtSize,
  back: Back,
}

type Step =
  | order(Who, Choice, Caller)
  | move(Who)
  | cancel(Who, Caller)
  | swap(Who, teammate: Who, Caller)
  | record(Who, Popular?, Caller)
  | link(listed: Who, joined: Who, Caller)
  | send(Ticked, Caller)
  | send_late(Ticked)
  | rename(Side)
  | reprice(Design)
  | enter(Who, Kind, Sum, Method, Caller)
  | void(Who, position: Who, Caller)
  | settle(Side, Method, Caller)
  | require_share(Share)
  | restart

// These fall on either side of a Sando's down payments.
table Sum     | amount: Amount {
  one         | 1
  third       | 149
  nearly_half | 224
  half        | 225
  whole       | 450
}

table Share | percent: Percent {
  nothing   | 0
  third     | 33
  half      | 50
  whole     | 100
}

type Ticked = both | only(Side)

fn Ticked.sides(self) -> List<Side> {
  if self is :only(side) { [side] } else { [:tigers, :eagles] }
}

// The printing screen at some moment, and the paper as it was then.
data Look { screen: NextBatch, paper: Paper }

// The ids are in the order of Side and of Design.
data Season {
  clients: Map<Text, TestClient>,
  team_ids: List<Text>,
  style_ids: List<Text>,
  paper: Paper,
}

fn new_season() -> Season {
  admin = signed_in("admin")
  var clients = Map<Text, TestClient>()
  clients["olga"] = invited("olga", :organizer).0
  for name in accounts[1..] { clients[name] = joined(name) }
  for name in listed { _ = add_player(admin, name) }
  paper = Paper {
    people: accounts.map(name => Person { name, account: name })
      + listed.map(name => Person { name }),
  }

  team_ids = paper.team_names.map(name => add_team(admin, name))
  style_ids =
    Design.all.map(design => add_style(admin, design.name, price: paper.prices[Int(design)]))
  clients["admin"] = admin
  Season { clients, team_ids, style_ids, paper }
}

fn Season.client(self, account: Str) -> TestClient { copy (@clients.get(account) else never) }

// Linking makes one person of two, so there may be fewer than six.
fn Season.person(self, who: Who) -> Person { copy @paper.people[who % @paper.people.size] }

fn Season.id_of(self, person: Person) -> Text { player_named(@client("admin"), person.name).id }

fn account_of(caller: Caller, person: Person) -> Text {
  if caller is :owner { person.account else "admin" } else { caller.name }
}

fn sender_of(caller: Caller) -> Text {
  if caller is :owner { "admin" } else { caller.name }
}

// The account that takes a step.
fn Season.actor(self, step: Step) -> Text {
  match step {
    :order(who, _, caller)
      | :cancel(who, caller)
      | :record(who, _, caller)
      | :enter(who, _, _, _, caller)
      | :void(who, _, caller)
      | :link(who, _, caller) => account_of(caller, @person(who))
    :move(who) => account_of(:owner, @person(who))
    :send(_, caller) | :settle(_, _, caller) | :swap(_, _, caller) => sender_of(caller)
    :send_late(_) | :rename(_) | :reprice(_) | :require_share(_) | :restart => "admin"
  }
}

fn is_organizer(account: Str) -> Bool { account == "admin" or account == "olga" }

fn status_of(is_accepted: Bool) -> Int {
  if is_accepted { 200 } else { 400 }
}

// The order as it's saved.
fn Season.details(self, slip: Slip) -> OrderDetails {
  OrderDetails {
    team_id: @team_ids[Int(slip.side)],
    style_id: @style_ids[Int(slip.design)],
    size: slip.size,
    printed_name: slip.back.saved,
    wishes: slip.wishes,
  }
}

fn slip_for(person: Person, choice: Choice) -> Slip {
  Choice { side, wishes, design, size, back } = choice
  ranked = copy requests_of([Signup { wishes, old_number: none }])[0].wishes
  Slip { player: person.name, side, design, size, back, wishes: ranked }
}

// ## The steps

// `earlier` is from before the last step.
fn Season.take_step(edit self, step: Step, earlier: Look) {
  match step {
    :order(who, choice, caller) => @order(@person(who), slip_for(@person(who), choice), caller)
    :move(who) => if @paper.slip_of(@person(who).name) is some(slip) {
      side: Side = if slip.side is :tigers { :eagles } else { :tigers }
      @order(@person(who), Slip { ..slip, side }, :owner)
    }
    :cancel(who, caller) => @cancel(@person(who), caller)
    :swap(who, teammate, caller) => @swap(@person(who), @person(teammate), caller)
    :record(who, worn, caller) => @record(@person(who), worn, caller)
    :link(one, other, caller) => @link(@person(one), @person(other), caller)
    :send(ticked, caller) => @send(ticked.sides(), caller, @look())
    :send_late(ticked) => @send(ticked.sides(), :admin, earlier)
    :rename(side) => @rename(side)
    :reprice(design) => @reprice(design)
    :enter(who, kind, sum, method, caller) =>
      @enter(@person(who), EntryDetails { kind, amount: sum.amount, method }, caller)
    :void(who, position, caller) => @void(@person(who), position, caller)
    :settle(side, method, caller) => @settle(side, method, caller)
    :require_share(share) => @require_share(share.percent)
    :restart => {
      kill()
      start([])
    }
  }
}

fn Season.order(edit self, person: Person, slip: Slip, caller: Caller) {
  (account, id) = (account_of(caller, person), @id_of(person))
  typed = OrderDetails { ..@details(slip), printed_name: slip.back.typed }
  reply = match @paper.slip_of(person.name) {
    some(was) => @client(account).post_call(Server.orders.change(id, Edit.of(@details(was), typed)))
    none => @client(account).post_call(Server.orders.place(id, typed))
  }

  is_allowed = is_organizer(account) or person.account == account
  expect reply.status() == if is_allowed { status_of(@paper.order(slip)) } else { 404 }
}

fn Season.cancel(edit self, person: Person, caller: Caller) {
  account = account_of(caller, person)
  slip = @paper.slip_of(person.name) else return
  seen = Seen.of(PlacedOrder { player_id: @id_of(person), details: @details(slip) })
  status = @client(account).post_call(Server.orders.cancel(seen)).status()
  is_allowed = is_organizer(account) or person.account == account
  expect status == if is_allowed { status_of(@paper.cancel(person.name)) } else { 404 }
}

// Someone with no waiting number gets a made-up one, as in a forged request.
fn Season.trader(self, person: Person) -> Trader {
  slip = @paper.slip_of(person.name)
  Trader {
    player_id: @id_of(person),
    team_id: @team_ids[Int(@paper.side_of(person.name) else :tigers)],
    wishes: slip?.wishes else [0, 1, 2],
    number: @paper.waiting_number(person.name) else 0,
  }
}

fn Season.swap(edit self, person: Person, teammate: Person, caller: Caller) {
  @check_swap_offers(person)
  (account, before) = (sender_of(caller), copy @paper)
  seen = Seen.of(Swap { player: @trader(person), teammate: @trader(teammate) })
  status = @client(account).post_call(Server.swaps.make(seen)).status()
  expect status
    == if is_organizer(account) { status_of(@paper.swap(person.name, teammate.name)) } else { 403 }
  for other in @paper.people.filter(it => it != person and it != teammate) {
    expect @paper.waiting_number(other.name) == before.waiting_number(other.name)
  }
}

fn Season.record(edit self, person: Person, old_number: Number?, caller: Caller) {
  account = account_of(caller, person)
  entry = player_named(@client("admin"), person.name)
  change = Edit.of(entry.details, PlayerDetails { ..entry.details, old_number })
  status = @client(account).post_call(Server.players.update(entry.id, change)).status()
  expect status == if is_organizer(account) { 200 } else { 403 }
  for edit other in @paper.people {
    if other == person and is_organizer(account) { other.old_number = old_number }
  }
}

fn Season.link(edit self, one: Person, other: Person, caller: Caller) {
  account = account_of(caller, one)
  seen = seen_linking(@client("admin"), one.name, other.name)
  status = @client(account).post_call(Server.players.link(seen)).status()
  expect status == if is_organizer(account) { status_of(@paper.link(one, other)) } else { 403 }
}

fn Season.look(self) -> Look {
  Look { screen: @client("admin").send(Server.batches.next()), paper: @paper }
}

fn Season.send(edit self, sides: [Side], caller: Caller, look: Look) {
  account = sender_of(caller)
  sender = @paper.people.first_where(person => person.account == account)?.name else "Admin"
  ticked = sides.map(side => copy @team_ids[Int(side)])
  sending = Server.batches.send(seen_batch(look.screen), ticked)
  if not is_organizer(account) {
    expect @client(account).post_call(sending).status() == 403
  } else if @paper.is_known_from(look.paper, sides) {
    expect @client(account).post_call(sending).status()
      == status_of(@paper.send(sides, Text(sender)))
  } else {
    expect @client(account).send(sending) fails e and e.code == "changed_elsewhere"
  }
}

fn Season.rename(edit self, side: Side) {
  (admin, id) = (@client("admin"), copy @team_ids[Int(side)])
  team = admin.send(Server.rosters.of_team(id)).team.details
  name: Text = if team.name.ends_with(" II") {
    team.name.replace(" II", "")
  } else {
    "{team.name} II"
  }

  _ = admin.send(Server.teams.update(id, Edit.of(team, TeamDetails { ..team, name })))
  @paper.team_names[Int(side)] = name
}

fn Season.reprice(edit self, design: Design) {
  admin = @client("admin")
  saved = copy admin.send(Server.styles.list())[Int(design)]
  dearer = Style { ..saved.style, price: saved.style.price + 1 }
  _ = admin.send(Server.styles.update(saved.id, Edit.of(saved.style, dearer)))
  @paper.prices[Int(design)] += 1
}

fn Season.enter(edit self, person: Person, details: EntryDetails, caller: Caller) {
  (account, seen) = (account_of(caller, person), seen_book(@client("admin"), @id_of(person)))
  status = @client(account).post_call(Server.book.record(seen, details)).status()
  EntryDetails { kind, amount, method, .. } = details
  receipt = Receipt { player: person.name, kind, amount, method, by: account }
  expect status == if is_organizer(account) { status_of(@paper.write(receipt)) } else { 403 }
}

fn Season.void(edit self, person: Person, position: Int, caller: Caller) {
  (account, shown) = (account_of(caller, person), book_of(@client("admin"), @id_of(person)))
  entries = shown.statement.entries
  if entries.is_empty() { return }
  at = position % entries.size
  status =
    @client(account).post_call(Server.book.void(Seen.of(shown.revision), entries[at].id)).status()
  expect status
    == if is_organizer(account) { status_of(@paper.strike_out(person.name, at)) } else { 403 }
}

fn Season.settle(edit self, side: Side, method: Method, caller: Caller) {
  account = sender_of(caller)
  owing = @paper.people.filter(it => @paper.side_of(it.name) == side and @paper.due(it.name) > 0)
  dues = owing
    .map(it => Due { player_id: @id_of(it), amount: @paper.due(it.name) })
    .sorted_by(due => copy due.player_id)
  seen = Seen.of(TeamDues { team_id: @team_ids[Int(side)], dues })
  status = @client(account).post_call(Server.book.settle_team(seen, method, "")).status()
  expect status == if is_organizer(account) { status_of(not owing.is_empty()) } else { 403 }
  if not is_organizer(account) { return }
  for person in owing {
    amount = @paper.due(person.name)
    expect @paper.write(Receipt {
      player: person.name,
      kind: :payment,
      amount,
      method,
      by: account,
    })
  }
}

fn Season.require_share(edit self, percent: Percent) {
  change = Edit.of(Percent(@paper.percent), percent)
  _ = @client("admin").send(Server.payments.set_down_payment(change))
  @paper.percent = percent
}

// ## What has to agree

fn row_of(line: Line) -> Row {
  Row {
    player: line.player,
    team: line.team.details.name,
    number: line.number,
    lettering: line.lettering,
    size: line.size,
    style: line.style.name,
    price: line.style.price,
  }
}

fn by_team_and_number(rows: [Row]) -> List<Row> {
  rows.sorted_by(row => (row.team[..], row.number))
}

fn Season.check_sheets(self) {
  (admin, paper) = (@client("admin"), @paper)
  next = admin.send(Server.batches.next())
  expect next.lines.map(row_of)
    == by_team_and_number(Side.all.flat_map(side => paper.ready_rows(side)))
  held = Side.all.flat_map(side => paper.settled(side)).filter(entry => entry.1 is none)
  expect next.held.map(player => copy player.name).sorted()
    == held.map(entry => copy entry.0.player).sorted()
  expect next.unpaid.map(player => "{player.name} {player.still_needed}").sorted()
    == Side.all
      .flat_map(side => paper.unpaid_on(side))
      .map(name => "{name} {paper.still_needed(name)}")
      .sorted()
  expect next.absent.map(player => "{player.name} {player.old_number}").sorted()
    == paper.absent().map(person => "{person.name} {person.old_number else never}").sorted()

  sent = admin.send(Server.batches.list()).reversed()
  expect sent.map(batch => copy batch.sent_by) == paper.senders
  for batch in sent {
    rows =
      paper.printed.filter(jersey => jersey.batch == batch.number).map(jersey => copy jersey.row)
    expect admin.send(Server.batches.sheet(batch.number)).lines.map(row_of)
      == by_team_and_number(rows)
  }
}

fn Season.check_rosters(self) {
  for roster in @client("ben").send(Server.rosters.list()) {
    side = Side.all[@team_ids.find(roster.team.id) else never]
    shown =
      roster.members.map(it => (copy it.name, it.number, copy it.lettering, it.status is :printed))
    printed = @paper.printed
      .filter(it => it.side == side)
      .map(it => (copy it.row.player, some(it.row.number), copy it.row.lettering, true))
    waiting = @paper.settled(side)
      .map(((slip, number)) => (copy slip.player, number, Text(slip.back.printed), false))
    expect shown == (printed + waiting).sorted_by(member => member.1 else 100)
  }
}

fn Season.check_swap_offers(self, person: Person) {
  partners = @paper.swap_partners(person.name)
  teammates = @paper.people
    .filter(it => partners.has(it.name))
    .sorted_by(it => @paper.waiting_number(it.name) else never)
  expect @client("admin").send(Server.swaps.offers(@id_of(person))) == teammates.map(it => Offer {
    player_name: person.name,
    teammate_name: it.name,
    swap: Swap { player: @trader(person), teammate: @trader(it) },
  })
}

fn balance_of(paper: Paper, people: [Person]) -> Balance {
  Balance {
    price: people.sum(it => paper.price(it.name)),
    paid: people.sum(it => paper.paid(it.name)),
    due: people.sum(it => paper.due(it.name)),
    credit: people.sum(it => max(0, paper.paid(it.name) - paper.price(it.name))),
  }
}

fn Season.check_payments(self) {
  (shown, paper) = (@client("admin").send(Server.payments.overview()), @paper)
  for person in paper.people {
    expect shown.players.first_where(it => it.name == person.name)?.balance
      == balance_of(paper, [person])
  }

  for side in Side.all {
    expect shown.teams.first_where(it => it.id == @team_ids[Int(side)])?.balance
      == balance_of(paper, paper.people.filter(it => paper.side_of(it.name) == side))
  }

  expect shown.no_order
    == balance_of(paper, paper.people.filter(it => paper.side_of(it.name) is none))
  expect shown.league == balance_of(paper, paper.people)
    and shown.league.paid == net(paper.notebook)
  expect shown.organizers.size == 2
  for line in shown.organizers {
    account: Text = if line.name == "Admin" { "admin" } else { "olga" }
    expect [line.cash, line.gcash][..] == Method.all.map(
      method => net(paper.notebook.filter(it => it.by == account and it.method == method))
    )
  }
}

// Money or a batch leaves everyone with the number that they had.
fn Season.check_numbers_stay(self, before: Paper) {
  for side in Side.all {
    for (slip, number) in before.settled(side) {
      expect @paper.jersey_of(slip.player)?.row.number == number and number is not none
        or @paper.settled(side).has((slip, number))
    }
  }
}

fn Season.check_own_screens(self) {
  for person in @paper.people {
    mine = @client(person.account else continue).send(Server.progress.mine())
    expect (mine.name, mine.old_number) == (person.name, person.old_number)
    expect mine.statement.balance == balance_of(@paper, [person])
    expect mine.statement.still_needed == @paper.still_needed(person.name)
    expect mine.statement.entries.map(
      it => (it.details.kind, Int(it.details.amount), it.details.method, it.voided is not none)
    ) == @paper.receipts_of(person.name).map(it => (it.kind, it.amount, it.method, it.is_void))
    if @paper.jersey_of(person.name) is some(jersey) {
      expect mine.stage is :sent(sent)
        and row_of(sent.line) == jersey.row
        and sent.batch == jersey.batch
    } else if @paper.slip_of(person.name) is some(slip) {
      expect mine.stage is :waiting(order)
        and order.placed.details == @details(slip)
        and @paper.settled(slip.side)[order.position - 1] == (slip, order.number)
    } else {
      expect mine.stage is :not_ordered
    }
  }
}

// An organizer who was still at `look` can't send teams for which it's out of date.
fn Season.check_late_batch(edit self, look: Look) {
  for ticked in [Ticked.both, :only(:tigers), :only(:eagles)] {
    if not @paper.is_known_from(look.paper, ticked.sides()) { @send(ticked.sides(), :admin, look) }
  }
}

// Nor can they link two players, if either is out of date.
fn Season.check_late_links(self, shown: [ListedPlayer]) {
  admin = @client("admin")
  current = all_players(admin)
  for one in shown.filter(player => not player.has_account) {
    for other in shown.filter(player => player.has_account) {
      if current.has(one) and current.has(other) { continue }
      expect admin.send(Server.players.link(Seen.of(Linking {
        unlinked: one,
        joined: other,
      }))) fails _
    }
  }
}

// Whoever now stands somewhere else by another's doing, has a new paid or was left out as unpaid
// gets one email that says so, and says if they're held. Nobody else gets any.
fn Season.check_mail(self, before: Paper, actor: Str, since: Checkpoint) {
  wait(3m)
  for account in accounts {
    (mail, spot) = (mail_to(account, since), @paper.spot_of(account))
    name = @paper.person_with(account).name
    (paid, still_needed) = (@paper.paid(name), @paper.still_needed(name))
    has_moved = spot != before.spot_of(account)
    has_new_paid = paid != before.paid(before.person_with(account).name)
    was_left_out =
      @paper.printed[before.printed.size..].any(it => @paper.unpaid_on(it.side).has(name))
    if account == actor or not (has_moved or has_new_paid or was_left_out) {
      expect mail == []
      continue
    }

    teams = @paper.team_names
    facts: List<Text> = match spot {
      :nowhere => ["canceled"]
      :held(side) => [teams[Int(side)], "held", "comes free", "cancel your order"]
      :waiting(side, number) => [teams[Int(side)], "is now {number}."]
      :printed(side, number) => [teams[Int(side)], "sent to print, with number {number}."]
    }

    is_held = spot is :held(_)
    expect mail.size == 1 and facts.all(fact => mail[0].contains(fact)) == (has_moved or is_held)
    expect mail[0].split_text("is held").size - 1 == if is_held { 1 } else { 0 }
    expect mail[0].contains("paid {pesos(paid)} in all") == has_new_paid
    expect mail[0].contains("without your jersey") == was_left_out
    expect mail[0].contains("needs {pesos(still_needed)} more") == (still_needed > 0)
    expect still_needed == 0 or not mail[0].contains("will be printed")
  }
}

fn play_season(steps: [Step]) -> Paper {
  var season = new_season()
  var earlier = season.look()
  for step in steps {
    (look, actor, since) = (season.look(), season.actor(step), checkpoint())
    shown_players = all_players(season.client("admin"))
    season.take_step(step, earlier)
    season.check_late_batch(look)
    season.check_late_links(shown_players)
    season.check_sheets()
    season.check_rosters()
    season.check_payments()
    if step is :send(_, _)
        | :send_late(_)
        | :enter(_, _, _, _, _)
        | :void(_, _, _)
        | :settle(_, _, _) {
      season.check_numbers_stay(look.paper)
    }

    season.check_own_screens()
    season.check_mail(look.paper, actor, since)
    earlier = look
  }

  season.paper
}

// ## The seasons

// Everyone may order at the start, so that the later steps have clashes to work on.
test "through any season, the server agrees with the paper" (
  opening: [Choice?; 6],
  share: Share,
  steps: List<Step>,
) {
  set_time_limit(5m)
  var orders: List<Step> = [:require_share(share)]
  for who, choice in opening {
    if choice is some(chosen) { orders.push(:order(who, chosen, :owner)) }
  }

  play(() => { _ = play_season(orders + steps) })
}

fn tigers(wishes: (Popular, Popular, Popular), size: ShirtSize, back: Back = :cruz) -> Choice {
  Choice { side: :tigers, wishes, design: :sando, size, back }
}

test "a season with a move, a link and a batch for one team agrees with the paper" {
  (olga, ana, ben, cris, dino) = (0, 1, 2, 3, 4)
  play(() => {
    paper = play_season([
      :order(ana, tigers((0, 1, 2), :small, back: :pena), :owner),
      :order(ben, Choice { ..tigers((0, 1, 2), :large), side: :eagles, design: :warmer }, :owner),
      :order(cris, tigers((0, 1, 2), :youth_small, back: :oneal), :olga),
      :order(dino, tigers((0, 1, 2), :medium), :admin),
      :order(olga, Choice { ..tigers((0, 3, 4), :medium), side: :eagles }, :owner),
      :move(ben),               // Ben is held, behind three Tigers.
      :cancel(ben, :ana),       // That's refused.
      :record(dino, 0, :olga),  // Dino takes 0 from Ana.
      :send(:only(:tigers), :olga),
      :rename(:tigers),
      :reprice(:sando),
      :link(cris, ben, :admin),  // That's refused, since both have ordered.
      :restart,
      :move(ben),
      :link(5, ben, :admin),  // Ben is the Eli who was listed.
      :send(:both, :admin),
    ])

    expect paper.printed.map(
      it => "{it.batch} {it.row.team} {it.row.number} {it.row.player} {it.row.price}"
    )
      == [
        "1 Tigers 1 ana 450",
        "1 Tigers 2 Cris 450",
        "1 Tigers 0 Dino 450",
        "2 Eagles 0 olga 451",
        "2 Eagles 1 Eli 700",
      ]
  })
}

test "a late batch is refused only for what the organizer had to know" {
  (olga, ana, ben, cris, dino) = (0, 1, 2, 3, 4)
  eagles = Choice { ..tigers((0, 1, 2), :large), side: :eagles }
  (meanwhile, is_sent) = each(
    (Step.order(ben, Choice { ..eagles, size: :small }, :owner), true),
    (Step.order(dino, eagles, :admin), true),
    (Step.record(dino, none, :admin), true),
    (Step.rename(:eagles), true),
    (Step.send(:only(:eagles), :olga), true),
    (Step.order(ana, tigers((0, 1, 2), :large), :owner), false),
    (Step.order(dino, tigers((0, 1, 2), :large), :admin), false),  // He's held.
    (Step.record(dino, 4, :admin), false),
    (Step.record(5, 4, :admin), false),
    (Step.move(ben), false),
  )

  play(() => {
    paper = play_season([
      :order(ana, tigers((0, 1, 2), :small), :owner),
      :order(olga, tigers((0, 1, 2), :small), :owner),
      :order(cris, tigers((0, 1, 2), :small), :admin),
      :order(ben, eagles, :owner),
      :record(dino, 5, :admin),
      meanwhile,
      :send_late(:only(:tigers)),
    ])

    expect paper.printed.count(it => it.side is :tigers) == if is_sent { 3 } else { 0 }
  })
}

test "a season with part payments, a sponsor and a link agrees with the paper" {
  (olga, ana, ben, cris, dino) = (0, 1, 2, 3, 4)
  wants = tigers((0, 1, 2), :small)
  play(() => {
    paper = play_season([
      :require_share(:half),
      :order(ana, wants, :owner),
      :order(ben, wants, :owner),
      :order(olga, wants, :owner),
      :order(cris, wants, :admin),  // He's held.
      :enter(ben, :payment, :half, :cash, :olga),
      :enter(ana, :payment, :half, :cash, :ana),  // That's refused.
      :enter(dino, :payment, :nearly_half, :gcash, :admin),
      :link(dino, ana, :admin),  // Ana, who is now last on the paper, is Dino. She's a peso short.
      :send_late(:both),
      :enter(1, :refund, :third, :cash, :admin),
      :void(1, 0, :olga),  // That's refused, since Ben has had a refund.
      :void(1, 1, :olga),
      :reprice(:sando),
      :settle(:tigers, :gcash, :olga),
      :restart,
      :send(:both, :olga),
    ])

    expect paper.printed.map(it => "{it.batch} {it.row.number} {it.row.player}")
      == ["1 1 ben", "2 0 Dino", "2 2 olga"]
    expect net(paper.notebook) == 450 + 3 * 451
  })
}

// A whole season seldom has a swap with a clash, so here everyone is a Tiger.
test "on a crowded team, every swap agrees with the paper" (
  signups: [Signup; 5],
  swaps: [(Who, Who); 4],
) {
  set_time_limit(5m)
  var steps = List<Step>()
  for who, signup in signups {
    steps.push(:order(who, tigers(signup.wishes, :medium), :admin))
    if signup.old_number is not none { steps.push(:record(who, signup.old_number, :admin)) }
  }

  for (who, teammate) in swaps { steps.push(:swap(who, teammate, :olga)) }
  play(() => { _ = play_season(steps) })
}
