// A season as an organizer would keep it on paper, written from NOTES.md. It shares no logic with
// the server. Each player is known by their name.
import ../share/kit { ShirtSize }
import ../share/money { Kind, Method }
import ../share/numbers { Number, Wishes }
import ./numbering { Request, settle_on_paper }

pub type Side = tigers | eagles
pub type Design = sando | warmer

pub table Back | typed: Str          | saved: Str         | printed: Str {
  cruz         | "Cruz"              | "Cruz"             | "CRUZ"
  pena         | " peña jr. "        | "peña jr."         | "PEÑA JR."
  oneal        | "O'Neal"            | "O'Neal"           | "O'NEAL"
  santos       | "Dela Cruz Santos " | "Dela Cruz Santos" | "DELA CRUZ SANTOS"
}

// `account` is the name that they joined with.
pub data Person { name: Text, account: Text? = none, old_number: Number? = none }

pub data Slip {
  player: Text,
  side: Side,
  design: Design,
  size: ShirtSize,
  back: Back,
  wishes: Wishes,
}

// All that the printer is told about a jersey, and whose it is.
pub data Row {
  player: Text,
  team: Text,
  number: Number,
  lettering: Text,
  size: ShirtSize,
  style: Text,
  price: Int,
}

pub data Printed { side: Side, batch: Int, row: Row }

// A line of the notebook. `by` is the account that recorded it.
pub data Receipt {
  player: Text,
  kind: Kind,
  amount: Int,
  method: Method,
  by: Text,
  is_void: Bool = false,
}

// `line` is in order of signup, and `senders` has a name for each batch.
pub data Paper {
  people: List<Person>,
  team_names: List<Text> = ["Tigers", "Eagles"],
  prices: List<Int> = [450, 700],
  line: List<Slip> = [],
  printed: List<Printed> = [],
  senders: List<Text> = [],
  notebook: List<Receipt> = [],
  percent: Int = 0,
  renamed: Map<Text, Text> = Map(),  // from a name that a link gave, to the one that ordered
}

pub fn Paper.slip_of(self, player: Str) -> Slip? {
  copy @line.first_where(slip => slip.player == player)
}

pub fn Paper.jersey_of(self, player: Str) -> Printed? {
  copy @printed.first_where(jersey => jersey.row.player == player)
}

fn Paper.printed_numbers(self, side: Side) -> List<Number> {
  @printed.filter(jersey => jersey.side == side).map(jersey => jersey.row.number)
}

// A team's line, with the number that each slip gets.
pub fn Paper.settled(self, side: Side) -> List<(Slip, Number?)> {
  slips = @line.filter(slip => slip.side == side)
  requests = slips.map(slip => Request {
    wishes: slip.wishes,
    old_number: @people.first_where(person => person.name == slip.player)?.old_number,
  })

  given = settle_on_paper(@printed_numbers(side), requests)
  List.filled_by(slips.size, i => (copy slips[i], given[i]))
}

pub fn Paper.waiting_number(self, player: Str) -> Number? {
  slip = try @slip_of(player)
  try @settled(slip.side).first_where(it => it.0 == slip)?.1
}

pub fn Paper.swap_partners(self, player: Str) -> List<Text> {
  if @waiting_number(player) is none { return [] }
  @line
    .filter(slip => slip.side == @side_of(player) and slip.player != player)
    .map(slip => copy slip.player)
    .filter(teammate => @waiting_number(teammate) is not none)
}

pub type Spot = nowhere | held(Side) | waiting(Side, Number) | printed(Side, Number)

pub fn Paper.person_with(self, account: Str) -> Person {
  copy (@people.first_where(it => it.account == account) else panic("an account keeps a player"))
}

// Where an account's player stands.
pub fn Paper.spot_of(self, account: Str) -> Spot {
  person = @person_with(account)
  if @jersey_of(person.name) is some(jersey) { return :printed(jersey.side, jersey.row.number) }
  slip = @slip_of(person.name) else return :nowhere
  number = @settled(slip.side).first_where(it => it.0 == slip)?.1 else return :held(slip.side)
  :waiting(slip.side, number)
}

pub fn net(receipts: [Receipt]) -> Int {
  counted = receipts.filter(it => not it.is_void)
  counted.filter(it => it.kind is :payment).sum(it => it.amount)
    - counted.filter(it => it.kind is :refund).sum(it => it.amount)
}

pub fn Paper.receipts_of(self, player: Str) -> List<Receipt> {
  @notebook.filter(it => it.player == player)
}

pub fn Paper.paid(self, player: Str) -> Int { net(@receipts_of(player)) }

pub fn Paper.price(self, player: Str) -> Int {
  if @slip_of(player) is some(slip) {
    @prices[Int(slip.design)]
  } else {
    @jersey_of(player)?.row.price else 0
  }
}

pub fn Paper.due(self, player: Str) -> Int { max(0, @price(player) - @paid(player)) }

pub fn Paper.side_of(self, player: Str) -> Side? {
  if @slip_of(player) is some(slip) { slip.side } else { @jersey_of(player)?.side }
}

// Counts up, a peso at a time, until they'd have paid their share.
pub fn Paper.still_needed(self, player: Str) -> Int {
  if @slip_of(player) is none { return 0 }
  (paid, price) = (@paid(player), @price(player))
  var more = 0
  while (paid + more) * 100 < price * @percent { more += 1 }
  more
}

pub fn Paper.unpaid_on(self, side: Side) -> List<Text> {
  unpaid =
    @settled(side).filter(((slip, number)) => number is not none and @still_needed(slip.player) > 0)
  unpaid.map(entry => copy entry.0.player)
}

pub fn Paper.ready_rows(self, side: Side) -> List<Row> {
  @settled(side)
    .filter(entry => @still_needed(entry.0.player) == 0)
    .filter_map(((slip, number)) => Row {
      player: slip.player,
      team: @team_names[Int(side)],
      number: try number,
      lettering: slip.back.printed,
      size: slip.size,
      style: slip.design.name,
      price: @prices[Int(slip.design)],
    })
}

fn Paper.held_on(self, side: Side) -> List<(Text, Text, Wishes)> {
  held = @settled(side).filter(entry => entry.1 is none)
  held.map(((slip, _)) => (copy slip.player, copy @team_names[Int(side)], copy slip.wishes))
}

pub fn Paper.absent(self) -> List<Person> {
  @people.filter(person => person.old_number is not none and not @has_ordered(person.name))
}

// A link may rename an unpaid player, who is still the same person.
fn Paper.unpaid_signups(self, side: Side) -> List<Text> {
  @unpaid_on(side).map(name => @renamed.get(name) else name).sorted()
}

// Whether an organizer who last looked at `earlier` knows enough to send these sides.
pub fn Paper.is_known_from(self, earlier: Paper, sides: [Side]) -> Bool {
  sides.all(side => @ready_rows(side) == earlier.ready_rows(side))
    and sides.all(side => @held_on(side) == earlier.held_on(side))
    and sides.all(side => @unpaid_signups(side) == earlier.unpaid_signups(side))
    and @absent().all(person => earlier.absent().has(person))
}

// Each of these seven returns false if it has to be refused.

pub fn Paper.order(edit self, slip: Slip) -> Bool {
  was = @slip_of(slip.player)
  is_same_team = was?.side == slip.side
  is_new_choice = not is_same_team or was?.wishes != slip.wishes
  wants_printed = slip.wishes.any(wish => @printed_numbers(slip.side).has(wish))
  if @jersey_of(slip.player) is not none or (is_new_choice and wants_printed) { return false }

  if is_same_team {
    for edit other in @line {
      if other.player == slip.player { other = slip }
    }
  } else {
    _ = @cancel(slip.player)
    @line.push(slip)
  }

  true
}

pub fn Paper.cancel(edit self, player: Str) -> Bool {
  had_slip = @slip_of(player) is not none
  @line.retain(slip => slip.player != player)
  had_slip
}

// Tries it in pencil, and rubs it out unless each then has the other's number.
pub fn Paper.swap(edit self, one: Str, other: Str) -> Bool {
  if not @swap_partners(one).has(other) { return false }
  (some(had), some(other_had)) = (@waiting_number(one), @waiting_number(other)) else never
  in_ink = copy @line
  for edit slip in @line {
    if slip.player != one and slip.player != other { continue }
    var ranked: List<Number> = [if slip.player == one { other_had } else { had }]
    for wish in slip.wishes {
      if ranked.size < 3 and not ranked.has(wish) { ranked.push(wish) }
    }

    slip.wishes = ranked
  }

  if @waiting_number(one) == other_had and @waiting_number(other) == had { return true }
  @line = in_ink
  false
}

pub fn Paper.send(edit self, sides: [Side], sender: Text) -> Bool {
  batch = @senders.size + 1
  jerseys = sides.flat_map(side => @ready_rows(side).map(row => Printed { side, batch, row }))
  if jerseys.is_empty() { return false }
  for jersey in jerseys { _ = @cancel(jersey.row.player) }
  @printed.extend(jerseys)
  @senders.push(sender)
  true
}

pub fn Paper.link(edit self, listed: Person, joined: Person) -> Bool {
  if listed.account is not none or joined.account is none { return false }
  if @has_ordered(listed.name) and @has_ordered(joined.name) { return false }

  if @has_ordered(joined.name) {
    @renamed[listed.name] = @renamed.get(joined.name) else joined.name
  }

  for edit receipt in @notebook {
    if receipt.player == joined.name { receipt.player = listed.name }
  }

  @people.retain(person => person.name != listed.name and person.name != joined.name)
  old_number = if listed.old_number is none { joined.old_number } else { listed.old_number }
  @people.push(Person { name: listed.name, account: joined.account, old_number })
  for edit slip in @line {
    if slip.player == joined.name { slip.player = listed.name }
  }

  for edit jersey in @printed {
    if jersey.row.player == joined.name { jersey.row.player = listed.name }
  }

  true
}

pub fn Paper.write(edit self, receipt: Receipt) -> Bool {
  if receipt.kind is :refund and receipt.amount > @paid(receipt.player) { return false }
  @notebook.push(receipt)
  true
}

// `position` counts from 0, among that player's receipts.
pub fn Paper.strike_out(edit self, player: Str, position: Int) -> Bool {
  at = List.filled_by(@notebook.size, i => i).filter(i => @notebook[i].player == player)[position]
  receipt = copy @notebook[at]
  if receipt.is_void or (receipt.kind is :payment and receipt.amount > @paid(player)) {
    return false
  }

  @notebook[at].is_void = true
  true
}

fn Paper.has_ordered(self, player: Str) -> Bool {
  @slip_of(player) is not none or @jersey_of(player) is not none
}
