// What the scenes share: a small league to start from, and the calls that its people make. A helper
// that only one file uses stays in that file.
//
// `Server.FILE.NAME(…)` makes the call that the page would. A client's `send` sends it and returns
// the result, or fails as it would on the page. `post_call` returns the whole reply.
import calls { Edit, Seen }
import email { Email }
import test_tabs { BrowserTab }
import server/scenarios {
  Checkpoint, Reply, TestClient, anonymous, as_user, becomes_true, checkpoint, last_as_reply,
}
import ../share/joining { anyone_may_join }
import ../share/kit { Colors, ShirtSize, Style }
import ../share/money { Amount, Balance, Method, Percent, Pesos }
import ../share/names { PlayerName, PrintedName, TeamOrStyleName }
import ../share/numbers { Number, Wishes }
import ./account { UserName }
import ./batches { BatchSheet, CheckedBatch, NextBatch, UnpaidKey }
import ./book { EntryDetails, PlayerBook, Revision }
import ./orders { OrderDetails }
import ./payments
import ./people
import ./players { Linking, ListedPlayer, PlayerDetails }
import ./progress { WaitingOrder }
import ./reset
import ./roles { Role }
import ./styles
import ./teams { TeamDetails }

// ## A league

// The texts are ids.
pub data League { organizer: TestClient, tigers: Text, eagles: Text, sando: Text }

pub fn new_league() -> League {
  organizer = signed_in("admin")
  League {
    tigers: add_team(organizer, "Tigers"),
    eagles: add_team(organizer, "Eagles"),
    sando: add_style(organizer, "Sando"),
    organizer,
  }
}

// It's for the Tigers and a Sando, unless another team or style is given.
pub fn League.order(
  self,
  printed_name: PrintedName,
  wishes: Wishes,
  size: ShirtSize = :medium,
  team: Text? = none,
  style: Text? = none,
) -> OrderDetails {
  OrderDetails {
    team_id: team else @tigers,
    style_id: style else @sando,
    size,
    printed_name,
    wishes,
  }
}

// Has someone join and order.
pub fn League.sign_up(
  self,
  name: PrintedName,
  wishes: Wishes,
  size: ShirtSize = :medium,
  team: Text? = none,
  style: Text? = none,
) -> TestClient {
  player = joined(name)
  place_order(player, @order(name, wishes, size: size, team: team, style: style))
  player
}

// Has the organizer order for a player.
pub fn League.order_for(self, id: Text, details: OrderDetails) {
  @organizer.send(Server.orders.place(id, details))
}

// Has the organizer list a player who has no account, and order for them. Returns their id.
pub fn League.list_and_order(self, name: PlayerName, details: OrderDetails) -> Text {
  id = add_player(@organizer, name)
  @order_for(id, details)
  id
}

// Sends all that's ready.
pub fn League.send_batch(self) -> BatchSheet {
  next = @organizer.send(Server.batches.next())
  number =
    @organizer.send(Server.batches.send(seen_batch(next), next.lines.map(line => line.team.id)))
  @organizer.send(Server.batches.sheet(number))
}

pub fn League.set_down_payment(self, percent: Percent) {
  saved = @organizer.send(Server.payments.down_payment())
  _ = @organizer.send(Server.payments.set_down_payment(Edit.of(saved, percent)))
}

pub fn League.set_sando_price(self, price: Pesos) {
  sando = copy @organizer.send(Server.styles.list())[0].style
  _ = @organizer.send(Server.styles.update(@sando, Edit.of(sando, Style { ..sando, price })))
}

// Ana has 7, and Ben has 10.
pub fn ana_and_ben() -> (League, TestClient, TestClient) {
  league = new_league()
  ana = league.sign_up("ana", [7, 8, 9], size: :small)
  ben = league.sign_up("ben", [10, 11, 12], size: :large)
  (league, ana, ben)
}

// Ana is waiting on the Tigers and Ben on the Eagles, and each has 7.
pub fn two_teams() -> (League, TestClient, TestClient) {
  league = new_league()
  ana = league.sign_up("ana", [7, 8, 9])
  ben = league.sign_up("ben", [7, 8, 9], team: league.eagles)
  (league, ana, ben)
}

// The Tigers have 7, 10 and 9 waiting, and Dino is held. The Eagles have Eli's 7, in a Warmer.
pub fn busy_league() -> League {
  league = new_league()
  _ = league.sign_up("ana", [7, 10, 9], size: :large)
  _ = league.sign_up("ben", [7, 10, 9], size: :small)
  _ = league.sign_up("cris", [7, 10, 9], size: :large)
  _ = league.sign_up("dino", [9, 7, 10])
  warmer = add_style(league.organizer, "Warmer", price: 700)
  place_order(
    joined("eli"),
    league.order("Peña, Jr.", [7, 8, 9], team: league.eagles, style: warmer),
  )
  _ = add_player(league.organizer, "Jun Reyes", 23)
  league
}

pub fn add_team(organizer: TestClient, name: TeamOrStyleName) -> Text {
  organizer.send(Server.teams.add(TeamDetails {
    name,
    colors: Colors { body: :red, trim: :white },
  }))
}

pub fn add_style(organizer: TestClient, name: TeamOrStyleName, price: Pesos = 450) -> Text {
  organizer.send(Server.styles.add(Style { name, cut: :sleeveless, pattern: :plain, price }))
}

// ## Accounts

pub fn joined(name: Str) -> TestClient {
  if not anyone_may_join { return invited(name).0 }
  since = checkpoint()
  _ = post_join(name, none)
  as_user(name).with_login(post_join(name, mailed_code(name, since)))
}

pub fn post_join(name: Str, code: Text?) -> Reply {
  anonymous().post_call(Server.account.join(name, "{name}@example.com", "a-password", code))
}

// The settings in `play` add an admin, who is `signed_in("admin")`.
pub fn signed_in(name: Str) -> TestClient {
  signing_in = Server.account.sign_in("{name}@example.com", "a-password")
  as_user(name).with_login(anonymous().post_call(signing_in))
}

// Returns someone whom the admin has invited, and their account's id.
pub fn invited(name: Str, role: Role = :player) -> (TestClient, Text) {
  (admin, since) = (signed_in("admin"), checkpoint())
  admin.send(Server.people.invite(name, "{name}@example.com", role))
  anonymous().send(Server.reset.set_password(mailed_code(name, since), "a-password"))
  (signed_in(name), id_of(admin, name))
}

pub fn id_of(staff: TestClient, name: Str) -> Text {
  everyone = staff.send(Server.people.list())
  copy (everyone.first_where(it => it.email == "{name}@example.com") else panic("not listed")).id
}

pub fn invite(organizer: TestClient, name: UserName, mailbox: Str) {
  organizer.send(Server.people.invite(name, "{mailbox}@example.com", :player))
}

pub fn sign_in_by_form(tab: BrowserTab, name: Str, password: Str) {
  tab.type("Email", "{name}@example.com")
  tab.type("Password", password)
  tab.click("Sign in")
}

// ## Players

pub fn add_player(
  organizer: TestClient,
  name: PlayerName,
  old_number: Number? = none,
  email: Str = "",
) -> Text {
  organizer.send(Server.players.add(PlayerDetails { name, old_number, email: Email.read(email) }))
}

pub fn all_players(organizer: TestClient) -> List<ListedPlayer> {
  organizer.send(Server.players.list()).map(entry => entry.player)
}

pub fn player_named(organizer: TestClient, name: Str) -> ListedPlayer {
  everyone = all_players(organizer)
  copy (everyone.first_where(player => player.details.name == name) else panic("not listed"))
}

pub fn seen_linking(organizer: TestClient, unlinked: Str, with_account: Str) -> Seen<Linking> {
  Seen.of(Linking {
    unlinked: player_named(organizer, unlinked),
    joined: player_named(organizer, with_account),
  })
}

pub fn set_old_number(organizer: TestClient, name: Str, old_number: Number?) {
  player = player_named(organizer, name)
  change = Edit.of(player.details, PlayerDetails { ..player.details, old_number })
  _ = organizer.send(Server.players.update(player.id, change))
}

// ## Orders

pub fn player_id(player: TestClient) -> Text { player.send(Server.progress.mine()).player_id }

pub fn place_order(player: TestClient, details: OrderDetails) {
  player.send(Server.orders.place(player_id(player), details))
}

pub fn waiting_order(player: TestClient) -> WaitingOrder {
  :waiting(order) = player.send(Server.progress.mine()).stage else panic("no order is waiting")
  order
}

pub fn change_order(player: TestClient, make_edit: fn(edit OrderDetails)) {
  placed = waiting_order(player).placed
  var details = copy placed.details
  make_edit(edit details)
  _ = player.send(Server.orders.change(placed.player_id, Edit.of(placed.details, details)))
}

pub fn cancel_order(player: TestClient) {
  player.send(Server.orders.cancel(Seen.of(waiting_order(player).placed)))
}

// The number that each player is told is theirs, or none if they're held.
pub fn numbers_of(players: [TestClient]) -> List<Number?> {
  players.map(player => waiting_order(player).number)
}

// Each player's number and wishes.
pub fn standing_of(players: [TestClient]) -> List<(Number?, List<Number>)> {
  players.map(waiting_order).map(order => (order.number, copy order.placed.details.wishes))
}

pub fn pick(tab: BrowserTab, numbers: [Int]) {
  for number in numbers { tab.click("Number {number}") }
}

pub fn fill_in(tab: BrowserTab, name: Str, wishes: [Int]) {
  tab.click("Tigers")
  tab.click("XL")
  tab.type("Name on the back", name)
  pick(tab, wishes)
}

// ## Batches

// What an organizer sends with a batch, once they've checked all of `next`.
pub fn seen_batch(next: NextBatch) -> Seen<CheckedBatch> {
  NextBatch { lines, held, unpaid, absent } = next
  keys = unpaid.map(player => UnpaidKey { id: player.id, team_id: player.team_id })
  Seen.of(CheckedBatch { lines, held, unpaid: keys, absent })
}

pub fn summary(sheet: BatchSheet) -> List<Text> {
  sheet.lines.map(line => "{line.team.details.name} {line.number} {line.lettering}")
}

// ## Money

pub fn book_of(organizer: TestClient, id: Text) -> PlayerBook {
  organizer.send(Server.book.of_player(id))
}

pub fn seen_book(organizer: TestClient, id: Text) -> Seen<Revision> {
  Seen.of(book_of(organizer, id).revision)
}

pub fn in_cash(amount: Amount) -> EntryDetails {
  EntryDetails { kind: :payment, amount, method: :cash }
}

pub fn pay(organizer: TestClient, id: Text, amount: Amount, method: Method = :cash) {
  details = EntryDetails { kind: :payment, amount, method }
  organizer.send(Server.book.record(seen_book(organizer, id), details))
}

pub fn refund(organizer: TestClient, id: Text, amount: Amount) {
  details = EntryDetails { kind: :refund, amount, method: :cash }
  organizer.send(Server.book.record(seen_book(organizer, id), details))
}

// `position` counts from 0, among that player's entries.
pub fn void_entry(organizer: TestClient, id: Text, position: Int) {
  shown = book_of(organizer, id)
  organizer.send(Server.book.void(Seen.of(shown.revision), shown.statement.entries[position].id))
}

// Gives the price, the paid, the due and the credit.
pub fn figures(organizer: TestClient, id: Text) -> (Int, Int, Int, Int) {
  Balance { price, paid, due, credit } = book_of(organizer, id).statement.balance
  (price, paid, due, credit)
}

// ## Mail

// Returns the code in the newest mail to them, which starts with that or with a link that ends in
// it.
pub fn mailed_code(name: Str, since: Checkpoint) -> Text {
  // SMTP quotes a name that has two dots in a row.
  mailbox: Text = if name.contains("..") { "\"{name}\"" } else { name }
  to_them: Text = "MAIL {mailbox.lower_ascii()}@example.com"
  expect becomes_true(20s, () => not since.outgoing_calls(to_them).is_empty())
  line = copy last_as_reply(since.outgoing_calls(to_them)).body.lines()[0]
  Text(line.cut('#').1 else line)
}

// The first line of each email that they've been sent.
pub fn mail_to(name: Str, since: Checkpoint) -> List<Text> {
  since.outgoing_calls("MAIL {name}@example.com").map(call => Text(call.body.lines()[0]))
}
