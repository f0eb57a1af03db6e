// A small league for scenes to start from, and the calls that its people make.
import calls { Edit, Seen }
import server/scenarios { TestClient }
import ../share/kit { Pesos, PrintedName, ShirtSize, Style }
import ../share/money { Percent }
import ../share/numbers { Number, Wishes }
import ./account { joined, signed_in }
import ./batches { BatchSheet }
import ./orders { OrderDetails, PlacedOrder }
import ./progress { WaitingOrder }
import ./styles { add_style }
import ./teams { add_team }
import ./payments

// The texts are ids.
pub data League { organizer: TestClient, tigers: Text, eagles: Text, sando: Text }

pub fn new_league() -> League {
  organizer = signed_in("admin")
  League {
    tigers: add_team(organizer, "Tigers"),
    eagles: add_team(organizer, "Eagles"),
    sando: add_style(organizer, "Sando"),
    organizer,
  }
}

// An order for the Tigers.
pub fn League.order(
  self,
  printed_name: PrintedName,
  wishes: Wishes,
  size: ShirtSize = :medium,
) -> OrderDetails {
  OrderDetails { team_id: @tigers, style_id: @sando, size, printed_name, wishes }
}

// Has someone join and order for the Tigers.
pub fn League.sign_up(
  self,
  name: PrintedName,
  wishes: Wishes,
  size: ShirtSize = :medium,
) -> TestClient {
  player = joined(name)
  place_order(player, @order(name, wishes, size: size))
  player
}

// Sends all that's ready.
pub fn League.send_batch(self) -> BatchSheet {
  next = @organizer.send(Server.batches.next())
  number = @organizer.send(Server.batches.send(Seen.of(next), next.lines.map(line => line.team.id)))
  @organizer.send(Server.batches.sheet(number))
}

pub fn League.set_down_payment(self, percent: Percent) {
  saved = @organizer.send(Server.payments.down_payment())
  _ = @organizer.send(Server.payments.set_down_payment(Edit.of(saved, percent)))
}

pub fn League.set_sando_price(self, price: Pesos) {
  sando = copy @organizer.send(Server.styles.list())[0].style
  _ = @organizer.send(Server.styles.update(@sando, Edit.of(sando, Style { ..sando, price })))
}

pub fn player_id(player: TestClient) -> Text { player.send(Server.progress.mine()).player_id }

pub fn place_order(player: TestClient, details: OrderDetails) {
  player.send(Server.orders.place(player_id(player), details))
}

pub fn waiting_order(player: TestClient) -> WaitingOrder {
  :waiting(order) = player.send(Server.progress.mine()).stage else panic("no order is waiting")
  order
}

pub fn change_order(player: TestClient, make_edit: fn(edit OrderDetails)) {
  placed = waiting_order(player).placed
  var details = copy placed.details
  make_edit(edit details)
  _ = player.send(Server.orders.change(placed.player_id, Edit.of(placed.details, details)))
}

pub fn cancel_order(player: TestClient) {
  player.send(Server.orders.cancel(Seen.of(waiting_order(player).placed)))
}

// The number that each player is told is theirs, or none if they're held.
pub fn numbers_of(players: [TestClient]) -> List<Number?> {
  players.map(player => waiting_order(player).number)
}
