// A team's waiting orders, with the number that each would get if it were sent to print now. Those
// numbers aren't saved, so they can't fall out of step with the orders.
import ../share/numbers { Number }
import ../share/status { Status }
import ./numbering { Request }
import ./state { Order, State }

// `number` is none for a player who is held.
pub data Entry {
  player_id: Text,
  name: Text,
  order: Order,
  request: Request,
  number: Number? = none,
}

// The first to sign up comes first.
pub fn of_team(db: State, team_id: Str) -> List<Entry> {
  // No two teammates are told the same number, and nobody is told one that's been sent to print.
  claim every i in 0..result.size {
    if result[i].number is some(number) {
      db.jerseys.row((team_id, number)) is none
        and every j in 0..i { result[j].number != some(number) }
    }
  }

  // The line is in order of signup, and has the team's own orders with the players' old numbers.
  claim every i in 1..result.size { result[i - 1].order.place <= result[i].order.place }
  claim every entry in result { is_as_saved(db, team_id, entry) }

  // Nobody's order is left out, and the numbers are the ones that `settle` gives.
  claim every id: Text {
    if db.orders.row(id) is some(order) and order.team_id == team_id {
      any entry in result { entry.player_id == id }
    }
  }

  claim result.map(entry => entry.number)
    == numbering.settle(printed_numbers(db, team_id), result.map(entry => entry.request))

  var line =
    db.orders.all_with_key(it => it.team, team_id).map(row => unsettled(db, row.key(), row.value()))
  prove every entry in line { is_as_saved(db, team_id, entry) }
  line.sort_by(entry => entry.order.place)
  given = numbering.settle(printed_numbers(db, team_id), line.map(entry => entry.request))
  for i, number in given {
    invariant every entry in line { is_as_saved(db, team_id, entry) }

    line[i].number = number
  }

  line
}

spec fn is_as_saved(db: State, team_id: Str, entry: Entry) -> Bool {
  db.orders.row(entry.player_id) == entry.order
    and entry.order.team_id == team_id
    and entry.request.wishes == entry.order.wishes
    and entry.request.old_number == db.players.row(entry.player_id)?.old_number
}

pub fn printed_numbers(db: State, team_id: Str) -> List<Number> {
  claim every number: Number {
    result.has(number) == (db.jerseys.row((team_id, number)) is not none)
  }

  db.jerseys.all().under(team_id).keys().map(key => key.1)
}

fn unsettled(db: State, player_id: Str, order: Order) -> Entry {
  player = db.players.get(player_id) else panic("an order's player is never removed")
  request = Request { wishes: order.wishes, old_number: player.old_number }
  Entry { player_id, name: player.name, order, request }
}

pub fn Entry.keeps_old_number(self) -> Bool {
  @request.asks_for_old_number() and @number == @request.old_number
}

pub fn Entry.status(self) -> Status {
  if @number is none { :held } else { :waiting }
}
