// A team's waiting orders, with the number that each would get if it were sent to print now. Those
// numbers aren't saved, so they can't fall out of step with the orders.
import ../share/numbers { Number }
import ../share/status { Status }
import ./numbering { Request }
import ./state { Order, State }

// `number` is none for a player who is held.
pub data Entry {
  player_id: Text,
  name: Text,
  order: Order,
  request: Request,
  number: Number? = none,
}

// The first to sign up comes first.
pub fn of_team(db: State, team_id: Str) -> List<Entry> {
  // No two teammates are told the same number, and nobody is told one that's been sent to print.
  claim every i in 0..result.size {
    if result[i].number is some(number) {
      db.jerseys.row((team_id, number)) is none
        and every j in 0..i { result[j].number != some(number) }
    }
  }

  claim is_whole_line(db, team_id, result)

  // There's never a tie for who is served first.
  claim if db.has_one_line() {
    every i in 0..result.size {
      every j in 0..i { result[j].order.place < result[i].order.place }
    }
  }

  // Nobody loses a number to a later signup, except to one who wore it and ranked it first.
  claim every earlier in result {
    every later in result {
      if earlier.order.place < later.order.place
          and later.number is some(number)
          and would_rather_have(earlier, number) {
        later.order.wishes[0] == number and db.players.row(later.player_id)?.old_number == number
      }
    }
  }

  // The numbers are the ones that `settle` gives.
  claim printed_numbers(db, team_id) returns _
  claim result.map(entry => entry.number)
    == numbering.settle(printed_numbers(db, team_id), result.map(entry => entry.request))

  var line = in_order_of_signup(db, team_id)
  spec unnumbered = line
  given = numbering.settle(printed_numbers(db, team_id), line.map(entry => entry.request))
  for i, number in given {
    invariant every j in 0..line.size {
      identical(line[j], Entry { ..unnumbered[j], number: line[j].number })
    }

    line[i].number = number
  }

  line
}

fn in_order_of_signup(db: State, team_id: Str) -> List<Entry> {
  claim is_whole_line(db, team_id, result)

  rows = db.orders.all_with_key(it => it.team, team_id).to_list()
  var line = rows.map(((player_id, order)) => unsettled(db, player_id, order))
  prove line.all_distinct(entry => entry.player_id)
  prove every id: Text {
    if db.orders.row(id)?.team_id == team_id {
      any entry in line { entry.player_id == id }
    }
  }

  line.sort_by(entry => entry.order.place)
  line
}

// It has each of the team's orders once, with its player's old number, and the earliest first.
spec fn is_whole_line(db: State, team_id: Str, line: [Entry]) -> Bool {
  (every entry in line { is_as_saved(db, team_id, entry) })
    and (every id: Text {
      if db.orders.row(id)?.team_id == team_id {
        any entry in line { entry.player_id == id }
      }
    })
    and every i in 0..line.size {
      every j in 0..i {
        line[j].player_id != line[i].player_id and line[j].order.place <= line[i].order.place
      }
    }
}

// They ranked `number` above the one that they got, or else they ranked it and are held.
spec fn would_rather_have(entry: Entry, number: Number) -> Bool {
  any rank in 0..3 {
    entry.order.wishes[rank] == number
      and every better in 0..=rank { entry.number != entry.order.wishes[better] }
  }
}

spec fn is_as_saved(db: State, team_id: Str, entry: Entry) -> Bool {
  db.orders.row(entry.player_id) == entry.order
    and entry.order.team_id == team_id
    and entry.request.wishes == entry.order.wishes
    and entry.request.old_number == db.players.row(entry.player_id)?.old_number
}

pub fn printed_numbers(db: State, team_id: Str) -> List<Number> {
  claim every number: Number {
    result.has(number) == (db.jerseys.row((team_id, number)) is not none)
  }

  db.jerseys.all().under(team_id).keys().map(key => key.1)
}

fn unsettled(db: State, player_id: Str, order: Order) -> Entry {
  player = db.players.get(player_id) else panic("an order's player is never removed")
  request = Request { wishes: order.wishes, old_number: player.old_number }
  Entry { player_id, name: player.name, order, request }
}

pub fn Entry.keeps_old_number(self) -> Bool {
  @request.asks_for_old_number() and @number == @request.old_number
}

pub fn Entry.status(self) -> Status {
  if @number is none { :held } else { :waiting }
}

// ## A batch changes nobody's number

// Everyone who is still in the team's line has the number that they had, or is still held.
pub spec fn has_same_numbers(before: State, after: State, team_id: Str) -> Bool {
  if of_team(before, team_id) returns line and of_team(after, team_id) returns rest {
    every entry in rest {
      any earlier in line {
        earlier.player_id == entry.player_id and earlier.number == entry.number
      }
    }
  }
}

// Some of the orders in `line` have gone, and just their numbers have been printed.
pub spec fn has_printed_some(before: State, after: State, team_id: Str, line: [Entry]) -> Bool {
  identical(after.players, before.players)
    and after.last_place == before.last_place
    and (every id: Text {
      after.orders.row(id) is none or identical(after.orders.row(id), before.orders.row(id))
    })
    and every number: Number {
      (after.jerseys.row((team_id, number)) is not none)
        == (before.jerseys.row((team_id, number)) is not none or any entry in line {
          entry.number == number and after.orders.row(entry.player_id) is none
        })
    }
}

pub proof fn printing_keeps_numbers(before: State, after: State, team_id: Str) {
  require before.has_one_line()
  require if of_team(before, team_id) returns line {
    has_printed_some(before, after, team_id, line)
  }

  claim has_same_numbers(before, after, team_id)

  if of_team(before, team_id) returns line and of_team(after, team_id) returns rest {
    at = rest.map(entry => line.find_where(earlier => earlier.player_id == entry.player_id) else 0)
    prove every entry in rest {
      any earlier in line { earlier.player_id == entry.player_id }
    }

    prove every k in 0..rest.size {
      0 <= at[k] < line.size and line[at[k]].player_id == rest[k].player_id
    }

    prove every k in 0..rest.size {
      line[at[k]].order == rest[k].order and line[at[k]].request == rest[k].request
    }

    prove after.has_one_line()
    prove every k in 0..rest.size {
      every j in 0..k { at[j] < at[k] }
    }

    prove every i in 0..line.size {
      if after.orders.row(line[i].player_id) is not none {
        any k in 0..rest.size { rest[k].player_id == line[i].player_id }
      }
    }

    prove every i in 0..line.size {
      at.has(i) == (after.orders.row(line[i].player_id) is not none)
    }

    (printed, now_printed) = (printed_numbers(before, team_id), printed_numbers(after, team_id))
    (requests, requests_left) = (line.map(entry => entry.request), rest.map(entry => entry.request))
    prove every i in 0..line.size { line[i].number == numbering.settle(printed, requests)[i] }
    prove every k in 0..rest.size {
      rest[k].number == numbering.settle(now_printed, requests_left)[k]
    }

    numbering.printing_moves_nobody(printed, requests, now_printed, requests_left, at)
    prove every k in 0..rest.size { line[at[k]].number == rest[k].number }
  }
}

// ## New wishes move nobody in the line

// Both lines are in order of signup, and have the same players at the same places.
pub spec fn has_same_signups(line: [Entry], other: [Entry]) -> Bool {
  is_among(line, other) and is_among(other, line)
}

spec fn is_among(line: [Entry], other: [Entry]) -> Bool {
  every i in 0..line.size {
    (every j in 0..i { line[j].order.place < line[i].order.place }) and any entry in other {
      entry.player_id == line[i].player_id and entry.order.place == line[i].order.place
    }
  }
}

pub proof fn signups_line_up(line: [Entry], other: [Entry], count: Int) {
  require has_same_signups(line, other), 0 <= count <= line.size
  claim count <= other.size
  claim every k in 0..count {
    other[k].player_id == line[k].player_id and other[k].order.place == line[k].order.place
  }

  if count > 0 { signups_line_up(line, other, count - 1) }
}
