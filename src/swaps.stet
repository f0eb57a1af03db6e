// An organizer trades two teammates' numbers. A waiting order's number isn't saved, so a swap
// changes their first wishes, and is only kept if the line then gives each of them that wish.
import calls { CallError, Seen }
import server/backend { Staff }
import ../share/numbers { Number, Wishes }
import ./access
import ./lineup { Entry }
import ./state { Order, State }

// One of the two in a swap. It has all that stops the swap by changing, and nothing else.
pub data Trader { player_id: Text, team_id: Text, wishes: Wishes, number: Number }

pub data Swap { player: Trader, teammate: Trader }

pub data Offer { player_name: Text, teammate_name: Text, swap: Swap }

// Returns none for a player who is held.
fn trader_of(entry: Entry) -> Trader? {
  Order { team_id, wishes, .. } = entry.order
  Trader { player_id: entry.player_id, team_id, wishes, number: try entry.number }
}

// There's one for each teammate who has a waiting number, if the player has one too. The lowest
// number comes first.
export query offers(_: Staff, db: State, player_id: Text) -> List<Offer> {
  order = db.orders.get(player_id) else return []
  line = lineup.of_team(db, order.team_id)
  own = line.first_where(entry => entry.player_id == player_id) else panic("it's in its line")
  player = trader_of(own) else return []
  line
    .filter(entry => entry.player_id != player_id)
    .filter_map(entry => Offer {
      player_name: own.name,
      teammate_name: entry.name,
      swap: Swap { player, teammate: try trader_of(entry) },
    })
    .sorted_by(offer => offer.swap.teammate.number)
}

export mutation make(staff: Staff, edit db: State, seen: Seen<Swap>) {
  Swap { player, teammate } = seen.value
  if player.player_id == teammate.player_id or player.team_id != teammate.team_id {
    fail calls.invalid("A swap is between two players on the same team.")
  }

  check_as_shown(db, staff, player)
  check_as_shown(db, staff, teammate)
  rank_first(edit db, player.player_id, teammate.number)
  rank_first(edit db, teammate.player_id, player.number)
  check_nobody_cuts_in(db, seen.value)  // If this fails, neither order is saved.
}

fn check_as_shown(db: State, staff: Staff, shown: Trader) {
  name = access.any_player(db, staff, shown.player_id).name
  if db.has_jersey(shown.player_id) { fail out_of_date("{name}'s jersey has been sent to print") }
  if not db.orders.has(shown.player_id) { fail out_of_date("{name}'s order has been canceled") }
  entry = lineup.of_team(db, shown.team_id).first_where(it => it.player_id == shown.player_id)
    else fail out_of_date("{name} is now on another team")
  current = trader_of(entry) else fail out_of_date("{name} is held, with no number")
  if current.wishes != shown.wishes { fail out_of_date("{name}'s wishes have changed") }
  if current.number != shown.number { fail out_of_date("{name} now has {current.number}") }
}

fn out_of_date(reason: Str) -> CallError {
  calls.invalid("{reason}, so the swap wasn't made.").with_code("changed_elsewhere")
}

// Unlike the order form, this keeps a backup that has been printed.
fn rank_first(edit db: State, player_id: Str, number: Number) {
  order = db.orders.get(player_id) else panic("it has just been checked")
  backups = order.wishes.filter(wish => wish != number)
  db.orders.put(player_id, Order { ..order, wishes: [number, backups[0], backups[1]] })
}

// A number that's let go of goes to whoever has the best claim on it, who may be someone else.
fn check_nobody_cuts_in(db: State, swap: Swap) {
  Swap { player, teammate } = swap
  for entry in lineup.of_team(db, player.team_id) {
    if entry.player_id == player.player_id or entry.player_id == teammate.player_id { continue }
    number = entry.number else continue
    if number != player.number and number != teammate.number { continue }
    receiver =
      db.name_of_player(if number == player.number { teammate.player_id } else { player.player_id })
    claim_on_it = if entry.keeps_old_number() {
      "wore it last season and ranked it first"
    } else {
      "ranked it and signed up earlier"
    }

    fail calls.invalid(
      "{number} wouldn't go to {receiver} but to {entry.name}, who {claim_on_it}. So the swap wasn't made."
    )
  }
}
