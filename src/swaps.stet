// An organizer trades two teammates' numbers. A waiting order's number isn't saved, so a swap
// changes their first wishes, and is only kept if the line then gives each of them that wish.
import calls { CallError, Seen }
import server/backend { Staff }
import ../share/numbers { Number, Wishes }
import ./access
import ./lineup { Entry }
import ./numbering
import ./state { Order, State }

// One of the two in a swap. It has all that stops the swap by changing, and nothing else.
pub data Trader { player_id: Text, team_id: Text, wishes: Wishes, number: Number }

pub data Swap { player: Trader, teammate: Trader }

pub data Offer { player_name: Text, teammate_name: Text, swap: Swap }

// Returns none for a player who is held.
fn trader_of(entry: Entry) -> Trader? {
  Order { team_id, wishes, .. } = entry.order
  Trader { player_id: entry.player_id, team_id, wishes, number: try entry.number }
}

// There's one for each teammate who has a waiting number, if the player has one too. The lowest
// number comes first.
export query offers(_: Staff, db: State, player_id: Text) -> List<Offer> {
  order = db.orders.get(player_id) else return []
  line = lineup.of_team(db, order.team_id)
  own = line.first_where(entry => entry.player_id == player_id) else panic("it's in its line")
  player = trader_of(own) else return []
  line
    .filter(entry => entry.player_id != player_id)
    .filter_map(entry => Offer {
      player_name: own.name,
      teammate_name: entry.name,
      swap: Swap { player, teammate: try trader_of(entry) },
    })
    .sorted_by(offer => offer.swap.teammate.number)
}

export mutation make(staff: Staff, edit db: State, seen: Seen<Swap>) {
  claim if succeeds { is_up_to_date(old db, seen.value) }

  // Both get their new wishes, and nothing else that's saved changes.
  claim if succeeds { has_traded_wishes(old db, db, seen.value) }

  // Each has the number that the other had, and the rest of the team have their own.
  claim if succeeds and (old db).has_one_line() { has_traded_numbers(old db, db, seen.value) }

  // Only a third teammate who wants one of the numbers can stop a swap that's up to date.
  claim if is_up_to_date(old db, seen.value)
      and (old db).has_one_line()
      and is_uncontested(old db, seen.value) {
    succeeds
  }

  Swap { player, teammate } = seen.value
  if player.player_id == teammate.player_id or player.team_id != teammate.team_id {
    fail calls.invalid("A swap is between two players on the same team.")
  }

  check_as_shown(db, staff, player)
  check_as_shown(db, staff, teammate)
  rank_first(edit db, player.player_id, teammate.number)
  rank_first(edit db, teammate.player_id, player.number)
  proof swap_moves_just_two(old db, db, seen.value)
  check_nobody_cuts_in(db, seen.value)  // If this fails, neither order is saved.
}

fn check_as_shown(db: State, staff: Staff, shown: Trader) {
  claim succeeds == is_as_shown(db, shown)

  name = access.any_player(db, staff, shown.player_id).name
  if db.has_jersey(shown.player_id) { fail out_of_date("{name}'s jersey has been sent to print") }
  if not db.orders.has(shown.player_id) { fail out_of_date("{name}'s order has been canceled") }
  entry = lineup.of_team(db, shown.team_id).first_where(it => it.player_id == shown.player_id)
    else fail out_of_date("{name} is now on another team")
  current = trader_of(entry) else fail out_of_date("{name} is held, with no number")
  if current.wishes != shown.wishes { fail out_of_date("{name}'s wishes have changed") }
  if current.number != shown.number { fail out_of_date("{name} now has {current.number}") }
}

fn out_of_date(reason: Str) -> CallError {
  calls.invalid("{reason}, so the swap wasn't made.").with_code("changed_elsewhere")
}

// Unlike the order form, this keeps a backup that has been printed.
fn rank_first(edit db: State, player_id: Str, number: Number) {
  order = db.orders.get(player_id) else panic("it has just been checked")
  if not db.teams.has(order.team_id) or not db.styles.has(order.style_id) {
    panic("an order's team and style are never removed")
  }

  backups = order.wishes.filter(wish => wish != number)
  db.orders.put(player_id, Order { ..order, wishes: [number, backups[0], backups[1]] })
}

// A number that's let go of goes to whoever has the best claim on it, who may be someone else.
fn check_nobody_cuts_in(db: State, swap: Swap) {
  claim succeeds == nobody_cuts_in(db, swap)

  Swap { player, teammate } = swap
  for entry in lineup.of_team(db, player.team_id) {
    if entry.player_id == player.player_id or entry.player_id == teammate.player_id { continue }
    number = entry.number else continue
    if number != player.number and number != teammate.number { continue }
    receiver =
      db.name_of_player(if number == player.number { teammate.player_id } else { player.player_id })
    claim_on_it = if entry.keeps_old_number() {
      "wore it last season and ranked it first"
    } else {
      "ranked it and signed up earlier"
    }

    fail calls.invalid(
      "{number} wouldn't go to {receiver} but to {entry.name}, who {claim_on_it}. So the swap wasn't made."
    )
  }
}

// ## What the claims mean

spec fn is_up_to_date(db: State, swap: Swap) -> Bool {
  swap.player.player_id != swap.teammate.player_id
    and swap.player.team_id == swap.teammate.team_id
    and is_as_shown(db, swap.player)
    and is_as_shown(db, swap.teammate)
}

spec fn is_as_shown(db: State, shown: Trader) -> Bool {
  db.players.row(shown.player_id) is not none
    and not db.has_jersey(shown.player_id)
    and db.orders.row(shown.player_id) is some(order)
    and order.team_id == shown.team_id
    and order.wishes == shown.wishes
    and has_number(db, shown, shown.number)
}

spec fn has_number(db: State, trader: Trader, number: Number) -> Bool {
  any entry in lineup.of_team(db, trader.team_id) {
    entry.player_id == trader.player_id and entry.number == number
  }
}

spec fn has_traded_wishes(before: State, after: State, swap: Swap) -> Bool {
  has_ranked_first(before, after, swap.player.player_id, swap.teammate.number)
    and has_ranked_first(before, after, swap.teammate.player_id, swap.player.number)
    and (every id: Text {
      if is_bystander(swap, id) { identical(after.orders.row(id), before.orders.row(id)) }
    })
    and identical(after, State { ..before, orders: after.orders })
}

// Their earlier wishes follow `number`, in the same order and without it.
spec fn has_ranked_first(before: State, after: State, player_id: Text, number: Number) -> Bool {
  before.orders.row(player_id) is some(was)
    and after.orders.row(player_id) is some(order)
    and identical(order, Order { ..was, wishes: order.wishes })
    and order.wishes[0] == number
    and order.wishes[1] == was.wishes[if was.wishes[0] == number { 1 } else { 0 }]
    and order.wishes[2] == was.wishes[if was.wishes[..2].has(number) { 2 } else { 1 }]
}

spec fn has_traded_numbers(before: State, after: State, swap: Swap) -> Bool {
  has_number(after, swap.player, swap.teammate.number)
    and has_number(after, swap.teammate, swap.player.number)
    and every earlier in lineup.of_team(before, swap.player.team_id) {
      if is_bystander(swap, earlier.player_id) {
        any entry in lineup.of_team(after, swap.player.team_id) {
          entry.player_id == earlier.player_id and entry.number == earlier.number
        }
      }
    }
}

spec fn is_bystander(swap: Swap, player_id: Text) -> Bool {
  player_id != swap.player.player_id and player_id != swap.teammate.player_id
}

// Nobody else on the team would rather have either number than what they have.
spec fn is_uncontested(db: State, swap: Swap) -> Bool {
  every entry in lineup.of_team(db, swap.player.team_id) {
    if is_bystander(swap, entry.player_id) {
      not entry.request.would_rather_have(swap.player.number, entry.number)
        and not entry.request.would_rather_have(swap.teammate.number, entry.number)
    }
  }
}

spec fn nobody_cuts_in(db: State, swap: Swap) -> Bool {
  every entry in lineup.of_team(db, swap.player.team_id) {
    if is_bystander(swap, entry.player_id) {
      entry.number != swap.player.number and entry.number != swap.teammate.number
    }
  }
}

// Reads the swap as two positions in the line, which is how numbering.stet's lemma has it.
proof fn swap_moves_just_two(before: State, after: State, swap: Swap) {
  require is_up_to_date(before, swap), has_traded_wishes(before, after, swap)
  claim if before.has_one_line()
      and lineup.of_team(before, swap.player.team_id) returns _
      and lineup.of_team(after, swap.player.team_id) returns _
      and (is_uncontested(before, swap) or nobody_cuts_in(after, swap)) {
    has_traded_numbers(before, after, swap) and nobody_cuts_in(after, swap)
  }

  team_id = swap.player.team_id
  if before.has_one_line()
      and lineup.of_team(before, team_id) returns line
      and lineup.of_team(after, team_id) returns now
      and (is_uncontested(before, swap) or nobody_cuts_in(after, swap)) {
    prove after.has_one_line()
    prove lineup.has_same_signups(line, now)
    lineup.signups_line_up(line, now, line.size)
    lineup.signups_line_up(now, line, now.size)
    prove now.size == line.size
    one = line.find_where(entry => entry.player_id == swap.player.player_id) else 0
    other = line.find_where(entry => entry.player_id == swap.teammate.player_id) else 0
    printed = lineup.printed_numbers(before, team_id)
    prove lineup.printed_numbers(after, team_id) == printed
    (requests, swapped) = (line.map(entry => entry.request), now.map(entry => entry.request))
    prove every k in 0..line.size {
      line[k].number == numbering.settle(printed, requests)[k]
        and now[k].number == numbering.settle(printed, swapped)[k]
    }

    prove line[one].number == swap.player.number and line[other].number == swap.teammate.number
    prove every k in 0..line.size {
      is_bystander(swap, line[k].player_id) == (k != one and k != other)
    }

    prove every k in 0..line.size {
      if k != one and k != other { now[k].request == line[k].request }
    }

    numbering.swapping_moves_just_two(printed, requests, swapped, one, other, line.size)
    prove every k in 0..line.size {
      now[k].number == line[numbering.partner(k, one, other)].number
    }
  }
}
