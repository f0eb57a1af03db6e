// Placing, changing and canceling an order. A player does that for themselves, and an organizer
// can for anyone.
import calls { Edit, Seen }
import server/backend { Tx, User }
import ../share/kit { PrintedName, ShirtSize }
import ../share/numbers { Wishes }
import ./access
import ./state { Order, State }

pub type ChosenTeam = Text where not it.is_empty(), "Choose a team."

pub data OrderDetails {
  team_id: ChosenTeam,
  style_id: Text,
  size: ShirtSize,
  printed_name: PrintedName,
  wishes: Wishes,
}

pub data PlacedOrder { key player_id: Text, details: OrderDetails }

pub fn OrderDetails.new(order: Order) -> OrderDetails {
  Order { team_id, style_id, size, printed_name, wishes, .. } = order
  OrderDetails { team_id, style_id, size, printed_name, wishes }
}

export mutation place(user: User, edit db: State, player_id: Text, details: OrderDetails) {
  access.check_may_order(db, user, player_id)
  if db.orders.has(player_id) {
    fail calls.invalid("An order has already been placed. You can change that one instead.")
  }

  check_wishes(db, details)
  save(edit db, player_id, details, db.next_place())
}

export mutation change(
  user: User,
  edit db: State,
  player_id: Text,
  change: Edit<OrderDetails>,
) -> OrderDetails {
  saved = access.waiting_order(db, user, player_id)
  details = change.over(OrderDetails(saved))
  if details.wishes != saved.wishes or details.team_id != saved.team_id {
    check_wishes(db, details)
  }

  // Someone who moves to another team mustn't push aside those who were already on it.
  place = if details.team_id == saved.team_id { saved.place } else { db.next_place() }
  save(edit db, player_id, details, place)
  details
}

export mutation cancel(user: User, edit db: State, seen: Seen<PlacedOrder>) {
  player_id = seen.value.player_id
  saved = access.waiting_order(db, user, player_id)
  seen.check_unchanged(PlacedOrder { player_id, details: OrderDetails(saved) })
  db.orders.remove(player_id)
}

// A printed number never comes free, so wishing for one could only waste the wish.
fn check_wishes(db: State, details: OrderDetails) {
  for wish in details.wishes {
    if db.jerseys.has((details.team_id, wish)) {
      fail calls.invalid(
        "Number {wish} has been sent to print. Choose from the numbers that are left.",
        field: "wishes",
      )
    }
  }
}

fn save(edit db: State, player_id: Str, details: OrderDetails, place: Int) {
  OrderDetails { team_id, style_id, size, printed_name, wishes } = details
  _ = (access.team(db, team_id), access.style(db, style_id))
  db.orders.put(player_id, Order { team_id, style_id, size, printed_name, wishes, place })
}
