// Placing, changing and canceling an order. A player does that for themselves, and an organizer
// can for anyone.
import calls { Edit, Seen }
import server/backend { Tx, User }
import ../share/kit { ShirtSize }
import ../share/names { EnteredName, fits_on_jersey, tidy_name }
import ../share/numbers { Wishes }
import ./access
import ./roles { Role }
import ./state { Order, State }

pub type ChosenTeam = Text where not it.is_empty(), "Choose a team."

pub data OrderDetails {
  team_id: ChosenTeam,
  style_id: Text,
  size: ShirtSize,
  printed_name: EnteredName,
  wishes: Wishes,
}

pub data PlacedOrder { key player_id: Text, details: OrderDetails }

pub fn OrderDetails.new(order: Order) -> OrderDetails {
  claim asks_for(order, result)

  Order { team_id, style_id, size, printed_name, wishes, .. } = order
  OrderDetails { team_id, style_id, size, printed_name, wishes }
}

fn OrderDetails.tidied(self) -> OrderDetails {
  // The claims below call this too, so only this one would notice if it changed more than the name.
  claim identical(result, OrderDetails { ..self, printed_name: result.printed_name })

  OrderDetails { ..self, printed_name: tidy_name(@printed_name) }
}

export mutation place(user: User, edit db: State, player_id: Text, details: OrderDetails) {
  claim succeeds
    == (may_order(old db, user, player_id)
      and (old db).orders.row(player_id) is none
      and is_offered(old db, details)
      and fits_on_jersey(details.tidied().printed_name)
      and wishes_are_open(old db, details))

  // What's saved is what they asked for, at the back of the line.
  claim if succeeds {
    has_saved(old db, db, player_id, details.tidied(), (old db).last_place + 1)
  }

  access.check_may_order(db, user, player_id)
  if db.orders.has(player_id) {
    fail calls.invalid("An order has already been placed. You can change that one instead.")
  }

  check_wishes(db, details)
  save(edit db, player_id, details.tidied(), db.next_place())
}

export mutation change(
  user: User,
  edit db: State,
  player_id: Text,
  change: Edit<OrderDetails>,
) -> OrderDetails {
  // It keeps its place on the same team, and goes to the back of another's line.
  claim if succeeds {
    (old db).orders.row(player_id) is some(was)
      and result == change.over(OrderDetails(was)).tidied()
      and has_saved(
        old db,
        db,
        player_id,
        result,
        if was.team_id == result.team_id { was.place } else { (old db).last_place + 1 },
      )
  }

  // A held player can correct the rest of their order, though their wishes have been printed.
  claim if (old db).orders.row(player_id) is some(was)
      and change.over(OrderDetails(was)) returns wanted {
    succeeds
      == (may_order(old db, user, player_id)
        and is_offered(old db, wanted)
        and fits_on_jersey(wanted.tidied().printed_name)
        and (wishes_are_open(old db, wanted)
          or (wanted.wishes == was.wishes and wanted.team_id == was.team_id)))
  }

  saved = access.waiting_order(db, user, player_id)
  details = change.over(OrderDetails(saved)).tidied()
  if details.wishes != saved.wishes or details.team_id != saved.team_id {
    check_wishes(db, details)
  }

  // Someone who moves to another team mustn't push aside those who were already on it.
  place = if details.team_id == saved.team_id { saved.place } else { db.next_place() }
  save(edit db, player_id, details, place)
  details
}

export mutation cancel(user: User, edit db: State, seen: Seen<PlacedOrder>) {
  claim succeeds
    == (may_order(old db, user, seen.value.player_id)
      and (old db).orders.row(seen.value.player_id) is some(order)
      and asks_for(order, seen.value.details))
  claim if succeeds {
    db.orders.row(seen.value.player_id) is none
      and db.orders.differs_only_at((old db).orders, seen.value.player_id)
      and identical(db, State { ..old db, orders: db.orders })
  }

  player_id = seen.value.player_id
  saved = access.waiting_order(db, user, player_id)
  seen.check_unchanged(PlacedOrder { player_id, details: OrderDetails(saved) })
  db.orders.remove(player_id)
}

// A printed number never comes free, so wishing for one could only waste the wish.
fn check_wishes(db: State, details: OrderDetails) {
  for wish in details.wishes {
    if db.jerseys.has((details.team_id, wish)) {
      fail calls.invalid(
        "Number {wish} has been sent to print. Choose from the numbers that are left.",
        field: "wishes",
      )
    }
  }
}

fn save(edit db: State, player_id: Str, details: OrderDetails, place: Int) {
  OrderDetails { team_id, style_id, size, printed_name, wishes } = details
  _ = (access.team(db, team_id), access.style(db, style_id))
  if not fits_on_jersey(printed_name) {
    fail calls.invalid(
      "In capitals, this name has over 16 letters, or one that doesn't show.",
      field: "printed_name",
    )
  }

  db.orders.put(player_id, Order { team_id, style_id, size, printed_name, wishes, place })
}

// ## What the claims mean

// The player is the user's own, or the user is an organizer, and they have no jersey yet.
spec fn may_order(db: State, user: User, player_id: Str) -> Bool {
  db.players.row(player_id) is some(player)
    and (player.account_id == user.id or user.role >= Role.organizer.rank())
    and not db.has_jersey(player_id)
}

spec fn is_offered(db: State, details: OrderDetails) -> Bool {
  db.teams.row(details.team_id) is not none and db.styles.row(details.style_id) is not none
}

spec fn wishes_are_open(db: State, details: OrderDetails) -> Bool {
  every wish in details.wishes { db.jerseys.row((details.team_id, wish)) is none }
}

// The player's order is as they asked, and nobody else's has changed.
spec fn has_saved(
  before: State,
  after: State,
  player_id: Text,
  details: OrderDetails,
  place: Int,
) -> Bool {
  after.orders.row(player_id) is some(order)
    and asks_for(order, details)
    and order.place == place
    and after.orders.differs_only_at(before.orders, player_id)
    and identical(after, State { ..before, orders: after.orders, last_place: after.last_place })
}

spec fn asks_for(order: Order, details: OrderDetails) -> Bool {
  order.team_id == details.team_id
    and order.style_id == details.style_id
    and order.size == details.size
    and order.printed_name == details.printed_name
    and order.wishes == details.wishes
}
