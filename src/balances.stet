// What each player has paid and owes. None of it is saved, so it can't fall out of step with the
// book or the orders.
import ../share/money { Balance }
import ./state { BookEntry, State }

pub fn of_player(db: State, player_id: Str) -> Balance {
  Balance(price(db, player_id), paid(db, player_id))
}

// By id, so the oldest comes first.
pub fn entries(db: State, player_id: Str) -> List<(Text, BookEntry)> {
  db.book.all_with_key(it => it.player, player_id).to_list()
}

pub fn paid(db: State, player_id: Str) -> Int { entries(db, player_id).sum(row => row.1.value()) }

// The team of their order or their jersey.
pub fn team_id(db: State, player_id: Str) -> Text? {
  if db.orders.get(player_id) is some(order) { return order.team_id }
  db.jerseys.find(it => it.player, player_id)?.0.0
}

// What they have to pay before their order can be printed. It's 0 if no order is waiting.
pub fn still_needed(db: State, player_id: Str) -> Int {
  if not db.orders.has(player_id) { return 0 }
  max(0, money.down_payment(price(db, player_id), db.down_payment) - paid(db, player_id))
}

fn price(db: State, player_id: Str) -> Int {
  if db.orders.get(player_id) is some(order) {
    return db.styles.get(order.style_id)?.style.price else panic("a style on order isn't removed")
  }

  db.jerseys.find(it => it.player, player_id)?.1.style.price else 0
}
