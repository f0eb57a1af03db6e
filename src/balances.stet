// What each player has paid and owes. None of it is saved, so it can't fall out of step with the
// book or the orders.
import ../share/money { Balance }
import ../share/numbers { Number }
import ./state { BookEntry, State }

pub fn of_player(db: State, player_id: Str) -> Balance {
  Balance(price(db, player_id), paid(db, player_id))
}

// By id, so the oldest comes first.
pub fn entries(db: State, player_id: Str) -> List<(Text, BookEntry)> {
  claim identical(result, rows_of(db, player_id))

  rows = db.book.all_with_key(it => it.player, player_id).to_list()
  spec own = rows_of(db, player_id)
  prove every row in rows { db.book.entries().has(row) }
  prove every row in rows { own.has(row) }
  prove every row in own { rows.has(row) }
  prove rows.strictly_sorted((a, b) => a.0 < b.0)
  prove own.strictly_sorted((a, b) => a.0 < b.0)
  proof same_members_sorted(rows, own, (a, b) => a.0 < b.0)
  rows
}

pub fn paid(db: State, player_id: Str) -> Int {
  claim result == paid_in_book(db, player_id)
  claim result == rows_of(db, player_id).sum(row => row.1.value())

  entries(db, player_id).sum(row => row.1.value())
}

// The team of their order or their jersey.
pub fn team_id(db: State, player_id: Str) -> Text? {
  if db.orders.get(player_id) is some(order) { return order.team_id }
  db.jerseys.find(it => it.player, player_id)?.0.0
}

// What they have to pay before their order can be printed. It's 0 if no order is waiting.
pub fn still_needed(db: State, player_id: Str) -> Int {
  claim result >= 0 and (result > 0) == lacks_down_payment(db, player_id)

  if not db.orders.has(player_id) { return 0 }
  max(0, money.down_payment(price(db, player_id), db.down_payment) - paid(db, player_id))
}

fn price(db: State, player_id: Str) -> Int {
  claim if db.orders.row(player_id) is some(order) {
    db.styles.row(order.style_id)?.style.price == result
  } else if db.has_jersey(player_id) {
    any key: (Text, Number) {
      db.jerseys.row(key) is some(jersey)
        and jersey.player_id == player_id
        and jersey.style.price == result
    }
  } else {
    result == 0
  }

  if db.orders.get(player_id) is some(order) {
    return db.styles.get(order.style_id)?.style.price else panic("a style on order isn't removed")
  }

  db.jerseys.find(it => it.player, player_id)?.1.style.price else 0
}

// ## What the claims mean

pub spec fn rows_of(db: State, player_id: Str) -> [(Text, BookEntry)] {
  db.book.entries().filter(row => row.1.player_id == player_id)
}

// A player's payments less their refunds, found without the index.
pub spec fn paid_in_book(db: State, player_id: Str) -> Int {
  db.book.entries().sum(row => if row.1.player_id == player_id { row.1.value() } else { 0 })
}

// They have an order, and have paid less than the league's share of its price.
pub spec fn lacks_down_payment(db: State, player_id: Str) -> Bool {
  db.orders.row(player_id) is some(order)
    and db.styles.row(order.style_id) is some(saved)
    and paid_in_book(db, player_id) * 100 < saved.style.price * db.down_payment
}

pub spec fn league_paid(db: State) -> Int { db.book.entries().sum(row => row.1.value()) }

pub spec fn nobody_is_below_zero(db: State) -> Bool {
  every id: Text { paid_in_book(db, id) >= 0 }
}

pub proof fn nobody_starts_below_zero() { claim nobody_is_below_zero(State {}) }
