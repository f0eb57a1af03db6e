// These tests break each rule on purpose. The mutations never do, so nothing else would notice if
// one were weakened or removed.

const organizer = Role.organizer.rank()
const sando = Style { name: "Sando", cut: :sleeveless, pattern: :plain, price: 450 }

fn team_named(name: TeamOrStyleName) -> Team {
  Team { name, colors: Colors { body: :red, trim: :white } }
}

// Cy's 7 has been printed. Ann and then Bo are waiting, and so will get 8 and 9, and Di is held.
// The Owls have only Ed's jersey, and the Sharks have nobody. Flo has no order, and has paid 70.
fn sample_state() -> State {
  var sample = State {}
  sample.teams.insert("tigers", team_named("Tigers"))
  sample.teams.insert("sharks", team_named("Sharks"))
  sample.players.insert("ann", Player { name: "Ann", account_id: "ann" })
  sample.styles.insert("sando", SavedStyle { style: sando })
  sample.players.insert("bo", Player { name: "Bo", account_id: "bo" })
  sample.players.insert("di", Player { name: "Di" })
  for id in ["ann", "bo", "di"] {
    place = sample.next_place()
    sample.orders.insert(id, order_at(place))
  }

  sample.players.insert("cy", Player { name: "Cy", account_id: "cy" })
  sample.batches.insert(1, sent_by("Bo"))
  sample.jerseys.insert(("tigers", 7), Jersey { ..jersey_for("cy"), batch: 1 })
  sample.teams.insert("owls", team_named("Owls"))
  sample.players.insert("ed", Player { name: "Ed" })
  sample.jerseys.insert(("owls", 7), Jersey { ..jersey_for("ed"), batch: 1, team_name: "Owls" })
  sample.players.insert("flo", Player { name: "Flo" })
  sample.book.insert("paid", entry_for("flo", :payment, 100))
  sample.book.insert("refunded", entry_for("flo", :refund, 30))
  sample.book.insert("void", BookEntry { ..entry_for("flo", :payment, 5), voided: signed_by("bo") })
  sample
}

fn signed_by(account_id: Str) -> Signature { Signature { account_id, at: Moment.epoch() } }

fn entry_for(player_id: Str, kind: Kind, amount: Amount) -> BookEntry {
  BookEntry { player_id, kind, amount, method: :cash, note: "", recorded: signed_by("bo") }
}

fn sent_by(name: Text) -> Batch { Batch { sent_at: Moment.epoch(), sent_by: name } }

fn jersey_for(player_id: Str) -> Jersey {
  Team { name, colors } = team_named("Tigers")
  Jersey {
    player_id,
    batch: 2,
    team_name: name,
    colors,
    style: sando,
    size: :medium,
    lettering: "CRUZ",
  }
}

fn print(edit current: State, player_id: Str, number: Number) {
  current.orders.remove(player_id)
  current.jerseys.put(("tigers", number), jersey_for(player_id))
}

// Sends the second batch, as Bo should.
fn send(edit current: State) {
  current.batches.put(2, sent_by("Bo"))
  print(edit current, "ann", 8)
  print(edit current, "bo", 9)
}

fn order_at(place: Int) -> Order {
  Order {
    team_id: "tigers",
    style_id: "sando",
    size: :medium,
    printed_name: "Cruz",
    wishes: [7, 8, 9],
    place,
  }
}

// Returns the first rule that's broken if `user_id` makes this edit to the sample.
fn broken_rule(user_id: Str, role: Int = 0, make_edit: fn(edit State)) -> Text? {
  broken_from(sample_state(), user_id, role, make_edit)
}

fn broken_from(before: State, user_id: Str, role: Int, make_edit: fn(edit State)) -> Text? {
  var after = copy before, tx = saved_state.fake_tx(user_id, Moment.epoch(), role)
  make_edit(edit after)
  saved_state.run_rules(before, after, edit tx)
  tx.broken_rule.map(rule => "{rule.text()}")
}

// Returns the first rule that's broken if Bo, as an organizer, makes this slip in sending a batch.
fn broken_by_slip(slip: fn(edit State)) -> Text? {
  broken_rule("bo", organizer, current => {
    send(edit current)
    slip(edit current)
  })
}

fn is_allowed(user_id: Str, role: Int = 0, make_edit: fn(edit State)) -> Bool {
  broken_rule(user_id, role, make_edit) is none
}

test "only an organizer can change the teams and styles" {
  id = each("tigers", "new")
  expect is_allowed("ann", organizer, current => current.teams.put(id, team_named("Eagles")))
  expect not is_allowed("ann", current => current.teams.put(id, team_named("Eagles")))
  expect is_allowed("ann", organizer, current => current.styles.put(id, SavedStyle {
    style: sando,
  }))

  expect not is_allowed("ann", current => current.styles.put(id, SavedStyle { style: sando }))
}

test "only an organizer can record last season's numbers" {
  returning = Player { name: "Ann", old_number: 23, account_id: "ann" }
  expect is_allowed("bo", organizer, current => current.players.put("ann", returning))
  expect broken_rule("ann", current => current.players.put("ann", returning))
    == "only an organizer can record last season's numbers"
}

test "someone who joins only becomes the player who has their address" {
  expect not is_allowed("mal", current => current.players.put("ann", Player {
    name: "Ann",
    account_id: "mal",
  }))

  expect not is_allowed("mal", current => current.players.remove("ann"))
  expect not is_allowed(
    "mal",
    current => current.emails.put("ann", Private("ann", Text("mal@example.com"))),
  )
}

test "an address that one player has isn't given to another" {
  broken = broken_rule("bo", organizer, current => {
    current.emails.put("di", Private("di", Text("PEÑA@example.com")))
    current.emails.put("ed", Private("ed", Text("peña@example.com")))
  })

  expect broken == "an address that one player has isn't given to another"
}

test "only its player or an organizer can touch an order" {
  expect is_allowed("ann", current => current.orders.remove("ann"))
  expect is_allowed("bo", organizer, current => current.orders.remove("ann"))
  expect not is_allowed("bo", current => current.orders.remove("ann"))
  expect not is_allowed("bo", current => current.orders.put("ann", Order {
    ..order_at(1),
    size: :small,
  }))
}

test "an order's name fits on a jersey" {
  too_long = Order { ..order_at(2), printed_name: "Strauß-Weißmüler" }
  expect broken_rule("bo", current => current.orders.put("bo", too_long))
    == "an order's name fits on a jersey"
}

test "a new name shows something" {
  (rule, blank) = (Text("a new name shows something"), Text("\u{3164}"))
  player = Player { name: blank }
  expect broken_rule("bo", organizer, current => current.players.put(each("di", "new"), player))
    == rule
  expect broken_rule("bo", organizer, current => current.teams.put("sharks", team_named(blank)))
    == rule
  style = SavedStyle { style: Style { ..sando, name: blank } }
  expect broken_rule("bo", organizer, current => current.styles.put("sando", style)) == rule
}

test "a team's or a style's new name has no control character" {
  (rule, id) =
    (Text("a team's or a style's new name has no control character"), each("sharks", "sando"))
  split = Text("Blue\nKings")
  expect broken_rule("bo", organizer, current => current.teams.put(id, team_named(split))) == rule
  style = SavedStyle { style: Style { ..sando, name: split } }
  expect broken_rule("bo", organizer, current => current.styles.put(id, style)) == rule
}

test "nobody can move up the line" {
  expect is_allowed("bo", current => current.orders.put("bo", Order {
    ..order_at(2),
    size: :small,
  }))

  expect not is_allowed(
    "bo",
    organizer,
    current => current.orders.put("bo", order_at(each(0, 1, 3, 4))),
  )
  expect not is_allowed("bo", current => current.orders.put("bo", Order {
    ..order_at(2),
    team_id: "sharks",
  }))

  expect not is_allowed("bo", current => { current.last_place = 0 })
}

test "no two orders share a place in line" {
  team_id: Text = each("tigers", "sharks")
  tied = broken_rule("bo", organizer, current => {
    place = current.next_place()
    current.orders.put("ann", order_at(place))
    current.orders.put("bo", Order { ..order_at(place), team_id })
  })

  expect tied == "no two orders share a place in line"
  expect is_allowed("bo", organizer, current => {
    for id in ["ann", "bo"] {
      place = current.next_place()
      current.orders.put(id, order_at(place))
    }
  })
}

test "an order's player, team and style exist" {
  order = order_at(4)
  (player_id, stray) = each(
    (Text("gone"), order),
    (Text("bo"), Order { ..order, team_id: "gone" }),
    (Text("bo"), Order { ..order, style_id: "gone" }),
  )

  broken = broken_rule("bo", organizer, current => {
    _ = current.next_place()
    current.orders.put(player_id, stray)
  })

  expect broken == "an order's player, team and style exist"
}

test "a player, a team or a style that's in use isn't removed" {
  rule: Text = "a player, a team or a style that's in use isn't removed"
  expect is_allowed("bo", organizer, current => current.teams.remove("sharks"))
  expect broken_rule("bo", organizer, current => current.teams.remove(each("tigers", "owls")))
    == rule
  expect broken_rule("bo", organizer, current => current.styles.remove("sando")) == rule
  expect broken_rule("bo", organizer, current => current.players.remove(each("ann", "ed"))) == rule
}

test "only an organizer can send a batch" {
  rule: Text = "only an organizer can send a batch"
  expect is_allowed("bo", organizer, current => send(edit current))
  expect broken_rule("ann", current => print(edit current, "ann", 8)) == rule
  expect broken_rule("ann", current => current.batches.put(2, sent_by("Ann"))) == rule
}

test "a jersey that's been sent to print never changes" {
  rule: Text = "a jersey that's been sent to print never changes"
  expect broken_rule("bo", organizer, current => print(edit current, "ann", 7)) == rule
  expect broken_rule("bo", organizer, current => current.jerseys.remove(("tigers", 7))) == rule
}

test "a jersey is printed with the number that its order was given" {
  rule: Text = "a jersey is printed with the number that its order was given"
  expect broken_rule("bo", organizer, current => print(edit current, "bo", each(8, 10))) == rule
  expect broken_by_slip(current => print(edit current, "di", 10)) == rule
}

test "a jersey is printed just as it was ordered" {
  ordered = jersey_for("ann")
  misprint = each(
    Jersey { ..ordered, size: :youth_small },
    Jersey { ..ordered, lettering: "WRONG" },
    Jersey { ..ordered, lettering: "Cruz" },
    Jersey { ..ordered, team_name: "Sharks" },
    Jersey { ..ordered, colors: Colors { body: :white, trim: :red } },
    Jersey { ..ordered, style: Style { ..sando, cut: :long_sleeves } },
    Jersey { ..ordered, style: Style { ..sando, price: 1 } },
  )

  expect broken_by_slip(current => current.jerseys.put(("tigers", 8), misprint))
    == "a jersey is printed just as it was ordered"
}

test "only an organizer can set the down payment" {
  expect is_allowed("ann", organizer, current => { current.down_payment = 50 })
  expect broken_rule("ann", current => { current.down_payment = 50 })
    == "only an organizer can set the down payment"
}

// At 33%, a Sando needs 148.50. Bo has paid that, and sends a batch.
fn broken_with_down_payment(paid_by_ann: Amount, prints_ann: Bool) -> Text? {
  var before = State { ..sample_state(), down_payment: 33 }
  before.book.insert("ann's", entry_for("ann", :payment, paid_by_ann))
  before.book.insert("bo's", entry_for("bo", :payment, 149))
  broken_from(before, "bo", organizer, current => {
    current.batches.put(2, sent_by("Bo"))
    print(edit current, "bo", 9)
    if prints_ann { print(edit current, "ann", 8) }
  })
}

test "no jersey is sent without its down payment, and only that excuses leaving one out" {
  expect broken_with_down_payment(148, true) == "no jersey is sent without its down payment"
  expect broken_with_down_payment(148, false) is none
  expect broken_with_down_payment(149, true) is none
  expect broken_with_down_payment(149, false) == "a team's ready orders are all printed together"
}

test "a batch changes nobody's number" {
  var before = State { ..sample_state(), down_payment: 100 }
  before.book.insert("ann's", entry_for("ann", :payment, 450))
  before.orders.put("di", Order { ..order_at(3), wishes: [9, 1, 2] })
  broken = broken_from(before, "bo", organizer, current => {
    current.batches.put(2, sent_by("Bo"))
    print(edit current, "ann", 8)
    current.players.put("di", Player { name: "Di", old_number: 9 })
  })

  expect broken == "a batch changes nobody's number"
}

test "a team's ready orders are all printed together" {
  (player_id, number) = each((Text("ann"), Number(8)), (Text("bo"), Number(9)))
  broken = broken_rule("bo", organizer, current => {
    current.batches.put(2, sent_by("Bo"))
    print(edit current, player_id, number)
  })

  expect broken == "a team's ready orders are all printed together"
}

test "a batch leaves alone the orders that it doesn't print" {
  rule: Text = "a batch leaves alone the orders that it doesn't print"
  expect broken_by_slip(current => current.orders.remove("di")) == rule
  expect broken_by_slip(current => current.orders.put("di", Order { ..order_at(3), size: :small }))
    == rule
}

test "no jersey is added to a batch that's been sent" {
  late = Jersey { ..jersey_for("ann"), batch: 1 }
  expect broken_by_slip(current => current.jerseys.put(("tigers", 8), late))
    == "no jersey is added to a batch that's been sent"
}

test "only its pickup note changes once a batch is sent" {
  rule: Text = "only its pickup note changes once a batch is sent"
  noted = Batch { ..sent_by("Bo"), pickup_note: "Saturday" }
  expect is_allowed("ann", organizer, current => current.batches.put(1, noted))

  rewritten = each(sent_by("Ann"), Batch { ..noted, sent_at: Moment.epoch() + 1h })
  expect broken_rule("ann", organizer, current => current.batches.put(1, rewritten)) == rule
  expect broken_rule("ann", organizer, current => current.batches.remove(1)) == rule
}

test "a batch records who sent it, and when" {
  forged = each(sent_by("Ann"), Batch { ..sent_by("Bo"), sent_at: Moment.epoch() + 1h })
  expect broken_by_slip(current => current.batches.put(2, forged))
    == "a batch records who sent it, and when"
}

test "a new batch has the next number, and isn't empty" {
  rule: Text = "a new batch has the next number, and isn't empty"
  expect broken_rule("bo", organizer, current => current.batches.put(2, sent_by("Bo"))) == rule
  skipping = broken_by_slip(current => {
    current.batches.put(3, sent_by("Bo"))
    current.jerseys.put(("tigers", 8), Jersey { ..jersey_for("ann"), batch: 3 })
  })

  expect skipping == rule
}

test "a jersey's batch exists" {
  expect broken_by_slip(current => current.batches.remove(2)) == "a jersey's batch exists"
}

test "nobody has both an order and a jersey" {
  rule: Text = "nobody has both an order and a jersey"
  expect broken_by_slip(current => current.orders.put("ann", order_at(1))) == rule
  ordering_again = broken_rule("cy", current => {
    place = current.next_place()
    current.orders.put("cy", order_at(place))
  })

  expect ordering_again == rule
}

// Returns the first rule that's broken if Bo, as an organizer, saves this entry.
fn broken_by_entry(id: Str, entry: BookEntry) -> Text? {
  broken_rule("bo", organizer, current => current.book.put(id, entry))
}

test "only an organizer can change the book" {
  entry = entry_for("bo", :payment, 1)
  expect broken_by_entry("new", entry) is none
  expect broken_rule("bo", current => current.book.put("new", entry))
    == "only an organizer can change the book"
}

test "an entry is never edited, deleted or unvoided" {
  rule: Text = "an entry is never edited, deleted or unvoided"
  (paid, void) = (entry_for("flo", :payment, 100), entry_for("flo", :payment, 5))
  for edited in [
    BookEntry { ..paid, amount: 101 },
    BookEntry { ..paid, kind: :refund },
    BookEntry { ..paid, method: :gcash },
    BookEntry { ..paid, note: "Later" },
    BookEntry { ..paid, recorded: signed_by("ann") },
  ] {
    expect broken_by_entry("paid", edited) == rule
  }

  expect broken_by_entry("void", void) == rule
  expect broken_by_entry("void", BookEntry { ..void, voided: signed_by("ann") }) == rule
  expect broken_rule("bo", organizer, current => current.book.remove("void")) == rule
}

fn hand_over_entries(edit current: State, heir: Str) {
  for id in current.book.all().keys() {
    _ = current.book.update(id, entry => { entry.player_id = heir })
  }
}

test "only a link moves an entry" {
  rule: Text = "only a link moves an entry"
  expect broken_rule("bo", organizer, current => hand_over_entries(edit current, "ann")) == rule
  (heir, broken) = each<(Text, Text?)>(("ann", none), ("di", rule))
  expect broken == broken_rule("bo", organizer, current => {
    hand_over_entries(edit current, heir)
    current.players.remove("flo")
  })
}

test "an entry says who recorded or voided it, and when" {
  rule: Text = "an entry says who recorded or voided it, and when"
  forged = each(signed_by("ann"), Signature { account_id: "bo", at: Moment.epoch() + 1h })
  entry = entry_for("flo", :refund, 30)
  expect broken_by_entry("refunded", BookEntry { ..entry, voided: signed_by("bo") }) is none
  expect broken_by_entry("refunded", BookEntry { ..entry, voided: forged }) == rule
  expect broken_by_entry("new", BookEntry { ..entry, recorded: forged }) == rule
}

test "an entry's player exists" {
  rule: Text = "an entry's player exists"
  expect broken_by_entry("new", entry_for("gone", :payment, 1)) == rule
  expect broken_rule("bo", organizer, current => current.players.remove("flo")) == rule
}

test "nobody's paid is below zero" {
  rule: Text = "nobody's paid is below zero"
  expect broken_by_entry("new", entry_for("flo", :refund, 70)) is none
  expect broken_by_entry("new", entry_for("flo", :refund, 71)) == rule
  expect broken_by_entry("new", entry_for("ann", :refund, 1)) == rule
  void = BookEntry { ..entry_for("flo", :payment, 100), voided: signed_by("bo") }
  expect broken_by_entry("paid", void) == rule
}
