// The rules that every change has to follow, whichever mutation, job or sign-up made it. If one is
// broken, nothing is saved. `stet prove` shows that no route can break those that say `keeps_rule`.
part of state

pub State is saved_state.Stored {
  keeps_members = true
  keeps_jobs = true
  staff_role = Role.organizer.rank()  // The lowest rank for an export that takes `Staff`.

  fn add_to_change(before: State, edit after: State, edit tx: saved_state.Tx) {
    notices.add_for_change(before, after, edit tx)
  }

  fn rules(before: State, after: State, edit tx: saved_state.Tx) {
    // A new table won't compile until it's listed here. Give it its rules below.
    State {
      teams: _,
      styles: _,
      players: _,
      emails: _,
      orders: _,
      last_place: _,
      jerseys: _,
      batches: _,
      book: _,
      down_payment: _,
    } = after

    access_rules(before, after, edit tx)
    address_rules(before, after, edit tx)
    name_rules(before, after, edit tx)
    line_rules(before, after, edit tx)
    jersey_rules(before, after, edit tx)
    batch_rules(before, after, edit tx)
    money_rules(before, after, edit tx)

    // The invariants guard these two, and here it's proved that no route runs into those guards.
    // `skips_proof` excuses rules.tests, which breaks them on purpose. package.stet stops any route
    // from setting it.
    //
    // These have to stay in this function. Without a `proved require` of its own, it couldn't leave
    // the ones in the groups above for each route to prove.
    if not tx.skips_proof {
      proved require if before.has_one_line() { after.has_one_line() }
      proved require if balances.nobody_is_below_zero(before) {
        balances.nobody_is_below_zero(after)
      }
    }
  }

  fn invariants(before: State, after: State, edit checks: saved_state.Checks) {
    State { teams, styles, players, orders, jerseys, batches, book, .. } = after

    refers_to_rows = orders.all_changes(before.orders, (player_id, _, new_order) => {
      order = new_order else return true
      players.has(player_id) and teams.has(order.team_id) and styles.has(order.style_id)
    })

    kept_references = checks.keeps_rule("an order's player, team and style exist", refers_to_rows)
    proved require kept_references

    in_a_batch =
      jerseys.all_new_values(before.jerseys, jersey => jersey.batch, id => batches.has(id))
    kept_in_a_batch = checks.keeps_rule("a jersey's batch exists", in_a_batch)
    proved require kept_in_a_batch

    leaves_no_orders = players.all_changes(
      before.players,
      (id, _, _) => players.has(id) or not after.has_ordered(id),
    )
      and teams.all_changes(before.teams, (id, _, _) => teams.has(id) or not after.has_members(id))
      and styles.all_changes(
        before.styles,
        (id, _, _) => styles.has(id) or not after.is_on_order(id),
      )
    kept_in_use =
      checks.keeps_rule("a player, a team or a style that's in use isn't removed", leaves_no_orders)
    proved require kept_in_use

    one_each = orders.all_changes(
      before.orders,
      (id, _, order) => order is none or not after.has_jersey(id),
    )
      and jerseys.all_new_values(
        before.jerseys,
        jersey => jersey.player_id,
        id => not orders.has(id),
      )
    kept_one_each = checks.keeps_rule("nobody has both an order and a jersey", one_each)
    proved require kept_one_each

    has_payers = book.all_new_values(before.book, entry => entry.player_id, id => players.has(id))
      and players.all_changes(
        before.players,
        (id, _, _) => players.has(id) or not after.has_entries(id),
      )
    kept_payers = checks.keeps_rule("an entry's player exists", has_payers)
    proved require kept_payers

    is_covered = book.all_changes(before.book, (_, old_entry, new_entry) => {
      [old_entry?.player_id, new_entry?.player_id].all(
        payer => balances.paid(after, payer else return true) >= 0
      )
    })

    checks.guard_rule("nobody's paid is below zero", is_covered)

    same_line = after.last_place == before.last_place and is_unchanged(before.orders, orders)
    checks.guard_rule("no two orders share a place in line", same_line or after.has_own_places())
  }
}

// ## Access

fn access_rules(before: State, after: State, edit tx: saved_state.Tx) {
  State { teams, styles, players, orders, jerseys, batches, book, down_payment, .. } = after

  same_setup = is_unchanged(before.teams, teams) and is_unchanged(before.styles, styles)
  kept_setup = tx.keeps_rule(
    "only an organizer can change the teams and styles",
    is_organizer(tx) or same_setup,
  )
  proved require kept_setup

  kept_down_payment = tx.keeps_rule(
    "only an organizer can set the down payment",
    is_organizer(tx) or down_payment == before.down_payment,
  )
  proved require kept_down_payment

  same_old_numbers = players.all_changes(before.players, (_, old_player, new_player) => {
    old_player?.old_number == new_player?.old_number
  })

  kept_old_numbers = tx.keeps_rule(
    "only an organizer can record last season's numbers",
    is_organizer(tx) or same_old_numbers,
  )
  proved require kept_old_numbers

  only_own_order = orders.all_changes(before.orders, (player_id, _, _) => {
    before.players.get(player_id)?.account_id == tx.user_id
  })

  kept_own_order = tx.keeps_rule(
    "only its player or an organizer can touch an order",
    is_organizer(tx) or only_own_order,
  )
  proved require kept_own_order

  no_printing = is_unchanged(before.jerseys, jerseys) and is_unchanged(before.batches, batches)
  kept_printing =
    tx.keeps_rule("only an organizer can send a batch", is_organizer(tx) or no_printing)
  proved require kept_printing

  same_book = is_unchanged(before.book, book)
  kept_book = tx.keeps_rule("only an organizer can change the book", is_organizer(tx) or same_book)
  proved require kept_book
}

// An address decides which player an account becomes.
fn address_rules(before: State, after: State, edit tx: saved_state.Tx) {
  State { players, emails, .. } = after

  is_joining = players.all_changes(before.players, (id, _, player) => {
    player?.account_id == tx.user_id and has_own_address(after, tx, id)
  }) and emails.all_changes(before.emails, (id, _, _) => not before.players.has(id))

  tx.guard_rule(
    "someone who joins only becomes the player who has their address",
    is_organizer(tx) or is_joining,
  )

  one_player_each = is_unchanged(before.emails, emails)
    or emails.all_by(it => it.address).map(row => row.walk_key()).all(key => {
      emails.count_by(it => it.address, key)
        <= max(1, before.emails.count_by(it => it.address, key))
    })

  tx.guard_rule("an address that one player has isn't given to another", one_player_each)
}

fn is_organizer(tx: saved_state.Tx) -> Bool { tx.role >= Role.organizer.rank() }

fn has_own_address(db: State, tx: saved_state.Tx, player_id: Str) -> Bool {
  tx.members.get(tx.user_id) is some(member) and db.player_with_email(member.name) == player_id
}

// ## Names

fn name_rules(before: State, after: State, edit tx: saved_state.Tx) {
  State { teams, styles, players, orders, .. } = after

  names_fit = orders.all_new_values(
    before.orders,
    order => order.printed_name,
    name => names.fits_on_jersey(name),
  )
  kept_names_fit = tx.keeps_rule("an order's name fits on a jersey", names_fit)
  proved require kept_names_fit

  // The types can't say this, since names that are already saved may show nothing.
  names_show = players.all_new_values(
    before.players,
    player => player.name,
    name => names.shows_something(name),
  )
    and teams.all_new_values(before.teams, team => team.name, name => names.shows_something(name))
    and styles.all_new_values(
      before.styles,
      saved => saved.style.name,
      name => names.shows_something(name),
    )
  kept_names_show = tx.keeps_rule("a new name shows something", names_show)
  proved require kept_names_show

  // The printer's message gives each of these names within one line.
  names_are_plain = teams.all_new_values(
    before.teams,
    team => team.name,
    name => names.is_plain_line(name),
  )
    and styles.all_new_values(
      before.styles,
      saved => saved.style.name,
      name => names.is_plain_line(name),
    )
  kept_names_plain =
    tx.keeps_rule("a team's or a style's new name has no control character", names_are_plain)
  proved require kept_names_plain
}

// ## The line

fn line_rules(before: State, after: State, edit tx: saved_state.Tx) {
  State { orders, last_place, .. } = after

  // An order either stays where it is in its team's line, or goes behind all the others.
  in_turn = last_place >= before.last_place
    and orders.all_changes(before.orders, (_, old_order, new_order) => {
      order = new_order else return true
      (old_order?.team_id == order.team_id and old_order?.place == order.place)
        or before.last_place < order.place <= last_place
    })

  kept_in_turn = tx.keeps_rule("nobody can move up the line", in_turn)
  proved require kept_in_turn
}

fn State.has_own_places(self) -> Bool {
  claim result == @has_one_line()

  var owners = Map<Int, Text>()
  rows = @orders.all().to_list()
  for done, (player_id, order) in rows {
    invariant every row in rows[..done] {
      row.1.place <= @last_place and owners.get(row.1.place) == row.0
    }

    invariant every place, id in owners { @orders.row(id)?.place == place }

    prove @orders.row(player_id) == order
    if order.place > @last_place { return false }
    if owners.get(order.place) is some(other) and other != player_id { return false }

    owners[order.place] = player_id
  }

  true
}

// ## Printing

// What goes on each jersey.
fn jersey_rules(before: State, after: State, edit tx: saved_state.Tx) {
  State { jerseys, .. } = after

  stays_printed = jerseys.all_old_rows(before.jerseys, _ => false)
  kept_jerseys = tx.keeps_rule("a jersey that's been sent to print never changes", stays_printed)
  proved require kept_jerseys

  is_settled = jerseys.all_changes(before.jerseys, ((team_id, number), _, jersey) => {
    lineup.of_team(before, team_id)
      .any(entry => entry.player_id == jersey?.player_id and entry.number == number)
  })

  kept_numbers =
    tx.keeps_rule("a jersey is printed with the number that its order was given", is_settled)
  proved require kept_numbers

  as_ordered = jerseys.all_changes(before.jerseys, ((team_id, _), _, new_jersey) => {
    new_jersey is some(jersey) and is_as_ordered(before, team_id, jersey)
  })

  kept_as_ordered = tx.keeps_rule("a jersey is printed just as it was ordered", as_ordered)
  proved require kept_as_ordered

  is_paid_for = jerseys.all_changes(before.jerseys, (_, _, new_jersey) => {
    new_jersey is some(jersey) and has_down_payment(before, jersey.player_id, jersey.style.price)
  })

  kept_paid_for = tx.keeps_rule("no jersey is sent without its down payment", is_paid_for)
  proved require kept_paid_for
}

// This doesn't share the code that fills in a jersey, or a slip there would change the rule too.
fn is_as_ordered(db: State, team_id: Str, jersey: Jersey) -> Bool {
  // A new field won't compile until it's listed here.
  Jersey { player_id, batch: _, team_name, colors, style, size, lettering } = jersey
  order = db.orders.get(player_id) else return false
  order.team_id == team_id
    and db.teams.get(team_id) == Team { name: team_name, colors }
    and db.styles.get(order.style_id)?.style == style
    and order.size == size
    and names.lettering(order.printed_name) == lettering
}

// This doesn't share the code that rounds a down payment, for the same reason.
fn has_down_payment(db: State, player_id: Str, price: Int) -> Bool {
  balances.paid(db, player_id) * 100 >= price * db.down_payment
}

// Which orders a batch prints, and what it records.
fn batch_rules(before: State, after: State, edit tx: saved_state.Tx) {
  State { orders, jerseys, batches, .. } = after

  whole_teams = jerseys.all_changes(before.jerseys, ((team_id, _), _, _) => {
    prints_whole_team(before, after, team_id)
  })

  kept_whole_teams = tx.keeps_rule("a team's ready orders are all printed together", whole_teams)
  proved require kept_whole_teams

  spares_the_rest = is_unchanged(before.jerseys, jerseys)
    or orders.all_changes(before.orders, (player_id, _, order) => {
      order is none and after.has_jersey(player_id)
    })

  kept_the_rest =
    tx.keeps_rule("a batch leaves alone the orders that it doesn't print", spares_the_rest)
  proved require kept_the_rest

  same_numbers = jerseys.all_changes(before.jerseys, ((team_id, _), _, _) => {
    keeps_numbers(before, after, team_id)
  })

  tx.guard_rule("a batch changes nobody's number", same_numbers)

  in_new_batch =
    jerseys.all_new_values(before.jerseys, jersey => jersey.batch, id => not before.batches.has(id))
  kept_in_new_batch = tx.keeps_rule("no jersey is added to a batch that's been sent", in_new_batch)
  proved require kept_in_new_batch

  keeps_record = batches.all_changes(before.batches, (_, old_batch, new_batch) => {
    sent = old_batch else return true
    new_batch is some(batch) and batch == Batch { ..sent, pickup_note: batch.pickup_note }
  })

  kept_record = tx.keeps_rule("only its pickup note changes once a batch is sent", keeps_record)
  proved require kept_record

  is_signed = batches.all_changes(before.batches, (_, old_batch, new_batch) => {
    if old_batch is not none { return true }
    new_batch?.sent_at == tx.now and new_batch?.sent_by == account.name_of(before, tx.user_id)
  })

  kept_signed = tx.keeps_rule("a batch records who sent it, and when", is_signed)
  proved require kept_signed

  is_next = batches.all_changes(before.batches, (number, old_batch, _) => {
    old_batch is not none or (number == before.batches.size() + 1 and after.has_jersey_in(number))
  })

  kept_next = tx.keeps_rule("a new batch has the next number, and isn't empty", is_next)
  proved require kept_next
}

// Each order that had a number and its down payment is now a jersey.
pub spec fn has_printed_whole_team(before: State, after: State, team_id: Str) -> Bool {
  every entry in lineup.of_team(before, team_id) {
    if entry.number is some(number) and not balances.lacks_down_payment(before, entry.player_id) {
      after.jerseys.row((team_id, number))?.player_id == entry.player_id
    }
  }
}

fn prints_whole_team(before: State, after: State, team_id: Str) -> Bool {
  claim result == has_printed_whole_team(before, after, team_id)

  lineup.of_team(before, team_id).all(entry => {
    number = entry.number else return true
    after.jerseys.get((team_id, number))?.player_id == entry.player_id
      or balances.still_needed(before, entry.player_id) > 0
  })
}

// Everyone on the team who is still without a jersey has the number that they had, or is still
// held.
fn keeps_numbers(before: State, after: State, team_id: Str) -> Bool {
  left = lineup.of_team(after, team_id).filter(entry => not after.has_jersey(entry.player_id))
  if left.is_empty() { return true }
  line = lineup.of_team(before, team_id)
  left.all(entry => {
    line.any(earlier => earlier.player_id == entry.player_id and earlier.number == entry.number)
  })
}

fn State.has_jersey_in(self, batch: Int) -> Bool {
  claim result == any key: (Text, Number) { @jerseys.row(key)?.batch == batch }

  @jerseys.count_by(it => it.batch, batch) > 0
}

// ## Money

fn money_rules(before: State, after: State, edit tx: saved_state.Tx) {
  State { book, .. } = after

  // So the league's paid only changes by a new entry or a void.
  is_unedited = book.all_changes(before.book, (_, old_entry, new_entry) => {
    was = old_entry else return true
    new_entry is some(entry)
      and entry == BookEntry { ..was, player_id: entry.player_id, voided: entry.voided }
      and (was.voided is none or entry.voided == was.voided)
  })

  kept_unedited = tx.keeps_rule("an entry is never edited, deleted or unvoided", is_unedited)
  proved require kept_unedited

  stays_with_player = book.all_changes(before.book, (_, old_entry, new_entry) => {
    (some(was), some(entry)) = (old_entry, new_entry) else return true
    entry.player_id == was.player_id or is_linked(before, after, was.player_id, entry.player_id)
  })

  kept_with_player = tx.keeps_rule("only a link moves an entry", stays_with_player)
  proved require kept_with_player

  signature = Signature { account_id: tx.user_id, at: tx.now }
  is_accounted = book.all_changes(before.book, (_, old_entry, new_entry) => {
    entry = new_entry else return true
    (old_entry is not none or entry.recorded == signature)
      and (entry.voided == old_entry?.voided or entry.voided == signature)
  })

  kept_accounted = tx.keeps_rule("an entry says who recorded or voided it, and when", is_accounted)
  proved require kept_accounted
}

// One of the two had no account, and only `kept` is left, with the other's account.
fn is_linked(before: State, after: State, dropped: Str, kept: Str) -> Bool {
  (some(one), some(other)) =
    (before.players.get(dropped), before.players.get(kept)) else return false
  account_id = after.players.get(kept)?.account_id else return false
  not after.players.has(dropped)
    and ((one.account_id is none and other.account_id == account_id)
      or (other.account_id is none and one.account_id == account_id))
}
