// The league's book, in which organizers record the money that they take and give back.
import calls { Seen }
import server/backend { Staff, Tx }
import ../share/money { Amount, Balance, Kind, Method, Note, pesos }
import ./access
import ./account
import ./balances { league_paid, paid_in_book }
import ./lineup
import ./state { BookEntry, Signature, State }

pub data EntryDetails { kind: Kind, amount: Amount, method: Method, note: Note = "" }

// `by` is the organizer's name.
pub data Signed { by: Text, at: Moment }

pub data ListedEntry { key id: Text, details: EntryDetails, recorded: Signed, voided: Signed? }

// Stands for a player's entries. `changes` counts each entry and each void, so it never goes back.
pub data Revision { key player_id: Text, changes: Int }

// `still_needed` is what their order's down payment lacks. The oldest entry comes first.
pub data Statement { balance: Balance, still_needed: Int, entries: List<ListedEntry> }

pub data PlayerBook { name: Text, revision: Revision, statement: Statement }

export query of_player(staff: Staff, db: State, player_id: Text) -> PlayerBook {
  PlayerBook {
    name: access.any_player(db, staff, player_id).name,
    revision: revision(db, player_id),
    statement: statement(db, player_id),
  }
}

// `team` is "" for a player with no order. `value` is what the entry adds to their paid.
pub data BookLine { player: Text, team: Text, entry: ListedEntry, value: Int }

// The oldest comes first.
export query lines(_: Staff, db: State) -> List<BookLine> {
  db.book.all().to_list().map(((id, entry)) => BookLine {
    player: db.name_of_player(entry.player_id),
    team: balances.team_id(db, entry.player_id).map(team_id => access.team(db, team_id).name)
      else "",
    entry: listed(db, id, entry),
    value: entry.value(),
  })
}

export mutation record(
  staff: Staff,
  edit db: State,
  edit tx: Tx,
  seen: Seen<Revision>,
  details: EntryDetails,
) {
  spec change = if details.kind is :payment { details.amount } else { -details.amount }
  claim succeeds
    == (is_current(old db, seen.value) and paid_in_book(old db, seen.value.player_id) + change >= 0)
  claim if succeeds { has_changed_paid(old db, db, seen.value.player_id, change) }
  claim if succeeds {
    any id: Text {
      (old db).book.row(id) is none
        and db.book.differs_only_at((old db).book, id)
        and db.book.row(id) is some(saved)
        and says(saved, details)
    }
  }

  claim changes_only_the_book(old db, db)

  player_id = seen.value.player_id
  check_seen(db, staff, seen)
  entry = new_entry(tx, player_id, details)
  check_covered(db, player_id, entry.value())
  db.book.insert(tx.new_id(), entry)
}

// This goes by what was seen too, or two organizers could each void one of a pair of duplicates.
export mutation void(
  staff: Staff,
  edit db: State,
  edit tx: Tx,
  seen: Seen<Revision>,
  entry_id: Text,
) {
  claim succeeds
    == (is_current(old db, seen.value)
      and (old db).book.row(entry_id) is some(wanted)
      and wanted.player_id == seen.value.player_id
      and wanted.voided is none
      and paid_in_book(old db, wanted.player_id) - wanted.value() >= 0)
  claim if succeeds {
    (old db).book.row(entry_id) is some(was)
      and db.book.row(entry_id)?.voided is not none
      and db.book.differs_only_at((old db).book, entry_id)
      and has_changed_paid(old db, db, was.player_id, -was.value())
  }

  claim changes_only_the_book(old db, db)

  check_seen(db, staff, seen)
  entry = access.entry(db, staff, seen.value.player_id, entry_id)
  if entry.voided is not none { fail calls.invalid("That entry is already void.") }
  check_covered(db, entry.player_id, -entry.value())
  db.book.put(entry_id, BookEntry { ..entry, voided: signature(tx) })
}

pub data Due { key player_id: Text, amount: Int }

// `dues` has only the members who owe, in the order of their ids.
pub data TeamDues { key team_id: Text, dues: List<Due> }

// Records a payment for each member who owes, and returns their total.
export mutation settle_team(
  _: Staff,
  edit db: State,
  edit tx: Tx,
  seen: Seen<TeamDues>,
  method: Method,
  note: Note,
) -> Int {
  claim succeeds
    == (seen.value.dues == dues_of(old db, seen.value.team_id) and not seen.value.dues.is_empty())

  // Each player is paid for just as it was shown.
  claim if succeeds {
    every id: Text {
      paid_in_book(db, id) == paid_in_book(old db, id) + due_from(seen.value.dues, id)
    }
  }

  claim if succeeds { league_paid(db) == league_paid(old db) + result }
  claim changes_only_the_book(old db, db)

  team_id = seen.value.team_id
  dues = dues_of(db, team_id)
  seen.check_unchanged(
    TeamDues { team_id, dues },
    message: "The team's dues have changed since you looked. Check them, and try again.",
  )

  if dues.is_empty() { fail calls.invalid("Nobody on that team owes anything.") }

  for done, due in dues {
    invariant identical(db, State { ..old db, book: db.book })
    invariant league_paid(db) == league_paid(old db) + dues[..done].sum(it => it.amount)
    invariant every id: Text {
      paid_in_book(db, id) == paid_in_book(old db, id) + due_from(dues[..done], id)
    }

    invariant every id: Text { paid_in_book(db, id) >= paid_in_book(old db, id) }

    amount = Amount.of(due.amount) else panic("nobody owes more than a style's price")
    entry = new_entry(tx, due.player_id, EntryDetails { kind: :payment, amount, method, note })
    db.book.insert(tx.new_id(), entry)
  }

  dues.sum(due => due.amount)
}

fn dues_of(db: State, team_id: Str) -> List<Due> {
  members = db.players.all().keys().filter(id => balances.team_id(db, id) == team_id)
  members
    .map(id => Due { player_id: id, amount: balances.of_player(db, id).due })
    .filter(due => due.amount > 0)
}

fn check_seen(db: State, staff: Staff, seen: Seen<Revision>) {
  name = access.any_player(db, staff, seen.value.player_id).name
  seen.check_unchanged(
    revision(db, seen.value.player_id),
    message: "{name}'s entries have changed since you looked. Check them, and try again.",
  )
}

fn check_covered(db: State, player_id: Str, change: Int) {
  paid = balances.paid(db, player_id)
  if paid + change < 0 {
    fail calls.invalid("They have paid {pesos(paid)}, and this would take that below zero.")
  }
}

fn new_entry(tx: Tx, player_id: Str, details: EntryDetails) -> BookEntry {
  EntryDetails { kind, amount, method, note } = details
  BookEntry { player_id, kind, amount, method, note, recorded: signature(tx) }
}

fn signature(tx: Tx) -> Signature { Signature { account_id: tx.user_id, at: tx.now } }

fn revision(db: State, player_id: Str) -> Revision {
  rows = balances.entries(db, player_id)
  Revision { player_id, changes: rows.size + rows.count(row => row.1.voided is not none) }
}

pub fn statement(db: State, player_id: Str) -> Statement {
  Statement {
    balance: balances.of_player(db, player_id),
    still_needed: balances.still_needed(db, player_id),
    entries: balances.entries(db, player_id).map(((id, entry)) => listed(db, id, entry)),
  }
}

fn listed(db: State, id: Str, entry: BookEntry) -> ListedEntry {
  BookEntry { kind, amount, method, note, recorded, voided, .. } = entry
  ListedEntry {
    id,
    details: EntryDetails { kind, amount, method, note },
    recorded: signed(db, recorded),
    voided: voided.map(it => signed(db, it)),
  }
}

fn signed(db: State, by: Signature) -> Signed {
  Signed { by: account.name_of(db, by.account_id), at: by.at }
}

// ## What the claims mean

// The player is listed, and has had no entry or void since this.
spec fn is_current(db: State, seen: Revision) -> Bool {
  own = balances.rows_of(db, seen.player_id)
  db.players.row(seen.player_id) is not none
    and seen.changes == own.size + own.count(row => row.1.voided is not none)
}

// This player's paid and the league's have moved by `change`, and nobody else's has.
spec fn has_changed_paid(before: State, after: State, player_id: Str, change: Int) -> Bool {
  league_paid(after) == league_paid(before) + change and every id: Text {
    paid_in_book(after, id) == paid_in_book(before, id) + if id == player_id { change } else { 0 }
  }
}

spec fn says(entry: BookEntry, details: EntryDetails) -> Bool {
  (entry.kind, entry.amount, entry.method, entry.note)
    == (details.kind, details.amount, details.method, details.note)
}

// So every team's line, and each number in it, is as it was.
spec fn changes_only_the_book(before: State, after: State) -> Bool {
  identical(after, State { ..before, book: after.book }) and every team_id: Text {
    identical(lineup.of_team(after, team_id), lineup.of_team(before, team_id))
  }
}

spec fn due_from(dues: [Due], player_id: Str) -> Int {
  dues.sum(due => if due.player_id == player_id { due.amount } else { 0 })
}
