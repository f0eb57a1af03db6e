// The organizer's list of players, with the number that each wore last season.
import calls { Edit, Seen }
import email { Email }
import server/backend { Staff, Tx }
import server/private_rows { Private }
import ../share/names { PlayerName }
import ../share/numbers { Number }
import ./access
import ./balances { league_paid, paid_in_book }
import ./standings { Standing }
import ./state { BookEntry, Player, State }

pub data PlayerDetails { name: PlayerName, old_number: Number? = none, email: Email? = none }

// `address` is the one to show. An account may have one that an organizer couldn't enter, such as
// peña@example.com, and `details.email` is then none.
pub data ListedPlayer { key id: Text, details: PlayerDetails, address: Text?, has_account: Bool }

fn PlayerDetails.address(self) -> Text? { @email.map(email => Text("{email}")) }

pub data PlayerEntry { player: ListedPlayer, standing: Standing }

export query list(staff: Staff, db: State) -> List<PlayerEntry> {
  by_player = standings.all(db)
  db.players.all().keys().map(id => PlayerEntry {
    player: listed(db, staff, id),
    standing: by_player.get(id) else Standing {},
  })
}

fn listed(db: State, staff: Staff, id: Str) -> ListedPlayer {
  player = access.any_player(db, staff, id)
  address = access.email_for_organizer(db, staff, id)
  details = PlayerDetails {
    name: player.name,
    old_number: player.old_number,
    email: if address is some(text) { Email.read(text) } else { none },
  }

  ListedPlayer { id, details, address, has_account: player.account_id is not none }
}

export mutation add(_: Staff, edit db: State, edit tx: Tx, details: PlayerDetails) -> Text {
  names.check_shows(details.name)
  id = tx.new_id()
  db.players.insert(id, Player { name: details.name, old_number: details.old_number })
  set_address(edit db, id, details.address())
  id
}

export mutation update(
  staff: Staff,
  edit db: State,
  id: Text,
  change: Edit<PlayerDetails>,
) -> PlayerDetails {
  saved = listed(db, staff, id)
  details = change.over(saved.details)
  names.check_shows(details.name)
  if details.email != saved.details.email {
    if saved.has_account {
      fail calls.invalid("They sign in with their address, so it can't be changed.", field: "email")
    }

    set_address(edit db, id, details.address())
  }

  _ = db.players.update(id, player => {
    player.name = details.name
    player.old_number = details.old_number
  })

  details
}

export mutation remove(staff: Staff, edit db: State, seen: Seen<ListedPlayer>) {
  saved = listed(db, staff, seen.value.id)
  seen.check_unchanged(saved)
  if saved.has_account {
    fail calls.invalid("{saved.details.name} has an account, which you can disable under People.")
  }

  if db.has_ordered(saved.id) {
    fail calls.invalid("{saved.details.name} has ordered a jersey, and so can't be removed.")
  }

  if db.has_entries(saved.id) {
    fail calls.invalid("{saved.details.name} has entries under Payments, and so can't be removed.")
  }

  db.players.remove(saved.id)
  db.emails.remove(saved.id)
}

// One person's two entries. `unlinked` is the one that has no account.
pub data Linking { unlinked: ListedPlayer, joined: ListedPlayer }

// Makes one player of someone who was listed with no account, and has since joined by themselves.
// The entry that has ordered is the one that stays, so its place in line and its jersey do too.
export mutation link(staff: Staff, edit db: State, seen: Seen<Linking>) {
  // Whichever of the two is left has all that both had paid.
  claim if succeeds {
    every id in [seen.value.unlinked.id, seen.value.joined.id] {
      if db.players.row(id) is not none {
        paid_in_book(db, id)
          == paid_in_book(old db, seen.value.unlinked.id)
            + paid_in_book(old db, seen.value.joined.id)
      }
    }
  }

  claim league_paid(db) == league_paid(old db)

  joined_id = seen.value.joined.id
  unlinked = listed(db, staff, seen.value.unlinked.id)
  seen.check_unchanged(Linking { unlinked, joined: listed(db, staff, joined_id) })
  joined = access.any_player(db, staff, joined_id)
  if unlinked.has_account or joined.account_id is none {
    fail calls.invalid(
      "Only a player with no account can be linked, and only to one who has joined."
    )
  }

  if db.has_ordered(unlinked.id) and db.has_ordered(joined_id) {
    fail calls.invalid("Both of them have ordered. Cancel one of the orders first.")
  }

  if not names.shows_something(unlinked.details.name) {
    fail calls.invalid("The listed name is the one that's kept, and it's blank. Correct it first.")
  }

  address = access.email_for_organizer(db, staff, joined_id)
  old_number = if unlinked.details.old_number is none {
    joined.old_number
  } else {
    unlinked.details.old_number
  }

  (kept, dropped) = if db.has_ordered(unlinked.id) {
    (unlinked.id, joined_id)
  } else {
    (joined_id, unlinked.id)
  }

  move_entries(edit db, dropped, kept)
  db.players.remove(dropped)
  db.emails.remove(dropped)
  db.players.put(kept, Player {
    name: unlinked.details.name,
    old_number,
    account_id: joined.account_id,
  })

  // The address only moves, so it doesn't matter if an older release gave it to a third player too.
  db.emails.remove(kept)
  if address is some(moved) { db.emails.insert(kept, Private(kept, moved)) }
}

fn move_entries(edit db: State, from: Str, to: Str) {
  proved require from != to
  claim identical(db, State { ..old db, book: db.book })
  claim every id: Text {
    identical(db.book.row(id), (old db).book.row(id).map(entry => moved(entry, from, to)))
  }

  claim league_paid(db) == league_paid(old db)
  claim every id: Text {
    paid_in_book(db, id)
      == if id == to {
        paid_in_book(old db, from) + paid_in_book(old db, to)
      } else if id == from {
        0
      } else {
        paid_in_book(old db, id)
      }
  }

  ids = db.book.all_with_key(it => it.player, from).keys()
  for done, id in ids {
    invariant identical(db, State { ..old db, book: db.book })
    invariant every key: Text {
      identical(
        db.book.row(key),
        if ids[..done].has(key) {
          (old db).book.row(key).map(entry => moved(entry, from, to))
        } else {
          (old db).book.row(key)
        },
      )
    }

    invariant league_paid(db) == league_paid(old db)
    invariant paid_in_book(db, from) + paid_in_book(db, to)
      == paid_in_book(old db, from) + paid_in_book(old db, to)
    invariant every other: Text {
      other == from or other == to or paid_in_book(db, other) == paid_in_book(old db, other)
    }

    _ = db.book.update(id, entry => { entry.player_id = to })
  }

  prove every row in db.book.entries() { row.1.player_id != from }
}

spec fn moved(entry: BookEntry, from: Str, to: Str) -> BookEntry {
  if entry.player_id == from { BookEntry { ..entry, player_id: to } } else { entry }
}

fn set_address(edit db: State, id: Str, new_address: Text?) {
  db.emails.remove(id)
  address = new_address else return
  if db.player_with_email(address) is some(other_id) and db.players.get(other_id) is some(other) {
    fail calls.invalid("{other.name} is already listed with that address.", field: "email")
  }

  db.emails.insert(id, Private(id, address))
}
