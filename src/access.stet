// Who may see and do what. An export that's only for organizers says so by taking a `Staff`. The
// rest get their rows from these functions, and don't test the user themselves.
import calls
import server/backend { Staff, User }
import server/private_rows
import ../share/kit { Style }
import ./roles { Role }
import ./state { Batch, BookEntry, Order, Player, State, Team }

// Everyone who is signed in may see the teams.
pub fn team(db: State, id: Str) -> Team {
  db.teams.get(id) else fail calls.not_found("That team isn't in the league any more.")
}

pub fn style(db: State, id: Str) -> Style {
  db.styles.get(id)?.style else fail calls.not_found("That style isn't offered any more.")
}

pub fn own_player_id(db: State, user: User) -> Text {
  db.player_with_account(user.id) else panic("every account is enrolled")
}

// Returns a player whose order `user` may see and change. Anyone else can't tell that they exist.
pub fn player(db: State, user: User, id: Str) -> Player {
  claim succeeds
    == (db.players.row(id) is some(wanted)
      and (wanted.account_id == user.id or user.role >= Role.organizer.rank()))

  if db.players.get(id) is some(found) and (found.account_id == user.id or is_organizer(user)) {
    return found
  }

  fail calls.not_found("There's no such player.")
}

pub fn check_may_order(db: State, user: User, player_id: Str) {
  _ = player(db, user, player_id)
  if db.has_jersey(player_id) {
    fail calls.invalid("This jersey has been sent to print, so its order can't be changed.")
  }
}

pub fn waiting_order(db: State, user: User, player_id: Str) -> Order {
  check_may_order(db, user, player_id)
  db.orders.get(player_id) else fail calls.invalid("That order has been canceled.")
}

pub fn is_organizer(user: User) -> Bool { user.role >= Role.organizer.rank() }

pub fn any_player(db: State, _: Staff, id: Str) -> Player {
  db.players.get(id) else fail calls.not_found("That player isn't listed any more.")
}

pub fn batch(db: State, _: Staff, number: Int) -> Batch {
  db.batches.get(number) else fail calls.not_found("There's no such batch.")
}

pub fn entry(db: State, _: Staff, player_id: Str, id: Str) -> BookEntry {
  if db.book.get(id) is some(found) and found.player_id == player_id { return found }
  fail calls.not_found("There's no such entry.")
}

pub fn email_for_organizer(db: State, _: Staff, player_id: Str) -> Text? {
  stored = try db.emails.get(player_id)
  copy stored.read(private_rows.read_as(player_id))
}
