// Who may see and do what. An export that's only for organizers says so by taking a `Staff`. The
// rest get their rows from these functions, and don't test the user themselves.
import calls
import email { Email }
import server/backend { Staff }
import server/private_rows
import ../share/kit { Style }
import ./state { Player, State, Team }

// Everyone who is signed in may see the teams.
pub fn team(db: State, id: Str) -> Team {
  db.teams.get(id) else fail calls.not_found("That team isn't in the league any more.")
}

pub fn style(db: State, id: Str) -> Style {
  db.styles.get(id)?.style else fail calls.not_found("That style isn't offered any more.")
}

pub fn any_player(db: State, _: Staff, id: Str) -> Player {
  db.players.get(id) else fail calls.not_found("That player isn't listed any more.")
}

pub fn email_for_organizer(db: State, _: Staff, player_id: Str) -> Email? {
  stored = try db.emails.get(player_id)
  Email.read(try stored.read(private_rows.read_as(player_id)))
}
