// Who may see and do what. An export that's only for organizers says so by taking a `Staff`. The
// rest get their rows from these functions, and don't test the user themselves.
import calls
import ../share/kit { Style }
import ./state { State, Team }

// Everyone who is signed in may see the teams.
pub fn team(db: State, id: Str) -> Team {
  db.teams.get(id) else fail calls.not_found("That team isn't in the league any more.")
}

pub fn style(db: State, id: Str) -> Style {
  db.styles.get(id)?.style else fail calls.not_found("That style isn't offered any more.")
}
