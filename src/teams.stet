// The league's teams, which an organizer lists.
import calls { Edit, Seen }
import unicode
import server/backend { Staff, Tx, User }
import ../share/kit { Colors }
import ../share/names { TeamOrStyleName }
import ./access
import ./state { State, Team }

pub data TeamDetails { name: TeamOrStyleName, colors: Colors }
pub data ListedTeam { key id: Text, details: TeamDetails }

pub fn ListedTeam.new(id: Str, team: Team) -> ListedTeam {
  ListedTeam { id, details: TeamDetails { name: team.name, colors: team.colors } }
}

export query list(_user: User, db: State) -> List<ListedTeam> { by_name(db) }

pub fn by_name(db: State) -> List<ListedTeam> {
  claim every team in result { is_as_saved(db, team) }
  claim every id: Text {
    if db.teams.row(id) is not none {
      any team in result { team.id == id }
    }
  }

  teams = db.teams.all().map(row => ListedTeam(row.key(), row.value()))
  teams.sorted_by(team => unicode.name_key(team.details.name))
}

pub spec fn is_as_saved(db: State, listed: ListedTeam) -> Bool {
  db.teams.row(listed.id) is some(team)
    and team.name == listed.details.name
    and team.colors == listed.details.colors
}

export mutation add(_: Staff, edit db: State, edit tx: Tx, details: TeamDetails) -> Text {
  id = tx.new_id()
  save(edit db, id, details)
  id
}

export mutation update(
  _: Staff,
  edit db: State,
  id: Text,
  change: Edit<TeamDetails>,
) -> TeamDetails {
  details = change.over(ListedTeam(id, access.team(db, id)).details)
  save(edit db, id, details)
  details
}

export mutation remove(_: Staff, edit db: State, seen: Seen<ListedTeam>) {
  id = seen.value.id
  seen.check_unchanged(ListedTeam(id, access.team(db, id)))
  if db.has_members(id) {
    fail calls.invalid("Players have ordered for this team, so it can't be removed.")
  }

  db.teams.remove(id)
}

// Two teams with one name could hand out the same number, and nobody could tell them apart.
fn save(edit db: State, id: Str, details: TeamDetails) {
  others = by_name(db).filter(team => team.id != id).map(team => Text(team.details.name))
  names.check_team_or_style(details.name, db.teams.get(id)?.name, others, "team")
  db.teams.put(id, Team { name: details.name, colors: details.colors })
}
