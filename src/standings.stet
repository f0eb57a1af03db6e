// Where each player in the league stands.
import ../share/numbers { Number }
import ../share/status { Status }
import ./lineup
import ./state { State }

// `team` is "" for a player who hasn't ordered.
pub data Standing {
  status: Status = :not_ordered,
  team: Text = "",
  number: Number? = none,
  pickup_note: Text = "",
}

// By player id. It leaves out those who haven't ordered.
pub fn all(db: State) -> Map<Text, Standing> {
  var by_player = Map<Text, Standing>()
  for team_id, team in db.teams.all().to_map() {
    for entry in lineup.of_team(db, team_id) {
      by_player[entry.player_id] = Standing {
        status: entry.status(),
        team: team.name,
        number: entry.number,
      }
    }

    for row in db.jerseys.all().under(team_id) {
      by_player[row.value().player_id] = Standing {
        status: :printed,
        team: team.name,
        number: row.key().1,
        pickup_note: db.batch_of(row.value()).pickup_note,
      }
    }
  }

  by_player
}
