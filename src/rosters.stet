// Who has which number on a team. Everyone in the league may see this, so it leaves out sizes and
// wishes.
import server/backend { User }
import ../share/kit { Colors, Style, lettering }
import ../share/numbers { Number, highest_number }
import ../share/outlook { Hold, Holder, Outlook }
import ../share/status { Status }
import ./access
import ./lineup { Entry }
import ./numbering
import ./state { State }
import ./teams { ListedTeam }

// `number` is none for a player who is held.
pub data Member {
  name: Text,
  lettering: Text,
  number: Number?,
  status: Status,
  colors: Colors,
  style: Style,
}

// The lowest number comes first, and those who are held come last.
pub data Roster { team: ListedTeam, members: List<Member> }

export query list(_user: User, db: State) -> List<Roster> {
  teams.by_name(db).map(team => roster(db, team))
}

export query of_team(_user: User, db: State, team_id: Text) -> Roster {
  roster(db, ListedTeam(team_id, access.team(db, team_id)))
}

fn roster(db: State, team: ListedTeam) -> Roster {
  printed = db.jerseys.all().under(team.id).map(row => {
    jersey = row.value()
    Member {
      name: db.name_of_player(jersey.player_id),
      lettering: jersey.lettering,
      number: row.key().1,
      status: :printed,
      colors: jersey.colors,
      style: jersey.style,
    }
  })

  waiting = lineup.of_team(db, team.id).map(entry => Member {
    name: entry.name,
    lettering: lettering(entry.order.printed_name),
    number: entry.number,
    status: entry.status(),
    colors: team.details.colors,
    style: access.style(db, entry.order.style_id),
  })

  Roster {
    team,
    members: (printed + waiting).sorted_by(member => member.number else (highest_number + 1)),
  }
}

// What's open to a player on a team, whether or not they've ordered for it yet.
export query outlook_for(user: User, db: State, player_id: Text, team_id: Text) -> Outlook {
  player = access.player(db, user, player_id)
  outlook_of(db, team_id, player_id, player.old_number)
}

pub fn outlook_of(db: State, team_id: Str, player_id: Str, old_number: Number?) -> Outlook {
  line = lineup.of_team(db, team_id)
  position = line.find_where(entry => entry.player_id == player_id) else line.size
  printed = printed_holders(db, team_id)
  var holders = copy printed

  // The player's present wishes are about to be replaced, so they mustn't keep anyone off a number.
  for i, entry in without(db, team_id, line, player_id) {
    if entry.keeps_old_number() or i < position { add_holder(edit holders, entry, :ahead) }
  }

  for entry in line[min(position + 1, line.size)..] { add_holder(edit holders, entry, :behind) }

  is_lost = printed.any(holder => holder.number == old_number)
    or line[..position].any(entry => entry.keeps_old_number() and entry.number == old_number)
  Outlook { holders, own_number: if is_lost { none } else { old_number } }
}

// The line as it would be settled if this player hadn't ordered.
fn without(db: State, team_id: Str, line: [Entry], player_id: Str) -> List<Entry> {
  var others = line.filter(entry => entry.player_id != player_id)
  given = numbering.settle(lineup.printed_numbers(db, team_id), others.map(entry => entry.request))
  for i, number in given { others[i].number = number }
  others
}

fn printed_holders(db: State, team_id: Str) -> List<Holder> {
  db.jerseys.all().under(team_id).map(row => Holder {
    number: row.key().1,
    name: db.name_of_player(row.value().player_id),
    hold: :printed,
  })
}

fn add_holder(edit holders: List<Holder>, entry: Entry, hold: Hold) {
  number = entry.number else return
  if holders.any(holder => holder.number == number) { return }
  holders.push(Holder {
    number,
    name: entry.name,
    hold: if entry.keeps_old_number() { :returning } else { hold },
  })
}
