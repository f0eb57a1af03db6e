// Who has which number on a team. Everyone in the league may see this, so it leaves out sizes and
// wishes.
import server/backend { User }
import ../share/kit { Colors, Style }
import ../share/names { lettering }
import ../share/numbers { Number, highest_number }
import ../share/outlook { Hold, Holder, Outlook }
import ../share/status { Status }
import ./access
import ./lineup
import ./state { State }
import ./teams { ListedTeam }

// `number` is none for a player who is held.
pub data Member {
  name: Text,
  lettering: Text,
  number: Number?,
  status: Status,
  colors: Colors,
  style: Style,
}

// The lowest number comes first, and those who are held come last.
pub data Roster { team: ListedTeam, members: List<Member> }

export query list(_user: User, db: State) -> List<Roster> {
  teams.by_name(db).map(team => roster(db, team))
}

export query of_team(_user: User, db: State, team_id: Text) -> Roster {
  roster(db, ListedTeam(team_id, access.team(db, team_id)))
}

fn roster(db: State, team: ListedTeam) -> Roster {
  printed = db.jerseys.all().under(team.id).map(row => {
    jersey = row.value()
    Member {
      name: db.name_of_player(jersey.player_id),
      lettering: jersey.lettering,
      number: row.key().1,
      status: :printed,
      colors: jersey.colors,
      style: jersey.style,
    }
  })

  waiting = lineup.of_team(db, team.id).map(entry => Member {
    name: entry.name,
    lettering: lettering(entry.order.printed_name),
    number: entry.number,
    status: entry.status(),
    colors: team.details.colors,
    style: access.style(db, entry.order.style_id),
  })

  Roster {
    team,
    members: (printed + waiting).sorted_by(member => member.number else (highest_number + 1)),
  }
}

// What's open to a player on a team, whether or not they've ordered for it yet.
export query outlook_for(user: User, db: State, player_id: Text, team_id: Text) -> Outlook {
  player = access.player(db, user, player_id)
  outlook_of(db, team_id, player_id, player.old_number)
}

// This goes only by the numbers that teammates have now. What they would get if this player chose
// differently would give away their wishes.
pub fn outlook_of(db: State, team_id: Str, player_id: Str, old_number: Number?) -> Outlook {
  // Nobody is named beside a number that they don't have.
  claim every holder in result.holders { has_number(db, team_id, holder) }

  // No number is shown as free if it's printed, or if a teammate has it.
  claim every number: Number {
    if db.jerseys.row((team_id, number)) is not none { is_shown(result.holders, number) }
  }

  claim every entry in lineup.of_team(db, team_id) {
    if entry.player_id != player_id and entry.number is some(number) {
      is_shown(result.holders, number)
    }
  }

  line = lineup.of_team(db, team_id)
  position = line.find_where(entry => entry.player_id == player_id) else line.size
  var holders = printed_holders(db, team_id)
  for i, entry in line {
    invariant every holder in holders { has_number(db, team_id, holder) }

    if i != position and entry.number is some(number) {
      hold: Hold = if entry.keeps_old_number() {
        :returning
      } else if i < position {
        :ahead
      } else {
        :behind
      }

      holders.push(Holder { number, name: entry.name, hold })
    }
  }

  is_lost = holders.any(holder => holder.number == old_number and holder.hold is :printed)
    or line[..position].any(entry => entry.keeps_old_number() and entry.number == old_number)
  Outlook {
    holders,
    own_number: if is_lost { none } else { old_number },
    has_own_number: position < line.size and line[position].keeps_old_number(),
  }
}

fn printed_holders(db: State, team_id: Str) -> List<Holder> {
  claim every holder in result { has_number(db, team_id, holder) }
  claim every number: Number {
    if db.jerseys.row((team_id, number)) is not none { is_shown(result, number) }
  }

  db.jerseys.all().under(team_id).to_list().map(((key, jersey)) => Holder {
    number: key.1,
    name: db.name_of_player(jersey.player_id),
    hold: :printed,
  })
}

spec fn is_shown(holders: [Holder], number: Number) -> Bool {
  any holder in holders { holder.number == number }
}

spec fn has_number(db: State, team_id: Str, holder: Holder) -> Bool {
  if holder.hold is :printed {
    db.jerseys.row((team_id, holder.number)) is some(jersey)
      and db.players.row(jersey.player_id)?.name == holder.name
  } else {
    any entry in lineup.of_team(db, team_id) {
      entry.name == holder.name and entry.number == holder.number
    }
  }
}
