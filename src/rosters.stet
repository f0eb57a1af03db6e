// Who has which number on a team. Everyone in the league may see this, so it leaves out sizes and
// wishes.
import server/backend { User }
import ../share/numbers { Number }
import ../share/outlook { Hold, Holder, Outlook }
import ./access
import ./lineup { Entry }
import ./numbering
import ./state { State }

// What's open to a player on a team, whether or not they've ordered for it yet.
export query outlook_for(user: User, db: State, player_id: Text, team_id: Text) -> Outlook {
  player = access.player(db, user, player_id)
  outlook_of(db, team_id, player_id, player.old_number)
}

pub fn outlook_of(db: State, team_id: Str, player_id: Str, old_number: Number?) -> Outlook {
  line = lineup.of_team(db, team_id)
  position = line.find_where(entry => entry.player_id == player_id) else line.size
  printed = printed_holders(db, team_id)
  var holders = copy printed

  // The player's present wishes are about to be replaced, so they mustn't keep anyone off a number.
  for i, entry in without(db, team_id, line, player_id) {
    if entry.keeps_old_number() or i < position { add_holder(edit holders, entry, :ahead) }
  }

  for entry in line[min(position + 1, line.size)..] { add_holder(edit holders, entry, :behind) }

  is_lost = printed.any(holder => holder.number == old_number)
    or line[..position].any(entry => entry.keeps_old_number() and entry.number == old_number)
  Outlook { holders, own_number: if is_lost { none } else { old_number } }
}

// The line as it would be settled if this player hadn't ordered.
fn without(db: State, team_id: Str, line: [Entry], player_id: Str) -> List<Entry> {
  var others = line.filter(entry => entry.player_id != player_id)
  given = numbering.settle(lineup.printed_numbers(db, team_id), others.map(entry => entry.request))
  for i, number in given { others[i].number = number }
  others
}

fn printed_holders(db: State, team_id: Str) -> List<Holder> {
  db.jerseys.all().under(team_id).map(row => Holder {
    number: row.key().1,
    name: db.name_of_player(row.value().player_id),
    hold: :printed,
  })
}

fn add_holder(edit holders: List<Holder>, entry: Entry, hold: Hold) {
  number = entry.number else return
  if holders.any(holder => holder.number == number) { return }
  holders.push(Holder {
    number,
    name: entry.name,
    hold: if entry.keeps_old_number() { :returning } else { hold },
  })
}
