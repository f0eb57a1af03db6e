// The batches that an organizer sends to the printer.
import calls { Edit, Seen }
import unicode
import server/backend { Staff, Tx }
import ../share/kit { ShirtSize, Style, lettering }
import ../share/numbers { Number, Wishes }
import ./access
import ./account
import ./lineup { Entry }
import ./state { Batch, Jersey, PickupNote, State }
import ./teams { ListedTeam, TeamDetails }

// One jersey, as the printer is to make it.
pub data Line {
  key player_id: Text,
  player: Text,
  team: ListedTeam,
  style: Style,
  size: ShirtSize,
  lettering: Text,
  number: Number,
}

pub data HeldPlayer { key id: Text, name: Text, team: Text, wishes: Wishes }

// A returning player who hasn't ordered, and whose old number could go to someone else.
pub data AbsentPlayer { key id: Text, name: Text, old_number: Number }

pub data NextBatch { lines: List<Line>, held: List<HeldPlayer>, absent: List<AbsentPlayer> }

pub data ListedBatch {
  key number: Int,
  sent_at: Moment,
  sent_by: Text,
  jersey_count: Int,
  pickup_note: PickupNote,
}

pub data BatchSheet { batch: ListedBatch, lines: List<Line> }

export query next(_: Staff, db: State) -> NextBatch {
  NextBatch { lines: ready_lines(db), held: held_players(db), absent: absent_players(db) }
}

// The newest comes first.
export query list(_: Staff, db: State) -> List<ListedBatch> {
  db.batches.all().reversed().map(row => listed(db, row.key(), row.value()))
}

export query sheet(staff: Staff, db: State, number: Int) -> BatchSheet {
  batch = access.batch(db, staff, number)
  lines = db.jerseys
    .all_with_key(it => it.batch, number)
    .map(row => sent_line(db, row.key(), row.value()))
  BatchSheet { batch: listed(db, number, batch), lines: in_printing_order(lines) }
}

// Sends the chosen teams' jerseys, and returns the batch's number. Printing can't be undone, so
// this refuses if any line isn't as the organizer saw it.
export mutation send(
  _: Staff,
  edit db: State,
  edit tx: Tx,
  seen: Seen<List<Line>>,
  team_ids: List<Text>,
) -> Int {
  ready = ready_lines(db)
  seen.check_unchanged(
    ready,
    message: "The orders have changed since you looked. Check them, and send again.",
  )
  chosen = ready.filter(line => team_ids.has(line.team.id))
  if chosen.is_empty() { fail calls.invalid("There are no jerseys to send.") }

  number = db.batches.size() + 1
  db.batches.insert(number, Batch { sent_at: tx.now, sent_by: account.name_of(db, tx.user_id) })
  for line in chosen {
    db.orders.remove(line.player_id)
    db.jerseys.insert((line.team.id, line.number), as_jersey(line, number))
  }

  number
}

export mutation set_pickup_note(
  staff: Staff,
  edit db: State,
  number: Int,
  change: Edit<PickupNote>,
) -> PickupNote {
  var batch = access.batch(db, staff, number)
  batch.pickup_note = change.over(batch.pickup_note)
  db.batches.put(number, batch)
  batch.pickup_note
}

fn listed(db: State, number: Int, batch: Batch) -> ListedBatch {
  jersey_count = db.jerseys.count_by(it => it.batch, number)
  ListedBatch {
    number,
    sent_at: batch.sent_at,
    sent_by: batch.sent_by,
    jersey_count,
    pickup_note: batch.pickup_note,
  }
}

fn ready_lines(db: State) -> List<Line> {
  var lines = List<Line>()
  for team in teams.by_name(db) {
    for entry in lineup.of_team(db, team.id) {
      number = entry.number else continue
      lines.push(Line {
        player_id: entry.player_id,
        player: entry.name,
        team,
        style: access.style(db, entry.order.style_id),
        size: entry.order.size,
        lettering: lettering(entry.order.printed_name),
        number,
      })
    }
  }

  in_printing_order(lines)
}

fn in_printing_order(lines: [Line]) -> List<Line> {
  lines.sorted_by(line => (unicode.name_key(line.team.details.name), line.number))
}

fn held_players(db: State) -> List<HeldPlayer> {
  teams.by_name(db).flat_map(team => {
    held = lineup.of_team(db, team.id).filter(entry => entry.number is none)
    held.map(entry => HeldPlayer {
      id: entry.player_id,
      name: entry.name,
      team: team.details.name,
      wishes: entry.order.wishes,
    })
  })
}

fn absent_players(db: State) -> List<AbsentPlayer> {
  var absent = List<AbsentPlayer>()
  for row in db.players.all() {
    (id, player) = (row.key(), row.value())
    if player.old_number is some(old_number) and not db.has_ordered(id) {
      absent.push(AbsentPlayer { id, name: player.name, old_number })
    }
  }

  absent.sorted_by(player => unicode.name_key(player.name))
}

fn as_jersey(line: Line, batch: Int) -> Jersey {
  Line { player_id, team, style, size, lettering: printed_name, .. } = line
  Jersey {
    player_id,
    batch,
    team_name: team.details.name,
    colors: team.details.colors,
    style,
    size,
    lettering: printed_name,
  }
}

pub fn sent_line(db: State, key: (Text, Number), jersey: Jersey) -> Line {
  (team_id, number) = key
  Line {
    player_id: jersey.player_id,
    player: db.name_of_player(jersey.player_id),
    team: ListedTeam {
      id: team_id,
      details: TeamDetails { name: jersey.team_name, colors: jersey.colors },
    },
    style: jersey.style,
    size: jersey.size,
    lettering: jersey.lettering,
    number,
  }
}
