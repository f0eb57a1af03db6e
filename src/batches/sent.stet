// The batches that have been sent, and their sheets.
part of batches

pub data ListedBatch {
  key number: Int,
  sent_at: Moment,
  sent_by: Text,
  jersey_count: Int,
  pickup_note: PickupNote,
}

pub data BatchSheet { batch: ListedBatch, lines: List<Line> }

// The newest comes first.
export query list(_: Staff, db: State) -> List<ListedBatch> {
  db.batches.all().reversed().map(row => listed(db, row.key(), row.value()))
}

export query sheet(staff: Staff, db: State, number: Int) -> BatchSheet {
  // Each batch has a sheet, with each of its jerseys once, as it was saved, and nothing else.
  claim succeeds == (db.batches.row(number) is not none)
  claim if succeeds { is_whole_batch(db, number, result.lines) }

  batch = access.batch(db, staff, number)
  lines = sent_lines(db, number)
  BatchSheet { batch: listed(db, number, batch), lines: in_printing_order(lines) }
}

export mutation set_pickup_note(
  staff: Staff,
  edit db: State,
  number: Int,
  change: Edit<PickupNote>,
) -> PickupNote {
  var batch = access.batch(db, staff, number)
  batch.pickup_note = change.over(batch.pickup_note)
  db.batches.put(number, batch)
  batch.pickup_note
}

fn listed(db: State, number: Int, batch: Batch) -> ListedBatch {
  jersey_count = db.jerseys.count_by(it => it.batch, number)
  ListedBatch {
    number,
    sent_at: batch.sent_at,
    sent_by: batch.sent_by,
    jersey_count,
    pickup_note: batch.pickup_note,
  }
}

fn sent_lines(db: State, batch: Int) -> List<Line> {
  claim is_whole_batch(db, batch, result)

  rows = db.jerseys.all_with_key(it => it.batch, batch).to_list()
  prove rows.all_distinct(row => row.0)
  rows.map(((key, jersey)) => sent_line(db, key, jersey))
}

pub fn sent_line(db: State, key: (Text, Number), jersey: Jersey) -> Line {
  claim key == (result.team.id, result.number) and says_the_same(result, jersey)

  (team_id, number) = key
  Line {
    player_id: jersey.player_id,
    player: db.name_of_player(jersey.player_id),
    team: ListedTeam {
      id: team_id,
      details: TeamDetails { name: jersey.team_name, colors: jersey.colors },
    },
    style: jersey.style,
    size: jersey.size,
    lettering: jersey.lettering,
    number,
  }
}

// ## What the claims mean

spec fn is_whole_batch(db: State, batch: Int, lines: [Line]) -> Bool {
  lines.all_distinct(line => (line.team.id, line.number))
    and (every line in lines {
      db.jerseys.row((line.team.id, line.number)) is some(jersey)
        and jersey.batch == batch
        and says_the_same(line, jersey)
    })
    and (every key: (Text, Number) {
      if db.jerseys.row(key)?.batch == batch {
        any line in lines { key == (line.team.id, line.number) }
      }
    })
}
