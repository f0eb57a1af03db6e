// Sending a batch to print.
part of batches

// What the organizer went by in deciding to send a batch. If this changes, they have to look again.
pub data CheckedBatch {
  lines: List<Line>,
  held: List<HeldPlayer>,
  unpaid: List<UnpaidKey>,
  absent: List<AbsentPlayer>,
}

// Sends the chosen teams' jerseys, and returns the batch's number. Printing can't be undone, so
// this refuses if those teams' lines, held players or unpaid players aren't as the organizer saw
// them, or if a returning player who has no order wasn't shown.
export mutation send(
  _: Staff,
  edit db: State,
  edit tx: Tx,
  seen: Seen<CheckedBatch>,
  team_ids: List<Text>,
) -> Int {
  // It's only refused if the organizer missed something that they had to know, or chose nothing
  // that's ready.
  claim if next_batch(old db) returns current {
    succeeds
      == (knew_enough(seen.value, current, team_ids)
        and current.lines.any(line => team_ids.has(line.team.id)))
  }

  // The batch has each line that the organizer saw on those teams, just as they saw it, and no
  // other jersey is printed.
  claim if succeeds {
    has_printed(old db, db, seen.value.lines.filter(line => team_ids.has(line.team.id)), result)
  }

  // Batches are numbered in the order that they're sent.
  claim if succeeds { result == (old db).batches.size() + 1 }

  // What they saw on those teams is what the players ordered.
  claim if succeeds {
    every line in seen.value.lines.filter(line => team_ids.has(line.team.id)) {
      is_ready(old db, line)
    }
  }

  // They were shown everyone who is held or unpaid on those teams, and each returning player with
  // no order.
  claim if succeeds {
    every team_id in team_ids { has_all_held(old db, team_id, seen.value.held) }
  }

  claim if succeeds {
    every team_id in team_ids { has_all_unpaid(old db, team_id, seen.value.unpaid) }
  }

  claim if succeeds { has_all_absent(old db, seen.value.absent) }

  // On each team that it prints for, only the held and the unpaid orders are left out.
  claim if succeeds {
    every line in seen.value.lines {
      if team_ids.has(line.team.id) { state.has_printed_whole_team(old db, db, line.team.id) }
    }
  }

  // Nobody who is left out gets another number by it, and the book isn't touched.
  claim if succeeds and (old db).has_one_line() {
    every team_id: Text { lineup.has_same_numbers(old db, db, team_id) }
  }

  claim identical(db.book, (old db).book)

  upcoming = next_batch(db)
  if not is_up_to_date(seen.value, upcoming, team_ids) {
    fail calls.invalid(
      "The orders, the payments or the players have changed since you looked. Check them, and send again."
    ).with_code("changed_elsewhere")
  }

  chosen = upcoming.lines.filter(line => team_ids.has(line.team.id))
  if chosen.is_empty() { fail calls.invalid("There are no jerseys to send.") }

  number = db.batches.size() + 1
  db.batches.insert(number, Batch { sent_at: tx.now, sent_by: account.name_of(db, tx.user_id) })
  print(edit db, chosen, number)

  // These steps never run. They only lead the prover to the claims above.
  prove every line in upcoming.lines {
    if team_ids.has(line.team.id) { has_whole_team(old db, line.team.id, chosen) }
  }

  prove every player in upcoming.held {
    if team_ids.has(player.team_id) { seen.value.held.has(player) }
  }

  prove every line in upcoming.lines {
    if team_ids.has(line.team.id) { state.has_printed_whole_team(old db, db, line.team.id) }
  } by {
    batch_has_whole_team(old db, db, chosen, number, line.team.id)
  }

  prove every line in seen.value.lines {
    if team_ids.has(line.team.id) { upcoming.lines.has(line) }
  }

  prove every team_id: Text {
    if (old db).has_one_line() { lineup.has_same_numbers(old db, db, team_id) }
  } by {
    batch_keeps_numbers(old db, db, chosen, number, team_id)
  }

  number
}

// Whether the organizer's screen showed all that they have to know to send these teams.
fn is_up_to_date(checked: CheckedBatch, current: NextBatch, team_ids: [Text]) -> Bool {
  claim result == knew_enough(checked, current, team_ids)

  unpaid = current.unpaid.map(player => UnpaidKey { id: player.id, team_id: player.team_id })
  checked.lines.filter(line => team_ids.has(line.team.id))
      == current.lines.filter(line => team_ids.has(line.team.id))
    and checked.held.filter(player => team_ids.has(player.team_id))
      == current.held.filter(player => team_ids.has(player.team_id))
    and Set.of(checked.unpaid.filter(player => team_ids.has(player.team_id)))
      == Set.of(unpaid.filter(player => team_ids.has(player.team_id)))
    and current.absent.all(player => checked.absent.has(player))
}

// Replaces each line's order with its jersey.
fn print(edit db: State, lines: [Line], batch: Int) {
  claim identical(db, State { ..old db, orders: db.orders, jerseys: db.jerseys })
  claim has_printed(old db, db, lines, batch)

  for line in lines {
    db.orders.remove(line.player_id)
    db.jerseys.insert((line.team.id, line.number), as_jersey(line, batch))
  }
}

fn as_jersey(line: Line, batch: Int) -> Jersey {
  Line { player_id, team, style, size, lettering: printed_name, .. } = line
  Jersey {
    player_id,
    batch,
    team_name: team.details.name,
    colors: team.details.colors,
    style,
    size,
    lettering: printed_name,
  }
}

proof fn batch_has_whole_team(
  before: State,
  after: State,
  lines: [Line],
  batch: Int,
  team_id: Str,
) {
  require has_printed(before, after, lines, batch)
  claim if has_whole_team(before, team_id, lines) {
    state.has_printed_whole_team(before, after, team_id)
  }
}

proof fn batch_keeps_numbers(before: State, after: State, lines: [Line], batch: Int, team_id: Str) {
  require has_printed(before, after, lines, batch), every line in lines { is_ready(before, line) }
  require identical(after.players, before.players), after.last_place == before.last_place
  claim if before.has_one_line() { lineup.has_same_numbers(before, after, team_id) }

  if before.has_one_line()
      and lineup.of_team(before, team_id) returns line
      and lineup.of_team(after, team_id) returns _ {
    prove lineup.has_printed_some(before, after, team_id, line)
    lineup.printing_keeps_numbers(before, after, team_id)
  }
}

// ## What the claims mean

// The chosen teams' jerseys and held players are as they were seen, the same people are unpaid on
// them, and nobody is newly absent.
spec fn knew_enough(seen: CheckedBatch, current: NextBatch, team_ids: [Text]) -> Bool {
  seen.lines.filter(line => team_ids.has(line.team.id))
      == current.lines.filter(line => team_ids.has(line.team.id))
    and seen.held.filter(player => team_ids.has(player.team_id))
      == current.held.filter(player => team_ids.has(player.team_id))
    and has_each(seen.unpaid, keys_of(current.unpaid), team_ids)
    and has_each(keys_of(current.unpaid), seen.unpaid, team_ids)
    and every player in current.absent { seen.absent.has(player) }
}

spec fn has_each(list: [UnpaidKey], players: [UnpaidKey], team_ids: [Text]) -> Bool {
  every player in players {
    if team_ids.has(player.team_id) { is_among(list, player.id, player.team_id) }
  }
}

// Each line's order has become its jersey, and no other order or jersey has changed.
spec fn has_printed(before: State, after: State, lines: [Line], batch: Int) -> Bool {
  (every line in lines {
    after.jerseys.row((line.team.id, line.number)) is some(jersey)
      and jersey.batch == batch
      and says_the_same(line, jersey)
      and before.jerseys.row((line.team.id, line.number)) is none
      and after.orders.row(line.player_id) is none
  })
    and (every key: (Text, Number) {
      identical(after.jerseys.row(key), before.jerseys.row(key))
        or any line in lines { key == (line.team.id, line.number) }
    })
    and (every id: Text {
      identical(after.orders.row(id), before.orders.row(id))
        or any line in lines { line.player_id == id }
    })
}
