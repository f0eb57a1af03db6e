// What the next batch would have, and who it would leave out.
part of batches

pub data HeldPlayer { key id: Text, name: Text, team_id: Text, team: Text, wishes: Wishes }

// A player who has a number, but not its down payment.
pub data UnpaidPlayer { key id: Text, team_id: Text, name: Text, team: Text, still_needed: Int }

// Who is unpaid, and on which team. It leaves out what they still need, since a part payment
// mustn't stop a batch.
pub data UnpaidKey { id: Text, team_id: Text }

// A request may give a whole UnpaidPlayer in its place, and the rest of that is ignored.
pub UnpaidKey is Json { removed = ["name", "team", "still_needed"] }

// A returning player who hasn't ordered, and whose old number could go to someone else.
pub data AbsentPlayer { key id: Text, name: Text, old_number: Number }

pub data NextBatch {
  lines: List<Line>,
  held: List<HeldPlayer>,
  unpaid: List<UnpaidPlayer>,
  absent: List<AbsentPlayer>,
}

export query next(_: Staff, db: State) -> NextBatch { next_batch(db) }

fn next_batch(db: State) -> NextBatch {
  claim if has_ordered_styles(db) { succeeds }
  claim if succeeds {
    ready_lines(db) returns lines and identical(result.lines, lines)
  }

  NextBatch {
    lines: ready_lines(db),
    held: held_players(db),
    unpaid: unpaid_players(db),
    absent: absent_players(db),
  }
}

fn ready_lines(db: State) -> List<Line> {
  claim if has_ordered_styles(db) { succeeds }
  claim if succeeds {
    every line in result { is_ready(db, line) }
  }

  claim if succeeds {
    every team_id: Text {
      if db.teams.row(team_id) is not none { has_whole_team(db, team_id, result) }
    }
  }

  var lines = List<Line>()
  listed_teams = teams.by_name(db)
  for done, team in listed_teams {
    invariant every line in lines { is_ready(db, line) }
    invariant every earlier in listed_teams[..done] { has_whole_team(db, earlier.id, lines) }

    lines.append(ready_lines_of(db, team))
  }

  in_printing_order(lines)
}

fn ready_lines_of(db: State, team: ListedTeam) -> List<Line> {
  proved require teams.is_as_saved(db, team)
  claim if has_ordered_styles(db) { succeeds }
  claim if succeeds {
    every line in result { is_ready(db, line) }
  }

  claim if succeeds { has_whole_team(db, team.id, result) }

  var lines = List<Line>()
  line_up = lineup.of_team(db, team.id)
  for done, entry in line_up {
    invariant every line in lines { is_ready(db, line) }
    invariant every earlier in line_up[..done] { has_line_if_ready(db, team.id, earlier, lines) }

    number = entry.number else continue
    if balances.still_needed(db, entry.player_id) > 0 { continue }
    lines.push(Line {
      player_id: entry.player_id,
      player: entry.name,
      team,
      style: access.style(db, entry.order.style_id),
      size: entry.order.size,
      lettering: lettering(entry.order.printed_name),
      number,
    })
  }

  lines
}

fn held_players(db: State) -> List<HeldPlayer> {
  claim every team_id: Text { has_all_held(db, team_id, result) }

  teams.by_name(db).flat_map(team => {
    held = lineup.of_team(db, team.id).filter(entry => entry.number is none)
    held.map(entry => HeldPlayer {
      id: entry.player_id,
      name: entry.name,
      team_id: team.id,
      team: team.details.name,
      wishes: entry.order.wishes,
    })
  })
}

fn unpaid_players(db: State) -> List<UnpaidPlayer> {
  claim every team_id: Text { has_all_unpaid(db, team_id, keys_of(result)) }

  var unpaid = List<UnpaidPlayer>()
  listed_teams = teams.by_name(db)
  for done, team in listed_teams {
    invariant every earlier in listed_teams[..done] {
      has_all_unpaid(db, earlier.id, keys_of(unpaid))
    }

    unpaid.append(unpaid_players_of(db, team))
  }

  unpaid
}

fn unpaid_players_of(db: State, team: ListedTeam) -> List<UnpaidPlayer> {
  claim has_all_unpaid(db, team.id, keys_of(result))

  var unpaid = List<UnpaidPlayer>()
  for entry in lineup.of_team(db, team.id) {
    still_needed = balances.still_needed(db, entry.player_id)
    if entry.number is none or still_needed == 0 { continue }
    unpaid.push(UnpaidPlayer {
      id: entry.player_id,
      team_id: team.id,
      name: entry.name,
      team: team.details.name,
      still_needed,
    })
  }

  unpaid
}

fn absent_players(db: State) -> List<AbsentPlayer> {
  claim has_all_absent(db, result)

  var absent = List<AbsentPlayer>()
  rows = db.players.all().to_list()
  for done, (id, player) in rows {
    invariant every row in rows[..done] { is_listed_if_absent(db, row.0, absent) }

    prove db.players.row(id) == player
    if player.old_number is some(old_number) and not db.has_ordered(id) {
      absent.push(AbsentPlayer { id, name: player.name, old_number })
    }
  }

  absent.sorted_by(player => unicode.name_key(player.name))
}

// ## What the claims mean

// The invariants in rules.stet keep this true.
spec fn has_ordered_styles(db: State) -> Bool {
  every id: Text {
    if db.orders.row(id) is some(order) { db.styles.row(order.style_id) is not none }
  }
}

// The line says just what its player ordered, with the number that they've been given, and
// they've made its down payment.
spec fn is_ready(db: State, line: Line) -> Bool {
  db.orders.row(line.player_id) is some(order)
    and order.team_id == line.team.id
    and teams.is_as_saved(db, line.team)
    and db.styles.row(order.style_id)?.style == line.style
    and not lacks_down_payment(db, line.player_id)
    and order.size == line.size
    and lettering(order.printed_name) == line.lettering
    and any entry in lineup.of_team(db, line.team.id) {
      entry.player_id == line.player_id and entry.number == line.number
    }
}

// Only its held and unpaid players are left out.
spec fn has_whole_team(db: State, team_id: Str, lines: [Line]) -> Bool {
  every entry in lineup.of_team(db, team_id) { has_line_if_ready(db, team_id, entry, lines) }
}

spec fn has_line_if_ready(db: State, team_id: Str, entry: Entry, lines: [Line]) -> Bool {
  if entry.number is some(number) and not lacks_down_payment(db, entry.player_id) {
    any line in lines {
      line.team.id == team_id and line.player_id == entry.player_id and line.number == number
    }
  }
}

spec fn has_all_held(db: State, team_id: Str, held: [HeldPlayer]) -> Bool {
  db.teams.row(team_id) is none or every entry in lineup.of_team(db, team_id) {
    if entry.number is none {
      any player in held { player.id == entry.player_id and player.team_id == team_id }
    }
  }
}

spec fn has_all_unpaid(db: State, team_id: Str, unpaid: [UnpaidKey]) -> Bool {
  db.teams.row(team_id) is none or every entry in lineup.of_team(db, team_id) {
    if entry.number is not none and lacks_down_payment(db, entry.player_id) {
      is_among(unpaid, entry.player_id, team_id)
    }
  }
}

spec fn is_among(unpaid: [UnpaidKey], id: Str, team_id: Str) -> Bool {
  any player in unpaid { player.id == id and player.team_id == team_id }
}

spec fn keys_of(unpaid: [UnpaidPlayer]) -> [UnpaidKey] {
  unpaid.map(player => UnpaidKey { id: player.id, team_id: player.team_id })
}

spec fn has_all_absent(db: State, absent: [AbsentPlayer]) -> Bool {
  every id: Text { is_listed_if_absent(db, id, absent) }
}

spec fn is_listed_if_absent(db: State, id: Text, absent: [AbsentPlayer]) -> Bool {
  worn = db.players.row(id)?.old_number else return true
  db.orders.row(id) is not none
    or (any key: (Text, Number) { db.jerseys.row(key)?.player_id == id })
    or any player in absent { player.id == id and player.old_number == worn }
}
