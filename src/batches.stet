// The batches that an organizer sends to the printer.
import calls { Edit, Seen }
import unicode
import server/backend { Staff, Tx }
import ../share/kit { ShirtSize, Style }
import ../share/names { lettering }
import ../share/numbers { Number, Wishes }
import ./access
import ./account
import ./balances { lacks_down_payment }
import ./lineup { Entry }
import ./state { Batch, Jersey, PickupNote, State }
import ./teams { ListedTeam, TeamDetails }

// One jersey, as the printer is to make it.
pub data Line {
  key player_id: Text,
  player: Text,
  team: ListedTeam,
  style: Style,
  size: ShirtSize,
  lettering: Text,
  number: Number,
}

pub data HeldPlayer { key id: Text, name: Text, team_id: Text, team: Text, wishes: Wishes }

// A player who has a number, but not its down payment. Only `id` and `team_id` can stop a batch, so
// a decision leaves out the rest.
pub data UnpaidPlayer {
  key id: Text,
  team_id: Text,
  name: Text = "",
  team: Text = "",
  still_needed: Int = 0,
}

// A returning player who hasn't ordered, and whose old number could go to someone else.
pub data AbsentPlayer { key id: Text, name: Text, old_number: Number }

pub data NextBatch {
  lines: List<Line>,
  held: List<HeldPlayer>,
  unpaid: List<UnpaidPlayer>,
  absent: List<AbsentPlayer>,
}

pub data ListedBatch {
  key number: Int,
  sent_at: Moment,
  sent_by: Text,
  jersey_count: Int,
  pickup_note: PickupNote,
}

pub data BatchSheet { batch: ListedBatch, lines: List<Line> }

export query next(_: Staff, db: State) -> NextBatch { next_batch(db) }

fn next_batch(db: State) -> NextBatch {
  claim if has_ordered_styles(db) { succeeds }
  claim if succeeds {
    ready_lines(db) returns lines and identical(result.lines, lines)
  }

  NextBatch {
    lines: ready_lines(db),
    held: held_players(db),
    unpaid: unpaid_players(db),
    absent: absent_players(db),
  }
}

// The newest comes first.
export query list(_: Staff, db: State) -> List<ListedBatch> {
  db.batches.all().reversed().map(row => listed(db, row.key(), row.value()))
}

export query sheet(staff: Staff, db: State, number: Int) -> BatchSheet {
  // Each batch has a sheet, with each of its jerseys once, as it was saved, and nothing else.
  claim succeeds == (db.batches.row(number) is not none)
  claim if succeeds { is_whole_batch(db, number, result.lines) }

  batch = access.batch(db, staff, number)
  lines = sent_lines(db, number)
  BatchSheet { batch: listed(db, number, batch), lines: in_printing_order(lines) }
}

// Sends the chosen teams' jerseys, and returns the batch's number. Printing can't be undone, so
// this refuses if those teams' lines, held players or unpaid players aren't as the organizer saw
// them, or if a returning player who has no order wasn't shown.
export mutation send(
  _: Staff,
  edit db: State,
  edit tx: Tx,
  seen: Seen<NextBatch>,
  team_ids: List<Text>,
) -> Int {
  // It's only refused if the organizer missed something that they had to know, or chose nothing
  // that's ready.
  claim if next_batch(old db) returns current {
    succeeds
      == (knew_enough(seen.value, current, team_ids)
        and current.lines.any(line => team_ids.has(line.team.id)))
  }

  // The batch has each line that the organizer saw on those teams, just as they saw it, and no
  // other jersey is printed.
  claim if succeeds {
    has_printed(old db, db, seen.value.lines.filter(line => team_ids.has(line.team.id)), result)
  }

  // Batches are numbered in the order that they're sent.
  claim if succeeds { result == (old db).batches.size() + 1 }

  // What they saw on those teams is what the players ordered.
  claim if succeeds {
    every line in seen.value.lines.filter(line => team_ids.has(line.team.id)) {
      is_ready(old db, line)
    }
  }

  // They were shown everyone who is held or unpaid on those teams, and each returning player with
  // no order.
  claim if succeeds {
    every team_id in team_ids { has_all_held(old db, team_id, seen.value.held) }
  }

  claim if succeeds {
    every team_id in team_ids { has_all_unpaid(old db, team_id, seen.value.unpaid) }
  }

  claim if succeeds { has_all_absent(old db, seen.value.absent) }

  // On each team that it prints for, only the held and the unpaid orders are left out.
  claim if succeeds {
    every line in seen.value.lines {
      if team_ids.has(line.team.id) { state.has_printed_whole_team(old db, db, line.team.id) }
    }
  }

  // Nobody who is left out gets another number by it, and the book isn't touched.
  claim if succeeds and (old db).has_one_line() {
    every team_id: Text { lineup.has_same_numbers(old db, db, team_id) }
  }

  claim identical(db.book, (old db).book)

  upcoming = next_batch(db)
  ready = upcoming.lines
  chosen = ready.filter(line => team_ids.has(line.team.id))
  is_as_seen = seen.value.lines.filter(line => team_ids.has(line.team.id)) == chosen
    and seen.value.held.filter(player => team_ids.has(player.team_id))
      == upcoming.held.filter(player => team_ids.has(player.team_id))
    and lists_all(seen.value.unpaid, upcoming.unpaid, team_ids)
    and lists_all(upcoming.unpaid, seen.value.unpaid, team_ids)
    and upcoming.absent.all(player => seen.value.absent.has(player))
  if not is_as_seen {
    fail calls.invalid(
      "The orders, the payments or the players have changed since you looked. Check them, and send again."
    ).with_code("changed_elsewhere")
  }

  if chosen.is_empty() { fail calls.invalid("There are no jerseys to send.") }

  number = db.batches.size() + 1
  db.batches.insert(number, Batch { sent_at: tx.now, sent_by: account.name_of(db, tx.user_id) })
  prove every line in ready {
    if team_ids.has(line.team.id) { has_whole_team(old db, line.team.id, chosen) }
  }

  prove every player in upcoming.held {
    if team_ids.has(player.team_id) { seen.value.held.has(player) }
  }

  print(edit db, chosen, number)
  prove every line in ready {
    if team_ids.has(line.team.id) { state.has_printed_whole_team(old db, db, line.team.id) }
  } by {
    batch_has_whole_team(old db, db, chosen, number, line.team.id)
  }

  prove every line in seen.value.lines {
    if team_ids.has(line.team.id) { ready.has(line) }
  }

  prove every team_id: Text {
    if (old db).has_one_line() { lineup.has_same_numbers(old db, db, team_id) }
  } by {
    batch_keeps_numbers(old db, db, chosen, number, team_id)
  }

  number
}

// Whether `list` has each of `players` who is on one of those teams.
fn lists_all(list: [UnpaidPlayer], players: [UnpaidPlayer], team_ids: [Text]) -> Bool {
  claim result == has_each(list, players, team_ids)

  listed = Set.of(list.map(player => (player.id, player.team_id)))
  players.all(player => listed.has((player.id, player.team_id)) or not team_ids.has(player.team_id))
}

// Replaces each line's order with its jersey.
fn print(edit db: State, lines: [Line], batch: Int) {
  claim identical(db, State { ..old db, orders: db.orders, jerseys: db.jerseys })
  claim has_printed(old db, db, lines, batch)

  for line in lines {
    db.orders.remove(line.player_id)
    db.jerseys.insert((line.team.id, line.number), as_jersey(line, batch))
  }
}

export mutation set_pickup_note(
  staff: Staff,
  edit db: State,
  number: Int,
  change: Edit<PickupNote>,
) -> PickupNote {
  var batch = access.batch(db, staff, number)
  batch.pickup_note = change.over(batch.pickup_note)
  db.batches.put(number, batch)
  batch.pickup_note
}

fn listed(db: State, number: Int, batch: Batch) -> ListedBatch {
  jersey_count = db.jerseys.count_by(it => it.batch, number)
  ListedBatch {
    number,
    sent_at: batch.sent_at,
    sent_by: batch.sent_by,
    jersey_count,
    pickup_note: batch.pickup_note,
  }
}

fn ready_lines(db: State) -> List<Line> {
  claim if has_ordered_styles(db) { succeeds }
  claim if succeeds {
    every line in result { is_ready(db, line) }
  }

  claim if succeeds {
    every team_id: Text {
      if db.teams.row(team_id) is not none { has_whole_team(db, team_id, result) }
    }
  }

  var lines = List<Line>()
  listed_teams = teams.by_name(db)
  for done, team in listed_teams {
    invariant every line in lines { is_ready(db, line) }
    invariant every earlier in listed_teams[..done] { has_whole_team(db, earlier.id, lines) }

    lines.append(ready_lines_of(db, team))
  }

  in_printing_order(lines)
}

fn ready_lines_of(db: State, team: ListedTeam) -> List<Line> {
  proved require teams.is_as_saved(db, team)
  claim if has_ordered_styles(db) { succeeds }
  claim if succeeds {
    every line in result { is_ready(db, line) }
  }

  claim if succeeds { has_whole_team(db, team.id, result) }

  var lines = List<Line>()
  line_up = lineup.of_team(db, team.id)
  for done, entry in line_up {
    invariant every line in lines { is_ready(db, line) }
    invariant every earlier in line_up[..done] { has_line_if_ready(db, team.id, earlier, lines) }

    number = entry.number else continue
    if balances.still_needed(db, entry.player_id) > 0 { continue }
    lines.push(Line {
      player_id: entry.player_id,
      player: entry.name,
      team,
      style: access.style(db, entry.order.style_id),
      size: entry.order.size,
      lettering: lettering(entry.order.printed_name),
      number,
    })
  }

  lines
}

fn in_printing_order(lines: [Line]) -> List<Line> {
  claim is_permutation(result, lines)

  lines.sorted_by(line => (unicode.name_key(line.team.details.name), line.number))
}

fn held_players(db: State) -> List<HeldPlayer> {
  claim every team_id: Text { has_all_held(db, team_id, result) }

  teams.by_name(db).flat_map(team => {
    held = lineup.of_team(db, team.id).filter(entry => entry.number is none)
    held.map(entry => HeldPlayer {
      id: entry.player_id,
      name: entry.name,
      team_id: team.id,
      team: team.details.name,
      wishes: entry.order.wishes,
    })
  })
}

fn unpaid_players(db: State) -> List<UnpaidPlayer> {
  claim every team_id: Text { has_all_unpaid(db, team_id, result) }

  var unpaid = List<UnpaidPlayer>()
  listed_teams = teams.by_name(db)
  for done, team in listed_teams {
    invariant every earlier in listed_teams[..done] { has_all_unpaid(db, earlier.id, unpaid) }

    unpaid.append(unpaid_players_of(db, team))
  }

  unpaid
}

fn unpaid_players_of(db: State, team: ListedTeam) -> List<UnpaidPlayer> {
  claim has_all_unpaid(db, team.id, result)

  var unpaid = List<UnpaidPlayer>()
  for entry in lineup.of_team(db, team.id) {
    still_needed = balances.still_needed(db, entry.player_id)
    if entry.number is none or still_needed == 0 { continue }
    unpaid.push(UnpaidPlayer {
      id: entry.player_id,
      team_id: team.id,
      name: entry.name,
      team: team.details.name,
      still_needed,
    })
  }

  unpaid
}

fn absent_players(db: State) -> List<AbsentPlayer> {
  claim has_all_absent(db, result)

  var absent = List<AbsentPlayer>()
  rows = db.players.all().to_list()
  for done, (id, player) in rows {
    invariant every row in rows[..done] { is_listed_if_absent(db, row.0, absent) }

    prove db.players.row(id) == player
    if player.old_number is some(old_number) and not db.has_ordered(id) {
      absent.push(AbsentPlayer { id, name: player.name, old_number })
    }
  }

  absent.sorted_by(player => unicode.name_key(player.name))
}

fn as_jersey(line: Line, batch: Int) -> Jersey {
  Line { player_id, team, style, size, lettering: printed_name, .. } = line
  Jersey {
    player_id,
    batch,
    team_name: team.details.name,
    colors: team.details.colors,
    style,
    size,
    lettering: printed_name,
  }
}

fn sent_lines(db: State, batch: Int) -> List<Line> {
  claim is_whole_batch(db, batch, result)

  rows = db.jerseys.all_with_key(it => it.batch, batch).to_list()
  prove rows.all_distinct(row => row.0)
  rows.map(((key, jersey)) => sent_line(db, key, jersey))
}

pub fn sent_line(db: State, key: (Text, Number), jersey: Jersey) -> Line {
  claim key == (result.team.id, result.number) and says_the_same(result, jersey)

  (team_id, number) = key
  Line {
    player_id: jersey.player_id,
    player: db.name_of_player(jersey.player_id),
    team: ListedTeam {
      id: team_id,
      details: TeamDetails { name: jersey.team_name, colors: jersey.colors },
    },
    style: jersey.style,
    size: jersey.size,
    lettering: jersey.lettering,
    number,
  }
}

proof fn batch_has_whole_team(
  before: State,
  after: State,
  lines: [Line],
  batch: Int,
  team_id: Str,
) {
  require has_printed(before, after, lines, batch)
  claim if has_whole_team(before, team_id, lines) {
    state.has_printed_whole_team(before, after, team_id)
  }
}

proof fn batch_keeps_numbers(before: State, after: State, lines: [Line], batch: Int, team_id: Str) {
  require has_printed(before, after, lines, batch), every line in lines { is_ready(before, line) }
  require identical(after.players, before.players), after.last_place == before.last_place
  claim if before.has_one_line() { lineup.has_same_numbers(before, after, team_id) }

  if before.has_one_line()
      and lineup.of_team(before, team_id) returns line
      and lineup.of_team(after, team_id) returns _ {
    prove lineup.has_printed_some(before, after, team_id, line)
    lineup.printing_keeps_numbers(before, after, team_id)
  }
}

// ## What the claims mean

// The invariants in rules.stet keep this true.
spec fn has_ordered_styles(db: State) -> Bool {
  every id: Text {
    if db.orders.row(id) is some(order) { db.styles.row(order.style_id) is not none }
  }
}

// The chosen teams' jerseys and held players are as they were seen, the same people are unpaid on
// them, and nobody is newly absent.
spec fn knew_enough(seen: NextBatch, current: NextBatch, team_ids: [Text]) -> Bool {
  seen.lines.filter(line => team_ids.has(line.team.id))
      == current.lines.filter(line => team_ids.has(line.team.id))
    and seen.held.filter(player => team_ids.has(player.team_id))
      == current.held.filter(player => team_ids.has(player.team_id))
    and has_each(seen.unpaid, current.unpaid, team_ids)
    and has_each(current.unpaid, seen.unpaid, team_ids)
    and every player in current.absent { seen.absent.has(player) }
}

spec fn has_all_held(db: State, team_id: Str, held: [HeldPlayer]) -> Bool {
  db.teams.row(team_id) is none or every entry in lineup.of_team(db, team_id) {
    if entry.number is none {
      any player in held { player.id == entry.player_id and player.team_id == team_id }
    }
  }
}

spec fn has_all_unpaid(db: State, team_id: Str, unpaid: [UnpaidPlayer]) -> Bool {
  db.teams.row(team_id) is none or every entry in lineup.of_team(db, team_id) {
    if entry.number is not none and lacks_down_payment(db, entry.player_id) {
      is_among(unpaid, entry.player_id, team_id)
    }
  }
}

spec fn has_each(list: [UnpaidPlayer], players: [UnpaidPlayer], team_ids: [Text]) -> Bool {
  every player in players {
    if team_ids.has(player.team_id) { is_among(list, player.id, player.team_id) }
  }
}

spec fn is_among(unpaid: [UnpaidPlayer], id: Str, team_id: Str) -> Bool {
  any player in unpaid { player.id == id and player.team_id == team_id }
}

spec fn has_all_absent(db: State, absent: [AbsentPlayer]) -> Bool {
  every id: Text { is_listed_if_absent(db, id, absent) }
}

spec fn is_listed_if_absent(db: State, id: Text, absent: [AbsentPlayer]) -> Bool {
  worn = db.players.row(id)?.old_number else return true
  db.orders.row(id) is not none
    or (any key: (Text, Number) { db.jerseys.row(key)?.player_id == id })
    or any player in absent { player.id == id and player.old_number == worn }
}

// The line says just what its player ordered, with the number that they've been given, and
// they've made its down payment.
spec fn is_ready(db: State, line: Line) -> Bool {
  db.orders.row(line.player_id) is some(order)
    and order.team_id == line.team.id
    and teams.is_as_saved(db, line.team)
    and db.styles.row(order.style_id)?.style == line.style
    and not lacks_down_payment(db, line.player_id)
    and order.size == line.size
    and lettering(order.printed_name) == line.lettering
    and any entry in lineup.of_team(db, line.team.id) {
      entry.player_id == line.player_id and entry.number == line.number
    }
}

// Only its held and unpaid players are left out.
spec fn has_whole_team(db: State, team_id: Str, lines: [Line]) -> Bool {
  every entry in lineup.of_team(db, team_id) { has_line_if_ready(db, team_id, entry, lines) }
}

spec fn has_line_if_ready(db: State, team_id: Str, entry: Entry, lines: [Line]) -> Bool {
  if entry.number is some(number) and not lacks_down_payment(db, entry.player_id) {
    any line in lines {
      line.team.id == team_id and line.player_id == entry.player_id and line.number == number
    }
  }
}

// Each line's order has become its jersey, and no other order or jersey has changed.
spec fn has_printed(before: State, after: State, lines: [Line], batch: Int) -> Bool {
  (every line in lines {
    after.jerseys.row((line.team.id, line.number)) is some(jersey)
      and jersey.batch == batch
      and says_the_same(line, jersey)
      and before.jerseys.row((line.team.id, line.number)) is none
      and after.orders.row(line.player_id) is none
  })
    and (every key: (Text, Number) {
      identical(after.jerseys.row(key), before.jerseys.row(key))
        or any line in lines { key == (line.team.id, line.number) }
    })
    and (every id: Text {
      identical(after.orders.row(id), before.orders.row(id))
        or any line in lines { line.player_id == id }
    })
}

spec fn is_whole_batch(db: State, batch: Int, lines: [Line]) -> Bool {
  lines.all_distinct(line => (line.team.id, line.number))
    and (every line in lines {
      db.jerseys.row((line.team.id, line.number)) is some(jersey)
        and jersey.batch == batch
        and says_the_same(line, jersey)
    })
    and (every key: (Text, Number) {
      if db.jerseys.row(key)?.batch == batch {
        any line in lines { key == (line.team.id, line.number) }
      }
    })
}

spec fn says_the_same(line: Line, jersey: Jersey) -> Bool {
  jersey.player_id == line.player_id
    and jersey.team_name == line.team.details.name
    and jersey.colors == line.team.details.colors
    and jersey.style == line.style
    and jersey.size == line.size
    and jersey.lettering == line.lettering
}
