// The button that sends a batch, and the question that it asks first.
import calls
import icons { Icon }
import widgets/dialog
import ../../src/batches { AbsentPlayer, CheckedBatch, Line, NextBatch, UnpaidKey }
import ./team_sheet { TeamLines, by_team, jersey_count, team_ids }

// `chosen` has the lines of the teams that are ticked.
pub view SendButton(next: NextBatch, chosen: List<Line>, on.sent: Int) {
  live teams = team_ids(chosen)
  live unpaid = next.unpaid.filter(player => @teams.has(player.team_id))

  // Someone who leaves the list of absent players mustn't stop the batch, so the decision has that
  // list as it was when the button was pressed. The server refuses if anyone has been added since.
  var absent: List<AbsentPlayer> = []
  live decision = calls.deciding_on(CheckedBatch {
    lines: chosen,
    held: next.held.filter(player => @teams.has(player.team_id)),
    unpaid: @unpaid
      .map(it => UnpaidKey { id: it.id, team_id: it.team_id })
      .sorted_by(it => copy it.id),
    absent: @absent,
  })

  fn send() {
    @absent = next.absent
    named = @teams  // The ticked teams that are ready may change while the question is open.
    question: Text = "Send {jersey_count(chosen.size)} to print?"
    if await dialog.confirm(question, what_sending_does(next, named), accept: "Send") {
      number = await Server.batches.send(@decision.seen, named)
      await on.sent(number)
    }
  }

  <button class="primary" disabled={chosen.is_empty()} on.click={await send()}>
    <Icon name={icons.printer}/>
    "Send to print"
  </button>
}

// All that the confirmation says below its question, a sentence at a time.
fn what_sending_does(next: NextBatch, teams: [Text]) -> Text {
  groups = by_team(next.lines)
  sending = groups.filter(group => teams.has(group.team.id))
  later = groups.filter(group => not teams.has(group.team.id))
  unpaid = next.unpaid.filter(player => teams.has(player.team_id))
  unpaid_elsewhere = next.unpaid.size - unpaid.size

  var sentences: List<Text> = ["This batch is for {with_counts(sending)}."]
  if not later.is_empty() { sentences.push("Left for later: {with_counts(later)}.") }
  sentences.push("This can't be undone: nobody can change these jerseys or take their numbers.")
  if not unpaid.is_empty() {
    sentences.push("Left out as unpaid: {unpaid.map(it => "{it.name} ({it.team})").join(", ")}.")
  }

  if unpaid_elsewhere > 0 {
    players_are = unpaid_elsewhere.with_noun("player is", "players are")
    sentences.push("{players_are} unpaid on teams that this batch isn't for.")
  }

  if not next.held.is_empty() {
    sentences.push("{next.held.size.with_noun("held player is", "held players are")} left out.")
  }

  if not next.absent.is_empty() {
    players_havent =
      next.absent.size.with_noun("returning player hasn't", "returning players haven't")
    sentences.push("{players_havent} ordered yet.")
  }

  sentences.join(" ")
}

fn with_counts(groups: [TeamLines]) -> Text {
  groups.map(group => "{group.team.details.name} ({jersey_count(group.lines.size)})").join(", ")
}
