// A batch that has been sent, as a sheet for the printer.
import locale
import ../../src/batches
import ./layout { Shell }
import ./team_sheet { TeamSheet, Totals, by_team }

view BatchScreen(number: Int) at "/printing/{number}" in Shell {
  live sheet = await Server.batches.sheet(number)

  <title>"Batch {number}"</title>
  <header>
    <hgroup>
      <h1>"Batch {number}"</h1>
      <p>"Sent to print by {@sheet.batch.sent_by} on {locale.date_time(@sheet.batch.sent_at)}"</p>
    </hgroup>
  </header>
  <Totals lines={@sheet.lines}/>
  for group in by_team(@sheet.lines) key group.team.id { <TeamSheet group={group}/> }
}
