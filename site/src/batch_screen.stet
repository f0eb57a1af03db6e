// A batch that has been sent, as a sheet for the printer.
import browser { File }
import editing { Draft }
import icons { Icon }
import locale
import widgets/toasts
import ../../src/batches { ListedBatch }
import ./layout { Shell }
import ./sheet_files
import ./team_sheet { TeamSheet, Totals, by_team }

view BatchScreen(number: Int) at "/printing/{number}" in Shell {
  live sheet = await Server.batches.sheet(number)
  live marked = sheet_files.marked_names(@sheet)

  fn copy_message() {
    if await Clipboard.write(sheet_files.as_message(@sheet)) {
      toasts.show("Copied. Paste it into your chat with the printer.", kind: :success)
    } else {
      toasts.show("This browser wouldn't copy it. Download the spreadsheet instead.", kind: :error)
    }
  }

  fn download() {
    Files.download(File([sheet_files.as_csv(@sheet)], "jerseys-batch-{number}.csv"))
  }

  <title>"Batch {number}"</title>
  <header>
    <hgroup>
      <h1>"Batch {number}"</h1>
      <p>
        "Made final by {@sheet.batch.sent_by} on {locale.date_time(@sheet.batch.sent_at)}. "
        <span class="screen-only">"Pass this sheet on to your printer."</span>
      </p>
    </hgroup>
    <div class="row screen-only">
      <button class="primary" on.click={await copy_message()}>
        <Icon name={icons.clipboard_copy}/>"Copy as a message"
      </button>
      <button on.click={download()}><Icon name={icons.download}/>"Spreadsheet"</button>
      <button on.click={Window.print()}><Icon name={icons.printer}/>"Print"</button>
    </div>
  </header>
  if not @marked.is_empty() {
    <div class="alert warning marked screen-only">
      <div>
        <p>
          "The spreadsheet adds a ' to these names, which mustn't be printed. Tell your printer, or give them the message or a printout instead."
        </p>
        <ul>
          for i, marked in @marked key i { <li><b>{marked.name}</b>" ({marked.kind})"</li> }
        </ul>
      </div>
    </div>
  }
  <Totals lines={@sheet.lines}/>
  <PickupForm batch={@sheet.batch}/>
  for group in by_team(@sheet.lines) key group.team.id { <TeamSheet group={group}/> }
}

view PickupForm(batch: ListedBatch) {
  var draft = Draft.of(batch.pickup_note)

  <form
    class="row pickup screen-only"
    edits={edit @draft}
    key={batch.number}
    on.submit={
      await Server.batches.set_pickup_note(batch.number, form)
      toasts.show("Saved. This batch's players will see it, and get an email.", kind: :success)
    }
  >
    <div>
      <label>
        "When the jerseys are back, say where to pick them up"
        <input value={edit @draft} placeholder="Covered court, Saturday from 4 pm"/>
      </label>
    </div>
    <button>"Tell the players"</button>
  </form>
}
