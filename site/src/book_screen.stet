// One player's page of the book, where an organizer records and voids entries.
import calls { Seen }
import widgets/dialog
import widgets/toasts
import ../../share/money { Kind, Method, pesos }
import ../../src/book { EntryDetails, ListedEntry }
import ./layout { Field, Shell }
import ./statement { BalanceStats, EntryRow, summary }

view BookScreen(id: Text) at "/payments/{id}" in Shell {
  live player = await Server.book.of_player(id)
  live decision = calls.deciding_on(@player.revision)

  fn record(details: EntryDetails) {
    await Server.book.record(@decision.seen, details)
    toasts.show("Recorded a {summary(details)}.", kind: :success)
  }

  fn void(entry: ListedEntry) {
    // allow(unchecked-edit): The question gives their paid, so only a later change matters.
    seen = Seen.of(@player.revision)
    (paid, amount) = (@player.statement.balance.paid, entry.details.amount)
    left = if entry.details.kind is :payment { paid - amount } else { paid + amount }
    if await dialog.confirm(
      "Void this {summary(entry.details)}?",
      "That would take their paid from {pesos(paid)} to {pesos(left)}. The entry stays listed, and this can't be undone.",
      accept: "Void it",
      decline: "Keep it",
      is_destructive: true,
    ) {
      await Server.book.void(seen, entry.id)
    }
  }

  <title>"Payments of {@player.name}"</title>
  <header>
    <h1>{@player.name}</h1>
    <a class="button ghost" href="/players/{id}">"Their jersey"</a>
  </header>
  <BalanceStats balance={@player.statement.balance}/>
  <div class="columns">
    <section>
      <h2>"Entries"</h2>
      if @player.statement.entries.is_empty() { <p class="empty">"Nothing has been recorded."</p> }
      <ul class="list">
        for entry in @player.statement.entries {
          <EntryRow entry={entry}>
            if entry.voided is none {
              <button
                class="ghost"
                aria-label="Void {summary(entry.details)}"
                on.click={await void(entry)}
              >
                "Void"
              </button>
            }
          </EntryRow>
        }
      </ul>
    </section>
    <section>
      <h2>"New entry"</h2>
      <form
        on.submit={
          await record(form)
          form.reset()
        }
      >
        <label>
          "Kind"
          <select name="kind" value="payment">
            for kind in Kind.all { <option value={kind}>{kind.label}</option> }
          </select>
        </label>
        <Field
          label="Amount in pesos"
          name="amount"
          inputmode="numeric"
          autocomplete="off"
          required
        />
        <MethodAndNote/>
        <button class="primary">"Record"</button>
      </form>
    </section>
  </div>
}

pub view MethodAndNote() {
  <label>
    "Method"
    <select name="method" value="cash">
      for method in Method.all { <option value={method}>{method.label}</option> }
    </select>
  </label>
  <Field
    label="Note"
    hint="This is optional. Players can read their notes."
    name="note"
    autocomplete="off"
  />
}
