// Where an organizer lists what players can choose from.
import editing { Draft }
import widgets/toasts
import ../../share/money { Percent }
import ../../src/payments
import ../../src/styles
import ../../src/teams
import ./layout { Field, Shell }
import ./style_setup { StyleSetup }
import ./team_setup { TeamSetup }

view SetupScreen() at "/setup" in Shell {
  live teams = await Server.teams.list()
  live styles = await Server.styles.list()
  live down_payment = await Server.payments.down_payment()

  <title>"Setup"</title>
  <hgroup>
    <h1>"Setup"</h1>
    <p>"Players can order as soon as there's a team and a style."</p>
  </hgroup>
  <div class="columns">
    <TeamSetup teams={@teams}/>
    <StyleSetup styles={@styles}/>
  </div>
  <DownPaymentSetup percent={@down_payment}/>
}

view DownPaymentSetup(percent: Percent) {
  var draft = Draft.of(percent)

  <section>
    <h2>"Down payment"</h2>
    <form
      class="short-form"
      edits={edit @draft}
      key={1}
      on.submit={
        await Server.payments.set_down_payment(form)
        toasts.show("Saved the down payment.", kind: :success)
      }
    >
      <Field
        label="Percentage of the price"
        hint="A batch leaves out each order that has paid less than this, rounded up to a peso."
        inputmode="numeric"
        value={edit @draft}
        required
      />
      <footer><button>"Set the down payment"</button></footer>
    </form>
  </section>
}
