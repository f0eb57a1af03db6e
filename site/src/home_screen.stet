// A player's jersey, as they see it on their first screen, or as an organizer does.
import ../../src/account
import ../../src/progress { PlayerProgress }
import ../../src/styles
import ../../src/teams
import ./jersey { Jersey, league_colors }
import ./layout { Shell }
import ./order_status { Sent, Waiting }
import ./statement { BalanceStats, EntryRow }

view HomeScreen() at "/" in Shell {
  live player = await Server.progress.mine()
  live teams = await Server.teams.list()
  live styles = await Server.styles.list()
  live is_organizer = await Server.account.is_organizer()

  <title>"My jersey"</title>
  match @player.stage {
    :waiting(order) => <Waiting
      order={order}
      still_needed={@player.statement.still_needed}
      edit_at="/order"
    />
    :sent(jersey) => <Sent jersey={jersey}/>
    :not_ordered => <Invitation old_number={@player.old_number}>
      if not @teams.is_empty() and not @styles.is_empty() {
        <a class="button primary" href="/order">"Order your jersey"</a>
      } else if @is_organizer {
        <a class="button primary" href="/setup">"List the teams and styles"</a>
      } else {
        <p class="alert">"Orders open once the organizer has listed the teams and styles."</p>
      }
    </Invitation>
  }
  <OwnPayments player={@player}/>
}

view PlayerScreen(id: Text) at "/players/{id}" in Shell {
  live player = await Server.progress.of_player(id)

  <title>{@player.name}</title>
  <p class="alert">"This is what {@player.name} sees."</p>
  match @player.stage {
    :waiting(order) => <Waiting
      order={order}
      still_needed={@player.statement.still_needed}
      edit_at="/players/{id}/order"
    />
    :sent(jersey) => <Sent jersey={jersey}/>
    :not_ordered => <Invitation old_number={@player.old_number}>
      <a class="button primary" href="/players/{id}/order">"Order for {@player.name}"</a>
    </Invitation>
  }
  <OwnPayments player={@player}/>
}

view OwnPayments(player: PlayerProgress) {
  if player.stage is :not_ordered and player.statement.entries.is_empty() { return }
  <section>
    <hgroup>
      <h2>"Your payments"</h2>
      <p>"Pay any organizer in cash or by GCash, and they'll record it here."</p>
    </hgroup>
    <BalanceStats balance={player.statement.balance}/>
    <ul class="list">
      for entry in player.statement.entries { <EntryRow entry={entry}/> }
    </ul>
  </section>
}

// `children` is the way to order.
view Invitation(old_number: Int?, children: view()) {
  <div class="showcase">
    <div class="court">
      <Jersey
        colors={league_colors}
        pattern={:side_panels}
        lettering="YOU"
        number={old_number}
        unknown="?"
      />
    </div>
    <div class="stack">
      <h1>"Suit up for the season"</h1>
      <ol class="how">
        <li>"Pick your team, your size and the name for your back."</li>
        <li>"Rank three numbers. They go in order of signup, so don't wait."</li>
        <li>"Your number is final once the organizer sends it to the printer."</li>
      </ol>
      if old_number is some(worn) {
        <p class="alert success">
          "Welcome back! Rank {worn} first to keep it, unless a teammate's {worn} has been printed."
        </p>
      } else {
        <p class="muted">
          "Played last season? Ask the organizer to record your old number, and then rank it first to keep it."
        </p>
      }
      <div class="row">children()</div>
    </div>
  </div>
}
