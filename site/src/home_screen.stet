// A player's jersey, as they see it on their first screen, or as an organizer does.
import ../../src/account
import ../../src/progress { PlayerProgress }
import ../../src/styles
import ../../src/teams
import ./jersey { Jersey, league_colors }
import ./layout { Shell }
import ./order_status { Sent, Waiting }
import ./statement { BalanceStats, EntryRow }
import ./swap_dialog { SwapDialog }

view HomeScreen() at "/" in Shell {
  live player = await Server.progress.mine()
  live teams = await Server.teams.list()
  live styles = await Server.styles.list()
  live is_organizer = await Server.account.is_organizer()

  <title>"My jersey"</title>
  <Progress player={@player} edit_at="/order" is_organizer={@is_organizer}>
    if not @teams.is_empty() and not @styles.is_empty() {
      <a class="button primary" href="/order">"Order your jersey"</a>
    } else if @is_organizer {
      <a class="button primary" href="/setup">"List the teams and styles"</a>
    } else {
      <p class="alert">"Orders open once the organizer has listed the teams and styles."</p>
    }
  </Progress>
}

view PlayerScreen(id: Text) at "/players/{id}" in Shell {
  live player = await Server.progress.of_player(id)
  live is_organizer = await Server.account.is_organizer()

  <title>{@player.name}</title>
  <p class="alert">"This is what {@player.name} sees."</p>
  <Progress player={@player} edit_at="/players/{id}/order" is_organizer={@is_organizer}>
    <a class="button primary" href="/players/{id}/order">"Order for {@player.name}"</a>
  </Progress>
}

// `children` is the way to order.
view Progress(player: PlayerProgress, edit_at: Href, is_organizer: Bool, children: view()) {
  // The dialog is drawn here, so that it can still say why if the order is printed or canceled.
  var is_swapping = false

  match player.stage {
    :waiting(order) => <Waiting
      order={order}
      still_needed={player.statement.still_needed}
      edit_at={edit_at}
      may_swap={is_organizer}
      on.swap={@is_swapping = true}
    />
    :sent(jersey) => <Sent jersey={jersey}/>
    :not_ordered => <Invitation old_number={player.old_number}>children()</Invitation>
  }
  <OwnPayments player={player}/>
  if @is_swapping {
    <SwapDialog player_id={player.player_id} name={player.name} on.close={@is_swapping = false}/>
  }
}

view OwnPayments(player: PlayerProgress) {
  if player.stage is :not_ordered and player.statement.entries.is_empty() { return }
  <section>
    <hgroup>
      <h2>"Your payments"</h2>
      <p>"Pay any organizer in cash or by GCash, and they'll record it here."</p>
    </hgroup>
    <BalanceStats balance={player.statement.balance}/>
    <ul class="list">
      for entry in player.statement.entries { <EntryRow entry={entry}/> }
    </ul>
  </section>
}

// `children` is the way to order.
view Invitation(old_number: Int?, children: view()) {
  <div class="showcase">
    <div class="court">
      <Jersey
        colors={league_colors}
        pattern={:side_panels}
        lettering="YOU"
        number={old_number}
        unknown="?"
      />
    </div>
    <div class="stack">
      <h1>"Suit up for the season"</h1>
      <ol class="how">
        <li>"Pick your team, your size and the name for your back."</li>
        <li>"Rank three numbers. They go in order of signup, so don't wait."</li>
        <li>"Your number is final once the organizer sends it to the printer."</li>
      </ol>
      if old_number is some(worn) {
        <p class="alert success">
          "Welcome back! Rank {worn} first to keep it, unless a teammate's {worn} has been printed."
        </p>
      } else {
        <p class="muted">
          "Played last season? Ask the organizer to record your old number, and then rank it first to keep it."
        </p>
      }
      <div class="row">children()</div>
    </div>
  </div>
}
