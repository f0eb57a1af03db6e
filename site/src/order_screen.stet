// Where a player places or changes their order, or an organizer does that for them.
import editing { Draft }
import router
import ../../src/orders { OrderDetails, PlacedOrder }
import ../../src/progress { PlayerProgress }
import ../../src/styles { ListedStyle }
import ../../src/teams { ListedTeam }
import ./layout { Shell }
import ./order_form { OrderFields }

view OwnOrderScreen() at "/order" in Shell {
  live player = await Server.progress.mine()
  live teams = await Server.teams.list()
  live styles = await Server.styles.list()

  <title>"Your order"</title>
  <h1>"Your order"</h1>
  <Ordering player={@player} teams={@teams} styles={@styles} on.done={router.push("/")}/>
}

view PlayerOrderScreen(id: Text) at "/players/{id}/order" in Shell {
  live player = await Server.progress.of_player(id)
  live teams = await Server.teams.list()
  live styles = await Server.styles.list()

  <title>"Order for {@player.name}"</title>
  <h1>"Order for {@player.name}"</h1>
  <Ordering
    player={@player}
    teams={@teams}
    styles={@styles}
    on.done={router.push("/players/{id}")}
  />
}

view Ordering(player: PlayerProgress, teams: List<ListedTeam>, styles: List<ListedStyle>, on.done) {
  match player.stage {
    :sent(_) => <p class="alert">
      "This jersey has been sent to print, so its order can't be changed."
    </p>
    :waiting(order) => <ChangeOrder
      placed={order.placed}
      player={player}
      teams={teams}
      styles={styles}
      on.done={on.done()}
    />
    :not_ordered if teams.is_empty() or styles.is_empty() => <p class="empty">
      "Orders open once the organizer has listed the teams and styles."
    </p>
    :not_ordered => <NewOrder player={player} teams={teams} styles={styles} on.done={on.done()}/>
  }
}

view NewOrder(player: PlayerProgress, teams: List<ListedTeam>, styles: List<ListedStyle>, on.done) {
  var draft = Draft<OrderDetails>.blank().preset((edit new) => {
    if styles.first() is some(usual) { new.style_id.set(usual.id) }
  })

  <form
    class="order"
    edits={edit @draft}
    key={player.player_id}
    on.submit={
      await Server.orders.place(player.player_id, form)
      await on.done()
    }
  >
    <OrderFields order={edit @draft} player={player} teams={teams} styles={styles}>
      <button class="primary">"Place order"</button>
      <button type="button" class="ghost" on.click={on.done()}>"Back"</button>
    </OrderFields>
  </form>
}

view ChangeOrder(
  placed: PlacedOrder,
  player: PlayerProgress,
  teams: List<ListedTeam>,
  styles: List<ListedStyle>,
  on.done,
) {
  var draft = Draft.of(placed.details)

  <form
    class="order"
    edits={edit @draft}
    key={player.player_id}
    on.submit={
      await Server.orders.change(player.player_id, form)
      await on.done()
    }
  >
    <OrderFields order={edit @draft} player={player} teams={teams} styles={styles}>
      <button class="primary">"Save changes"</button>
      <button type="button" class="ghost" on.click={on.done()}>"Back"</button>
    </OrderFields>
  </form>
}
