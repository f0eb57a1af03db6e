// Where an organizer trades a player's number for a teammate's.
import calls { Seen }
import widgets/dialog
import widgets/toasts
import ../../src/swaps { Offer }

pub view SwapDialog(player_id: Text, name: Text, on.close) {
  live offers = Server.swaps.offers(player_id)

  // This is a copy, so that the numbers which are being confirmed can't change on the screen.
  var chosen: Offer? = none

  fn choose(teammate_id: Text) {
    @chosen = @offers?.first_where(offer => offer.swap.teammate.player_id == teammate_id)
  }

  <dialog.Dialog aria-label="Swap number" on.close={on.close()}>
    if @chosen is some(offer) {
      <ConfirmSwap offer={offer} on.back={@chosen = none} on.close={on.close()}/>
    } else {
      <form on.submit={choose(form)}>
        <h2>"Swap {name}'s number"</h2>
        <p class="muted">
          "Both players must be on the same team, with a number that hasn't been sent to print."
        </p>
        if @offers is some(offers) {
          if offers.is_empty() {
            <p class="empty">"There's nobody to swap with."</p>
          } else {
            <label>
              "Teammate"
              <select name="teammate_id" required autofocus>
                <option value="">"Choose a teammate"</option>
                for offer in offers key offer.swap.teammate.player_id {
                  <option value={offer.swap.teammate.player_id}>
                    "{offer.teammate_name} ({offer.swap.teammate.number})"
                  </option>
                }
              </select>
            </label>
          }
        }
        <footer>
          <button class="primary" disabled={@offers?.is_empty() != false}>"Next"</button>
          <button type="button" on.click={on.close()}>"Cancel"</button>
        </footer>
      </form>
    }
  </dialog.Dialog>
}

view ConfirmSwap(offer: Offer, on.back, on.close) {
  live player = offer.swap.player
  live teammate = offer.swap.teammate

  fn swap() {
    // allow(unchecked-edit): No refresh changes the chosen offer, so it's what they read.
    await Server.swaps.make(Seen.of(offer.swap))
    toasts.show(
      "{offer.player_name} now has {@teammate.number}, and {offer.teammate_name} has {@player.number}.",
      kind: :success,
    )
    await on.close()
  }

  <form on.submit={await swap()}>
    <h2>"Swap these numbers?"</h2>
    <ul class="list">
      <Trade name={offer.player_name} has={@player.number} gets={@teammate.number}/>
      <Trade name={offer.teammate_name} has={@teammate.number} gets={@player.number}/>
    </ul>
    <p class="muted">
      "The new number becomes each one's first wish. It's final once it's sent to print."
    </p>
    <footer>
      <button class="primary">"Swap"</button>
      <button type="button" autofocus on.click={on.back()}>"Back"</button>
    </footer>
  </form>
}

view Trade(name: Str, has: Int, gets: Int) {
  <li>
    <div>{name}</div>
    <span>"has " <b class="digits">"{has}"</b> ", gets " <b class="digits">"{gets}"</b></span>
  </li>
}
