// Where an organizer says that a player whom they listed has since joined under an account.
import calls { Seen }
import text_search
import widgets/combobox { Option, SearchableSelect }
import widgets/dialog
import ../../src/players { ListedPlayer }

pub view LinkDialog(player: ListedPlayer, joined: List<ListedPlayer>, on.close) {
  var typed = ""
  live options = joined
    .map(other => Option { value: other.id, label: label_for(other) })
    .filter(option => text_search.contains(option.label, @typed))
  live decision = calls.deciding_on(player)

  <dialog.Dialog aria-label="Link to an account" on.close={on.close()}>
    <form
      on.submit={
        await Server.players.link(@decision.seen, form)
        on.close()
      }
    >
      <h2>"Link {player.details.name} to an account"</h2>
      <p class="muted">
        "If they've joined by themselves, they're listed twice. This makes the two into one player, who keeps the old number and the order. It can't be undone."
      </p>
      <div>
        <label>
          "Their account"
          <SearchableSelect
            name="joined_id"
            options={@options}
            on.search={@typed = value}
            required
          />
        </label>
      </div>
      <footer>
        <button class="primary">"Link"</button>
        <button type="button" on.click={on.close()}>"Cancel"</button>
      </footer>
    </form>
  </dialog.Dialog>
}

fn label_for(player: ListedPlayer) -> Text {
  address = player.details.email else return player.details.name
  "{player.details.name} ({address})"
}
