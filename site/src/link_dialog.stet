// Where an organizer says that a player whom they listed has since joined under an account.
import calls
import text_search
import widgets/combobox { Option, SearchableSelect }
import widgets/dialog
import ../../src/players { Linking, ListedPlayer }

pub view LinkDialog(player: ListedPlayer, joined: List<ListedPlayer>, on.close) {
  var typed = ""
  var chosen_id: Text? = none
  live options = joined
    .map(other => Option { value: other.id, label: label_for(other) })
    .filter(option => text_search.contains(option.label, @typed))

  fn choose(joined_id: Text) { @chosen_id = joined_id }

  <dialog.Dialog aria-label="Link to an account" on.close={on.close()}>
    if joined.first_where(other => other.id == @chosen_id) is some(chosen) {
      <ConfirmLink linking={Linking { unlinked: player, joined: chosen }} on.close={on.close()}/>
    } else {
      <form on.submit={choose(form)}>
        <h2>"Link {player.details.name} to an account"</h2>
        <p class="muted">"If they've joined by themselves, they're listed twice."</p>
        <div>
          <label>
            "Their account"
            <SearchableSelect
              name="joined_id"
              options={@options}
              on.search={@typed = value}
              required
            />
          </label>
        </div>
        <footer>
          <button class="primary">"Next"</button>
          <button type="button" on.click={on.close()}>"Cancel"</button>
        </footer>
      </form>
    }
  </dialog.Dialog>
}

// Shows what the account would lose.
view ConfirmLink(linking: Linking, on.close) {
  live decision = calls.deciding_on(linking)
  live listed = linking.unlinked.details
  live own = linking.joined.details

  <form
    on.submit={
      await Server.players.link(@decision.seen)
      on.close()
    }
  >
    <h2>"Link {@listed.name} to {label_for(linking.joined)}?"</h2>
    <p class="muted">
      "This makes the two into one player, who keeps the old number, the order and the payments of both. It can't be undone."
    </p>
    if @own.name != @listed.name {
      <p>"Their name changes from {@own.name} to {@listed.name}."</p>
    }
    if @own.old_number is some(lost) and @listed.old_number is some(kept) and lost != kept {
      <p class="alert warning">"Last season's number changes from {lost} to {kept}."</p>
    }
    <footer>
      <button class="primary">"Link"</button>
      <button type="button" autofocus on.click={on.close()}>"Cancel"</button>
    </footer>
  </form>
}

fn label_for(player: ListedPlayer) -> Text {
  address = player.address else return player.details.name
  "{player.details.name} ({address})"
}
