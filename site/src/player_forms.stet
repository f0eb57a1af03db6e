// The forms in which an organizer lists a player, or edits one.
import editing { Draft }
import unicode
import widgets/dialog
import widgets/toasts
import ../../share/numbers { Number }
import ../../src/players { ListedPlayer, PlayerDetails }
import ./layout { Field }

// This stays open after each player, since an organizer has a whole season's list to enter.
pub view NewPlayer(on.close) {
  var draft = Draft<PlayerDetails>.blank()

  <dialog.Dialog aria-label="Add players" on.close={on.close()}>
    <form
      edits={edit @draft}
      key={1}
      on.submit={
        name = @draft.name.text()
        _ = await Server.players.add(form)
        toasts.show("Added {name}.", kind: :success)
        form.reset()
        Window.focus("player-name")
      }
    >
      <h2>"Add players"</h2>
      <PlayerFields player={edit @draft} has_account={false}/>
      <footer>
        <button class="primary">"Add"</button>
        <button type="button" on.click={on.close()}>"Done"</button>
      </footer>
    </form>
  </dialog.Dialog>
}

pub view PlayerEditor(player: ListedPlayer, on.close) {
  var draft = Draft.of(player.details)

  <dialog.Dialog aria-label="Edit player" on.close={on.close()}>
    <form
      edits={edit @draft}
      key={player.id}
      on.submit={
        await Server.players.update(player.id, form)
        on.close()
      }
    >
      <h2>"Edit player"</h2>
      <PlayerFields player={edit @draft} has_account={player.has_account}/>
      <footer>
        <button class="primary">"Save"</button>
        <button type="button" on.click={on.close()}>"Cancel"</button>
      </footer>
    </form>
  </dialog.Dialog>
}

view PlayerFields(edit player: Draft<PlayerDetails>, has_account: Bool) {
  <Field id="player-name" label="Full name" value={edit @player.name} required autofocus/>
  <Field
    label="Last season's number"
    hint="Leave this blank for a new player."
    inputmode="numeric"
    value={edit @player.old_number}
    form-problem={
      if is_double_zero(@player.old_number) {
        "The league has no 00. Choose a number from 0 to 99."
      }
    }
  />
  if not has_account {
    <Field
      label="Email, if they have one"
      hint="When they join with this address, their old number will be waiting."
      type="email"
      value={edit @player.email}
    />
  }
}

// The field reads 00 as 0, which is another jersey's number, so only the page can tell them apart.
fn is_double_zero(field: Draft<Number?>) -> Bool {
  field.value() == some(0) and field.text().chars.list().count(unicode.is_digit) > 1
}
