// The organizer's list of styles, and the form that adds or edits one.
import calls
import editing { Draft }
import icons { Icon }
import widgets/dialog
import ../../share/kit { Cut, Pattern, Style }
import ../../share/money { pesos }
import ../../src/styles { ListedStyle }
import ./jersey { Jersey, league_colors }
import ./layout { Field }

pub view StyleSetup(styles: List<ListedStyle>) {
  var is_adding = false

  <section>
    <header>
      <h2>"Styles"</h2>
      <button on.click={@is_adding = true}><Icon name={icons.plus}/>"Add a style"</button>
    </header>
    if styles.is_empty() {
      <p class="empty">"Add the styles that your printer offers."</p>
    }
    <ul class="list styles">
      for listed in styles { <StyleRow listed={listed}/> }
    </ul>
    if @is_adding { <NewStyle on.close={@is_adding = false}/> }
  </section>
}

view StyleRow(listed: ListedStyle) {
  live style = listed.style
  live decision = calls.deciding_on(listed)
  var is_editing = false

  <li>
    <Jersey colors={league_colors} cut={@style.cut} pattern={@style.pattern} aria-hidden="true"/>
    <div>{@style.name}<small>"{pesos(@style.price)} · {@style.description()}"</small></div>
    <button class="ghost icon" aria-label="Edit {@style.name}" on.click={@is_editing = true}>
      <Icon name={icons.pencil}/>
    </button>
    <button
      class="ghost icon"
      aria-label="Remove {@style.name}"
      on.click={
        if await dialog.confirm("Remove {@style.name}?", accept: "Remove", is_destructive: true) {
          await Server.styles.remove(@decision.seen)
        }
      }
    >
      <Icon name={icons.trash}/>
    </button>
    if @is_editing {
      <StyleEditor listed={listed} on.close={@is_editing = false}/>
    }
  </li>
}

view NewStyle(on.close) {
  var draft = Draft<Style>.blank().preset((edit new) => {
    new.cut.set(:sleeveless)
    new.pattern.set(:plain)
  })

  <dialog.Dialog aria-label="New style" on.close={on.close()}>
    <form
      edits={edit @draft}
      key={1}
      on.submit={
        _ = await Server.styles.add(form)
        on.close()
      }
    >
      <h2>"New style"</h2>
      <StyleFields style={edit @draft} on.cancel={on.close()}/>
    </form>
  </dialog.Dialog>
}

view StyleEditor(listed: ListedStyle, on.close) {
  var draft = Draft.of(listed.style)

  <dialog.Dialog aria-label="Edit style" on.close={on.close()}>
    <form
      edits={edit @draft}
      key={listed.id}
      on.submit={
        await Server.styles.update(listed.id, form)
        on.close()
      }
    >
      <h2>"Edit style"</h2>
      <p class="muted">"This changes the orders that are waiting, but not those sent to print."</p>
      <StyleFields style={edit @draft} on.cancel={on.close()}/>
    </form>
  </dialog.Dialog>
}

view StyleFields(edit style: Draft<Style>, on.cancel) {
  <Jersey
    class="sample"
    colors={league_colors}
    cut={@style.cut.value() else :sleeveless}
    pattern={@style.pattern.value() else :plain}
    number={23}
  />
  <Field label="Style name" value={edit @style.name} required autofocus/>
  <label>
    "Cut"
    <select value={edit @style.cut}>
      for cut in Cut.all { <option value={cut}>{cut.label}</option> }
    </select>
  </label>
  <label>
    "Pattern"
    <select value={edit @style.pattern}>
      for pattern in Pattern.all { <option value={pattern}>{pattern.label}</option> }
    </select>
  </label>
  <Field label="Price in pesos" inputmode="numeric" value={edit @style.price} required/>
  <footer>
    <button class="primary">"Save"</button>
    <button type="button" on.click={on.cancel()}>"Cancel"</button>
  </footer>
}
