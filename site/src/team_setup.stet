// The organizer's list of teams, and the form that adds or edits one.
import calls
import editing { Draft }
import icons { Icon }
import widgets/dialog
import ../../share/kit { Color, Colors }
import ../../src/teams { ListedTeam, TeamDetails }
import ./jersey { Jersey }
import ./layout { Field }

pub view TeamSetup(teams: List<ListedTeam>) {
  var is_adding = false

  <section>
    <header>
      <h2>"Teams"</h2>
      <button on.click={@is_adding = true}><Icon name={icons.plus}/>"Add a team"</button>
    </header>
    if teams.is_empty() {
      <p class="empty">"Add the teams that are playing this season."</p>
    }
    <ul class="list teams">
      for team in teams { <TeamRow team={team}/> }
    </ul>
    if @is_adding { <NewTeam on.close={@is_adding = false}/> }
  </section>
}

view TeamRow(team: ListedTeam) {
  live name = team.details.name
  live colors = team.details.colors
  live decision = calls.deciding_on(team)
  var is_editing = false

  <li>
    <Jersey colors={@colors} pattern={:side_panels} aria-hidden="true"/>
    <div>
      {@name}<small>{@colors.description()}</small>
    </div>
    <button class="ghost icon" aria-label="Edit {@name}" on.click={@is_editing = true}>
      <Icon name={icons.pencil}/>
    </button>
    <button
      class="ghost icon"
      aria-label="Remove {@name}"
      on.click={
        if await dialog.confirm("Remove {@name}?", accept: "Remove", is_destructive: true) {
          await Server.teams.remove(@decision.seen)
        }
      }
    >
      <Icon name={icons.trash}/>
    </button>
    if @is_editing { <TeamEditor team={team} on.close={@is_editing = false}/> }
  </li>
}

view NewTeam(on.close) {
  var draft = Draft<TeamDetails>.blank()
    .preset((edit new) => { new.colors.set(Colors { body: :royal, trim: :gold }) })

  <dialog.Dialog aria-label="New team" on.close={on.close()}>
    <form
      edits={edit @draft}
      key={1}
      on.submit={
        _ = await Server.teams.add(form)
        on.close()
      }
    >
      <h2>"New team"</h2>
      <TeamFields team={edit @draft} on.cancel={on.close()}/>
    </form>
  </dialog.Dialog>
}

view TeamEditor(team: ListedTeam, on.close) {
  var draft = Draft.of(team.details)

  <dialog.Dialog aria-label="Edit team" on.close={on.close()}>
    <form
      edits={edit @draft}
      key={team.id}
      on.submit={
        await Server.teams.update(team.id, form)
        on.close()
      }
    >
      <h2>"Edit team"</h2>
      <TeamFields team={edit @draft} on.cancel={on.close()}/>
    </form>
  </dialog.Dialog>
}

view TeamFields(edit team: Draft<TeamDetails>, on.cancel) {
  if @team.colors.value() is some(colors) {
    <Jersey class="sample" colors={colors} pattern={:side_panels} number={23}/>
  }
  <Field label="Team name" value={edit @team.name} required autofocus/>
  <ColorField label="Jersey color" color={edit @team.colors.body}/>
  <ColorField label="Trim" color={edit @team.colors.trim}/>
  <footer>
    <button class="primary">"Save"</button>
    <button type="button" on.click={on.cancel()}>"Cancel"</button>
  </footer>
}

view ColorField(label: Str, edit color: Draft<Color>) {
  <fieldset class="swatches">
    <legend>{label}</legend>
    for choice in Color.all {
      <input
        type="radio"
        aria-label="{label}: {choice.label}"
        title={choice.label}
        style.background-color={choice.fabric}
        value={choice}
        checked={edit @color}
      />
    }
  </fieldset>
}
