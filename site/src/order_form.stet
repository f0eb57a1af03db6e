// The form for a new order or a change to one, beside a picture of the jersey.
import editing { Draft }
import ../../share/kit { ShirtSize }
import ../../share/money { pesos }
import ../../share/names { lettering, tidy_name }
import ../../share/numbers { Number, wish_count }
import ../../share/outlook { Outlook }
import ../../share/status { reminder_to_pay }
import ../../src/orders { OrderDetails }
import ../../src/progress { PlayerProgress }
import ../../src/rosters
import ../../src/styles { ListedStyle }
import ../../src/teams { ListedTeam }
import ./jersey { Jersey, league_colors }
import ./layout { Field }
import ./wish_picker { WishPicker, picked_numbers }

// `children` is the form's buttons.
pub view OrderFields(
  edit order: Draft<OrderDetails>,
  player: PlayerProgress,
  teams: List<ListedTeam>,
  styles: List<ListedStyle>,
  children: view(),
) {
  live team = teams.first_where(it => it.id == @order.team_id.text())
  live style = styles.first_where(it => it.id == @order.style_id.text())?.style
  live colors = @team?.details.colors else league_colors
  live outlook = Server.rosters.outlook_for(player.player_id, @order.team_id.text())
  live picked = picked_numbers(@order.wishes)
  live still_needed =
    money.down_payment(@style?.price else 0, player.down_payment) - player.statement.balance.paid
  live number = @outlook?.number_for(@picked)

  <div class="fields">
    <fieldset class="choices">
      <legend>"Team"</legend>
      for choice in teams {
        <label class="choice">
          <input
            type="radio"
            aria-label={choice.details.name}
            value={choice.id}
            checked={edit @order.team_id}
            required
          />
          <Jersey colors={choice.details.colors} pattern={:side_panels} aria-hidden="true"/>
          <span>{choice.details.name}</span>
        </label>
      }
    </fieldset>
    if player.stage is :waiting(saved) and saved.team.id != @order.team_id.text() {
      <p class="alert warning">"Changing teams puts this order at the back of the line."</p>
    }
    <fieldset class="choices">
      <legend>"Style"</legend>
      for choice in styles {
        <label class="choice">
          <input
            type="radio"
            aria-label={choice.style.name}
            value={choice.id}
            checked={edit @order.style_id}
            required
          />
          <Jersey
            colors={@colors}
            cut={choice.style.cut}
            pattern={choice.style.pattern}
            aria-hidden="true"
          />
          <span>{choice.style.name}<small>{pesos(choice.style.price)}</small></span>
        </label>
      }
    </fieldset>
    <fieldset class="sizes">
      <legend>"Size " <small class="muted">"Y sizes are for kids"</small></legend>
      for size in ShirtSize.all {
        <label class="choice">
          <input type="radio" value={size} checked={edit @order.size} required/>
          {size.label}
        </label>
      }
    </fieldset>
    <Field
      label="Name on the back"
      class="printed-name"
      autocomplete="off"
      value={edit @order.printed_name}
      required
    />
    <fieldset class="numbers">
      <legend>"Three numbers, favorite first"</legend>
      if @team is none {
        <p class="muted">"Choose a team to see which of its numbers are free."</p>
      } else {
        <WishPicker wishes={edit @order.wishes} loaded={@outlook}/>
      }
    </fieldset>
  </div>
  <aside class="card stack preview">
    <div class="court">
      <Jersey
        colors={@colors}
        cut={@style?.cut else :sleeveless}
        pattern={@style?.pattern else :plain}
        lettering={lettering(tidy_name(@order.printed_name.text()))}
        number={@number}
        unknown="?"
      />
    </div>
    <div role="status" class="stack">
      if @team is not none and @outlook is some(known) {
        <Forecast outlook={known} picked={@picked}/>
      }
      if @still_needed > 0 { <p class="alert">{reminder_to_pay(@still_needed)}</p> }
    </div>
    <div class="buttons">children()</div>
  </aside>
}

view Forecast(outlook: Outlook, picked: List<Number>) {
  if outlook.own_number is some(own) and picked.first() != own {
    <p class="alert">"Rank {own} first to keep last season's number."</p>
  }
  if outlook.number_for(picked) is some(number) {
    <p class="forecast">"As things stand, this gets " <b>"number {number}"</b> "."</p>
  } else if outlook.is_unsure(picked) {
    <p class="alert warning">
      "Your first wish is taken, and giving up your old number may move your teammates. You'll see what you get once you save."
    </p>
  } else if picked.size == wish_count {
    <p class="alert warning">
      "All three are taken, so this order would be held out of the batch, unless one comes free."
    </p>
  }

  printed = picked.filter(wish => outlook.holder_of(wish)?.hold == some(:printed))

  if not printed.is_empty() {
    <p class="alert warning">
      "New wishes can't be saved until you drop each printed number: {printed.map(wish => "{wish}").join(", ")}."
    </p>
  }
}
