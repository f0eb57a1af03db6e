// Where an order stands, and why it got the number that it did.
import calls
import locale
import widgets/dialog
import ../../share/kit { ShirtSize, Style }
import ../../share/money { pesos }
import ../../share/names { lettering }
import ../../share/status { advice_when_held, reminder_to_pay }
import ../../src/orders
import ../../src/progress { SentJersey, WaitingOrder }
import ../../src/teams { ListedTeam }
import ./jersey { Jersey }
import ./wish_picker { WishLine }

pub view Waiting(order: WaitingOrder, still_needed: Int, edit_at: Href, may_swap: Bool, on.swap) {
  live details = order.placed.details
  live decision = calls.deciding_on(order.placed)

  fn cancel() {
    detail = "Its number goes to whoever is next, and a new order starts at the back of the line."
    if await dialog.confirm(
      "Cancel this order?",
      detail,
      accept: "Cancel it",
      decline: "Keep it",
      is_destructive: true,
    ) {
      await Server.orders.cancel(@decision.seen)
    }
  }

  <div class="showcase">
    <Court
      team={order.team}
      style={order.style}
      name={lettering(@details.printed_name)}
      number={order.number}
    />
    <div class="stack">
      if order.number is some(number) {
        <span class="badge warning">
          if still_needed > 0 {
            "Waiting for its down payment"
          } else {
            "Waiting for the next batch"
          }
        </span>
        <h1>"Number {number}, for now"</h1>
        <p class="muted">
          if order.outlook.own_number == number and @details.wishes[0] == number {
            "You wore it last season and ranked it first. It's final once it's sent to print."
          } else {
            "Until it's sent to print, a returning player or an earlier signup could still claim it. You'd then get your next wish that's free."
          }
        </p>
      } else {
        <span class="badge danger">"Held out of the batch"</span>
        <h1>"Your three numbers are taken"</h1>
        <p class="muted">{advice_when_held(still_needed)}</p>
      }
      if still_needed > 0 {
        <p class="alert warning">{reminder_to_pay(still_needed)}</p>
      }
      <ol class="wishes">
        for wish in @details.wishes {
          <li><WishLine outlook={copy order.outlook} wishes={@details.wishes} wish={wish}/></li>
        }
      </ol>
      <div class="row">
        <a class="button primary" href={edit_at}>
          if order.number is none { "Choose again" } else { "Change order" }
        </a>
        if may_swap and order.number is not none {
          <button on.click={on.swap()}>"Swap number"</button>
        }
        <button class="ghost" on.click={await cancel()}>"Cancel order"</button>
      </div>
      <Facts team={order.team} style={order.style} size={@details.size}>
        <div><dt>"Place in line"</dt><dd>"{order.position}"</dd></div>
      </Facts>
    </div>
  </div>
}

pub view Sent(jersey: SentJersey) {
  live line = jersey.line

  <div class="showcase">
    <Court team={@line.team} style={@line.style} name={@line.lettering} number={@line.number}/>
    <div class="stack">
      <span class="badge success">"Sent to print"</span>
      <h1>"Number {@line.number} is yours"</h1>
      <p class="muted">
        "It went to the printer in batch {jersey.batch}, on {locale.moment_date(jersey.sent_at)}. Nobody else on your team can take it."
      </p>
      if not jersey.pickup_note.is_blank() {
        <p class="alert success">"Ready for pickup: {jersey.pickup_note}"</p>
      }
      <Facts team={@line.team} style={@line.style} size={@line.size}/>
    </div>
  </div>
}

view Court(team: ListedTeam, style: Style, name: Str, number: Int?) {
  <div class="court">
    <Jersey
      colors={team.details.colors}
      cut={style.cut}
      pattern={style.pattern}
      lettering={name}
      number={number}
      unknown="?"
    />
  </div>
}

view Facts(team: ListedTeam, style: Style, size: ShirtSize, children: view()) {
  <dl class="facts">
    <div><dt>"Team"</dt><dd><a href="/teams/{team.id}">{team.details.name}</a></dd></div>
    <div><dt>"Style"</dt><dd>{style.name}</dd></div>
    <div><dt>"Size"</dt><dd>{size.label}</dd></div>
    <div><dt>"Price"</dt><dd>{pesos(style.price)}</dd></div>
    children()
  </dl>
}
