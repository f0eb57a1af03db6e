// A team's hundred numbers, and who has each.
import ../../share/numbers { Number, highest_number }
import ../../share/outlook { Holder, Outlook }

// How a number looks on the board.
type Shade = free | own | shared | taken | printed

fn shade(outlook: Outlook, number: Int) -> Shade {
  if outlook.own_number == number { return :own }
  match outlook.holder_of(number)?.hold {
    none => :free
    some(:behind) => :shared
    some(:ahead) | some(:returning) => :taken
    some(:printed) => :printed
  }
}

pub fn why_taken(holder: Holder) -> Text {
  match holder.hold {
    :printed => "Printed for {holder.name}"
    :returning => "{holder.name} wore it last season"
    :ahead => "{holder.name} signed up earlier"
    :behind => "You're ahead of {holder.name}"
  }
}

fn tip(outlook: Outlook, number: Int) -> Text? {
  if outlook.own_number == number { return "Yours if you rank it first" }
  why_taken(try outlook.holder_of(number))
}

// A number that's taken can still be picked, since it may come free. A printed one can't.
pub view NumberBoard(outlook: Outlook, wishes: List<Number>, on.pick: Number, ...div) {
  <div class="board" role="group" aria-label="Numbers" ...>
    for number in 0..=highest_number {
      rank = wishes.find_where(wish => wish == number)
      look = shade(outlook, number)
      <button
        type="button"
        class="plain tile {look.name}"
        aria-label="Number {number}"
        aria-pressed={rank is not none}
        data-rank={rank.map(at => at + 1)}
        data-tip={tip(outlook, number)}
        disabled={look is :printed and rank is none}
        on.click={on.pick(number)}
      >
        "{number}"
      </button>
    }
  </div>
  <ul class="key muted">
    <li><span class="tile free"></span>"Free"</li>
    if outlook.own_number is not none { <li><span class="tile own"></span>"Worn last season"</li> }
    if outlook.holders.any(holder => holder.hold is :behind) {
      <li><span class="tile shared"></span>"With a later signup"</li>
    }
    <li><span class="tile taken"></span>"Taken for now"</li>
    <li><span class="tile printed"></span>"Printed"</li>
  </ul>
}
