// Where a player picks and ranks their three numbers.
import editing { Draft }
import icons { Icon }
import extra/sortable { Sortable }
import ../../share/numbers { Number, Wishes, wish_count }
import ../../share/outlook { Outlook }
import ./number_board { NumberBoard, why_taken }

table ordinal(rank: Int) -> Str {
  0    => "1st"
  1    => "2nd"
  else => "3rd"
}

// What becomes of one of a player's wishes.
fn verdict(outlook: Outlook, wishes: [Number], wish: Number) -> Text {
  holder = outlook.holder_of(wish)
  if outlook.number_for(wishes) == wish {
    if wishes[0] == wish and outlook.own_number == wish { return "Yours, from last season" }
    return if holder is some(other) { "Yours, ahead of {other.name}" } else { "Yours" }
  }

  if outlook.is_taken(wish) and holder is some(other) { why_taken(other) } else { "A backup" }
}

pub fn picked_numbers(wishes: Draft<Wishes>) -> List<Number> {
  wishes.filter_map(wish => wish.value())
}

pub view WishPicker(edit wishes: Draft<Wishes>, loaded: Outlook?) {
  live outlook = loaded else Outlook {}
  live picked = picked_numbers(@wishes)

  fn rank(numbers: List<Number>) {
    @wishes.clear()
    for number in numbers { @wishes.push(Draft.of(number)) }
  }

  fn move_wish(move: sortable.Move<Int>) {
    var ranked = copy @picked
    move.apply(edit ranked, wish => wish)
    rank(ranked)
  }

  <NumberBoard
    outlook={@outlook}
    wishes={@picked}
    aria-busy={loaded is none}
    on.pick={rank(@outlook.toggled(@picked, value))}
  />
  <div class="ranking" tabindex="-1" form-part={edit @wishes}>
    <Sortable
      items={@picked}
      id={wish => Int(wish)}
      name={wish => "Number {wish}"}
      label="Your wishes"
      on.move={move_wish(value)}
    >
      view row(wish) {
        <WishLine outlook={loaded} wishes={@picked} wish={wish}>
          <button
            type="button"
            class="ghost icon"
            aria-label="Drop {wish}"
            on.click={rank(@outlook.toggled(@picked, wish))}
          >
            <Icon name={icons.x}/>
          </button>
        </WishLine>
      }
    </Sortable>
    for missing in @picked.size..wish_count {
      <p class="blank-wish muted">"Tap your {ordinal(missing)} choice on the board."</p>
    }
  </div>
}

// `outlook` is none while it's loading.
pub view WishLine(outlook: Outlook?, wishes: List<Number>, wish: Number, children: view()) {
  <div class="wish" class.granted={outlook?.number_for(wishes) == wish}>
    <small class="muted">{ordinal(wishes.find(wish) else 0)}</small>
    <b>"{wish}"</b>
    <span>
      if outlook is some(known) { {verdict(known, wishes, wish)} }
    </span>
    children()
  </div>
}
