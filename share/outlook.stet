// A team's numbers as one player sees them. The page uses this to say what their wishes would get
// them, while they're still choosing.
import ./numbers { Number }

// Why someone has a number. `:behind` is a teammate who signed up after this player, and so would
// have to give it up.
pub type Hold = printed | returning | ahead | behind

pub data Holder { number: Number, name: Text, hold: Hold }

// `own_number` is the player's old number, if ranking it first would get it back.
// `has_own_number` is true if their saved order is doing that.
pub data Outlook {
  holders: List<Holder> = [],
  own_number: Number? = none,
  has_own_number: Bool = false,
}

pub fn Outlook.holder_of(self, number: Int) -> Holder? {
  @holders.first_where(holder => holder.number == number)
}

pub fn Outlook.is_taken(self, number: Int) -> Bool {
  @holder_of(number) is some(holder) and holder.hold is not :behind
}

// A player who gives up their old number may move the teammates ahead of them. Whether those take
// that number, and so free another, depends on their wishes, which the page isn't told. They can't
// move to any number that they've already passed over, so one that's free stays free.
pub fn Outlook.is_unsure(self, wishes: [Number]) -> Bool {
  if not @has_own_number or @own_number == wishes.first() { return false }
  next = wishes.first_where(wish => not @is_out_of_reach(wish)) else return false
  @own_number == next or @is_taken(next)
}

fn Outlook.is_out_of_reach(self, number: Int) -> Bool {
  @holder_of(number) is some(holder) and holder.hold is :printed | :returning
}

// Returns none if none of these wishes can be had, or if it `is_unsure`.
pub fn Outlook.number_for(self, wishes: [Number]) -> Number? {
  favorite = try wishes.first()
  if @own_number == favorite { return favorite }
  if @is_unsure(wishes) { return none }
  wishes.first_where(wish => not @is_taken(wish))
}

// Picks a number, or drops it if it's already picked. With three picked, the new one pushes out
// one that can't be had, or else the last.
pub fn Outlook.toggled(self, wishes: [Number], number: Number) -> List<Number> {
  if wishes.has(number) { return wishes.filter(wish => wish != number) }
  var picked: List<Number> = copy wishes
  if picked.size >= numbers.wish_count {
    hopeless = picked.find_where(wish => @is_taken(wish) and @number_for(wishes) != wish)
    _ = picked.remove(hopeless else (picked.size - 1))
  }

  picked.push(number)
  picked
}
