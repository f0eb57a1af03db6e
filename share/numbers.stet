// Jersey numbers, and a player's wishes for one.

pub const highest_number = 99
pub const wish_count = 3

pub type Number = Int where 0 <= it <= highest_number, "Choose a number from 0 to 99."

// The favorite comes first.
pub type Wishes = List<Number>
  where it.size == wish_count and it[0] != it[1] and it[0] != it[2] and it[1] != it[2],
    "Choose three different numbers."
