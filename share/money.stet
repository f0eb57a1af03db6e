// Prices, what goes in the league's book, and what a player owes.

pub type Pesos = Int where 0 <= it <= 99_999, "Enter whole pesos, from 0 to 99,999."
pub type Amount = Int where 1 <= it <= 99_999, "Enter whole pesos, from 1 to 99,999."
pub type Note = Text where it.char_count() <= 100, "Keep the note to 100 characters."
pub type Percent = Int where 0 <= it <= 100, "Enter a whole percentage, from 0 to 100."

pub fn pesos(amount: Int) -> Text {
  if amount < 0 { "-₱{amount.abs().with_commas()}" } else { "₱{amount.with_commas()}" }
}

pub table Kind | label: Str {
  payment      | "Payment"
  refund       | "Refund"
}

pub table Method | label: Str {
  cash           | "Cash"
  gcash          | "GCash"
}

// One player's figures, or a group's.
pub data Balance { price: Int = 0, paid: Int = 0, due: Int = 0, credit: Int = 0 }

pub fn Balance.new(price: Int, paid: Int) -> Balance {
  claim result.price == price and result.paid == paid
  claim result.due - result.credit == price - paid and min(result.due, result.credit) == 0

  Balance { price, paid, due: max(0, price - paid), credit: max(0, paid - price) }
}

pub fn down_payment(price: Int, percent: Percent) -> Int {
  // It's the fewest whole pesos that make up that share.
  claim (result - 1) * 100 < price * percent <= result * 100

  (price * percent).ceil_div(100)
}
