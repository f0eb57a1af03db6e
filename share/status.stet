// How far along a player's jersey is. `tone` is the class that colors its badge.
pub table Status | label: Str      | tone: Literal {
  not_ordered    | "No order"      | ""
  held           | "Held"          | "danger"
  waiting        | "Waiting"       | "warning"
  printed        | "Sent to print" | "success"
}

// What a held player is told, on their screen and by email.
pub const advice_when_held = "If one of them comes free, you'll get it and your jersey will be printed, unless a teammate ahead of you takes it. You can also choose again, and keep your place in line. If you no longer want a jersey, cancel your order."
