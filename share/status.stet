// How far along a player's jersey is. `tone` is the class that colors its badge.
pub table Status | label: Str      | tone: Literal {
  not_ordered    | "No order"      | ""
  held           | "Held"          | "danger"
  waiting        | "Waiting"       | "warning"
  printed        | "Sent to print" | "success"
}
