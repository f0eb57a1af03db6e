import ./money { pesos }

// How far along a player's jersey is. `tone` is the class that colors its badge.
pub table Status | label: Str      | tone: Literal {
  not_ordered    | "No order"      | ""
  held           | "Held"          | "danger"
  waiting        | "Waiting"       | "warning"
  printed        | "Sent to print" | "success"
}

// These two are what a player is told, on their screen and by email. `still_needed` is what their
// down payment lacks.
pub fn advice_when_held(still_needed: Int) -> Text {
  outcome = if still_needed > 0 {
    "you'll get it"
  } else {
    "you'll get it and your jersey will be printed"
  }

  "If one of them comes free, {outcome}, unless a teammate ahead of you takes it. You can also choose again, and keep your place in line. If you no longer want a jersey, cancel your order."
}

pub fn reminder_to_pay(still_needed: Int) -> Text {
  "Your down payment needs {pesos(still_needed)} more before your jersey can be printed."
}
