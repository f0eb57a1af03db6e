// What a jersey can look like.

// The printer's fabrics. `ink` is the lettering that can be read on each.
pub table Color | label: Str   | fabric: Literal | ink: Literal {
  red           | "Red"        | "#c8202f"       | "#ffffff"
  maroon        | "Maroon"     | "#741a2c"       | "#ffffff"
  orange        | "Orange"     | "#f07c1d"       | "#17181c"
  gold          | "Gold"       | "#f7c325"       | "#17181c"
  green         | "Green"      | "#12753f"       | "#ffffff"
  teal          | "Teal"       | "#0b7c86"       | "#ffffff"
  sky           | "Sky blue"   | "#7cc0ee"       | "#17181c"
  royal         | "Royal blue" | "#1d4bb8"       | "#ffffff"
  navy          | "Navy"       | "#16254f"       | "#ffffff"
  purple        | "Purple"     | "#5a2d91"       | "#ffffff"
  pink          | "Pink"       | "#f49ac1"       | "#17181c"
  black         | "Black"      | "#1d1e23"       | "#ffffff"
  white         | "White"      | "#f8f7f2"       | "#17181c"
}

pub data Colors { body: Color, trim: Color }

pub table Cut   | label: Str {
  sleeveless    | "Sleeveless"
  short_sleeves | "Short sleeves"
  long_sleeves  | "Long sleeves"
}

pub table Pattern | label: Str {
  plain           | "Plain"
  side_panels     | "Side panels"
  hem_stripes     | "Hem stripes"
}

pub type StyleName = Text
  where not it.is_blank() and it.char_count() <= 30, "Enter a name of up to 30 characters."

pub type Pesos = Int where 0 <= it <= 99_999, "Enter whole pesos, from 0 to 99,999."

// Every team's jerseys come in every style, in that team's colors.
pub data Style { name: StyleName, cut: Cut, pattern: Pattern, price: Pesos }

pub fn Style.description(self) -> Text { "{@cut.label}, {@pattern.label.lower_ascii()}" }

pub fn pesos(amount: Int) -> Text { "₱{amount.with_commas()}" }
