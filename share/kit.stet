// What a jersey can look like.
import ./money { Pesos }
import ./names { TeamOrStyleName }

// The printer's fabrics. `ink` is the lettering that can be read on each.
pub table Color | label: Str   | fabric: Literal | ink: Literal {
  red           | "Red"        | "#c8202f"       | "#ffffff"
  maroon        | "Maroon"     | "#741a2c"       | "#ffffff"
  orange        | "Orange"     | "#f07c1d"       | "#17181c"
  gold          | "Gold"       | "#f7c325"       | "#17181c"
  green         | "Green"      | "#12753f"       | "#ffffff"
  teal          | "Teal"       | "#0b7c86"       | "#ffffff"
  sky           | "Sky blue"   | "#7cc0ee"       | "#17181c"
  royal         | "Royal blue" | "#1d4bb8"       | "#ffffff"
  navy          | "Navy"       | "#16254f"       | "#ffffff"
  purple        | "Purple"     | "#5a2d91"       | "#ffffff"
  pink          | "Pink"       | "#f49ac1"       | "#17181c"
  black         | "Black"      | "#1d1e23"       | "#ffffff"
  white         | "White"      | "#f8f7f2"       | "#17181c"
}

pub data Colors { body: Color, trim: Color }

pub fn Colors.description(self) -> Text { "{@body.label} with {@trim.label.lower_ascii()} trim" }

pub table Cut   | label: Str {
  sleeveless    | "Sleeveless"
  short_sleeves | "Short sleeves"
  long_sleeves  | "Long sleeves"
}

pub table Pattern | label: Str {
  plain           | "Plain"
  side_panels     | "Side panels"
  hem_stripes     | "Hem stripes"
}

// Every team's jerseys come in every style, in that team's colors.
pub data Style { name: TeamOrStyleName, cut: Cut, pattern: Pattern, price: Pesos }

pub fn Style.description(self) -> Text { "{@cut.label}, {@pattern.label.lower_ascii()}" }

// Many leagues have a kids' division, which the Y sizes are for.
pub table ShirtSize  | label: Str {
  youth_small        | "YS"
  youth_medium       | "YM"
  youth_large        | "YL"
  extra_small        | "XS"
  small              | "S"
  medium             | "M"
  large              | "L"
  extra_large        | "XL"
  double_extra_large | "2XL"
  triple_extra_large | "3XL"
}
