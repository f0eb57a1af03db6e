// What a jersey can look like.
import unicode

// The printer's fabrics. `ink` is the lettering that can be read on each.
pub table Color | label: Str   | fabric: Literal | ink: Literal {
  red           | "Red"        | "#c8202f"       | "#ffffff"
  maroon        | "Maroon"     | "#741a2c"       | "#ffffff"
  orange        | "Orange"     | "#f07c1d"       | "#17181c"
  gold          | "Gold"       | "#f7c325"       | "#17181c"
  green         | "Green"      | "#12753f"       | "#ffffff"
  teal          | "Teal"       | "#0b7c86"       | "#ffffff"
  sky           | "Sky blue"   | "#7cc0ee"       | "#17181c"
  royal         | "Royal blue" | "#1d4bb8"       | "#ffffff"
  navy          | "Navy"       | "#16254f"       | "#ffffff"
  purple        | "Purple"     | "#5a2d91"       | "#ffffff"
  pink          | "Pink"       | "#f49ac1"       | "#17181c"
  black         | "Black"      | "#1d1e23"       | "#ffffff"
  white         | "White"      | "#f8f7f2"       | "#17181c"
}

pub data Colors { body: Color, trim: Color }

pub fn Colors.description(self) -> Text { "{@body.label} with {@trim.label.lower_ascii()} trim" }

pub table Cut   | label: Str {
  sleeveless    | "Sleeveless"
  short_sleeves | "Short sleeves"
  long_sleeves  | "Long sleeves"
}

pub table Pattern | label: Str {
  plain           | "Plain"
  side_panels     | "Side panels"
  hem_stripes     | "Hem stripes"
}

pub type StyleName = Text
  where not it.is_blank() and it.char_count() <= 30, "Enter a name of up to 30 characters."

pub type Pesos = Int where 0 <= it <= 99_999, "Enter whole pesos, from 0 to 99,999."

// Every team's jerseys come in every style, in that team's colors.
pub data Style { name: StyleName, cut: Cut, pattern: Pattern, price: Pesos }

pub fn Style.description(self) -> Text { "{@cut.label}, {@pattern.label.lower_ascii()}" }

pub fn pesos(amount: Int) -> Text {
  if amount < 0 { "-₱{amount.abs().with_commas()}" } else { "₱{amount.with_commas()}" }
}

// Many leagues have a kids' division, which the Y sizes are for.
pub table ShirtSize  | label: Str {
  youth_small        | "YS"
  youth_medium       | "YM"
  youth_large        | "YL"
  extra_small        | "XS"
  small              | "S"
  medium             | "M"
  large              | "L"
  extra_large        | "XL"
  double_extra_large | "2XL"
  triple_extra_large | "3XL"
}

pub type PrintedName = Text
  where it.char_count() <= 16 and is_printable(it), "Use up to 16 letters, such as DELA CRUZ JR."

pub fn is_printable(name: Str) -> Bool {
  var has_letter = false
  for c in name.chars {
    if unicode.is_letter(c) or c.is_digit() {
      has_letter = true
    } else if c is not ' ' | '.' | ',' | '-' | '\'' | '’' {
      return false
    }
  }

  has_letter
}

// A name as it's entered, which may have spaces at either end, and in which an accent may follow
// its letter as a character of its own.
pub type EnteredName = Text
  where PrintedName.of(tidy_name(it)) is not none, "Use up to 16 letters, such as DELA CRUZ JR."

// An entered name as it's counted and saved.
pub fn tidy_name(name: Str) -> Text { in_single_letters(unicode.trim_where(name, c => c == ' ')) }

// A name with no loose accent is left alone, since NFC would take a few letters apart, such as
// U+0958.
fn in_single_letters(name: Str) -> Text {
  if is_printable(name) { name } else { unicode.nfc(name) }
}

// A name as it goes on the cloth.
pub fn lettering(name: Str) -> Text { unicode.upper(name.trim()) }

// A capital may be several letters, as ß is SS, and a few letters show nothing. PrintedName can't
// refuse those, since orders that are already saved may have them.
pub fn fits_on_jersey(name: Str) -> Bool {
  printed = lettering(name)
  for c in printed.chars {
    if unicode.is_default_ignorable(c) { return false }
  }

  printed.char_count() <= 16
}
