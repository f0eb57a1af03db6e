// Tells what people would see of a name.
import calls
import unicode

// For a form's field called `name`, whose type has to allow the blank names that are already saved.
pub fn check_shows(name: Str) {
  if not shows_something(name) {
    fail calls.invalid("Enter a name that can be seen.", field: "name")
  }
}

pub fn shows_something(name: Str) -> Bool {
  for c in name.chars {
    if leaves_a_mark(c) { return true }
  }

  false
}

fn leaves_a_mark(c: Char) -> Bool {
  // Unicode counts these as visible, but they're drawn as blanks: an empty Braille cell, an
  // object's placeholder, two hieroglyphic blanks, a Khitan filler and a null notehead.
  is_drawn_blank =
    c is '\u{2800}' | '\u{fffc}' | '\u{13441}' | '\u{13442}' | '\u{16fe4}' | '\u{1d159}'
  unicode.is_printable(c)
    and c != ' '
    and not unicode.is_default_ignorable(c)
    and not is_drawn_blank
}

// For a team's or a style's name. One that's already saved may stay while the rest is edited.
pub fn check_plain_line(name: Str, saved: Text?) {
  if saved != name and not is_plain_line(name) {
    fail calls.invalid("Enter a name with no line break or other control character.", field: "name")
  }
}

// Whether it has no line break, and no other control character.
pub fn is_plain_line(name: Str) -> Bool {
  for c in name.chars {
    if unicode.category(c) is :control | :line_separator | :paragraph_separator { return false }
  }

  true
}

pub fn read_alike(one: Str, other: Str) -> Bool { as_read(one) == as_read(other) }

// A page shows any run of spaces as one, and some characters not at all.
fn as_read(name: Str) -> Text {
  var visible = ""
  for c in name.chars {
    if not unicode.is_default_ignorable(c) { visible.push_char(c) }
  }

  unicode.name_key(unicode.words(visible).join(" "))
}
