// The rules for names: a player's, a team's, a style's, and the one on the back of a jersey. A form
// shows the message that follows each `where`.
import calls
import unicode

// ## Players, and any name that has to show

pub type PlayerName = Text
  where not it.is_blank() and it.char_count() <= 100, "Enter a name of up to 100 characters."

// For a form's field called `name`, whose type has to allow the blank names that are already saved.
pub fn check_shows(name: Str) {
  if not shows_something(name) {
    fail calls.invalid("Enter a name that can be seen.", field: "name")
  }
}

pub fn shows_something(name: Str) -> Bool {
  for c in name.chars {
    if leaves_a_mark(c) { return true }
  }

  false
}

fn leaves_a_mark(c: Char) -> Bool {
  // Unicode counts these as visible, but they're drawn as blanks: an empty Braille cell, an
  // object's placeholder, two hieroglyphic blanks, a Khitan filler and a null notehead.
  is_drawn_blank =
    c is '\u{2800}' | '\u{fffc}' | '\u{13441}' | '\u{13442}' | '\u{16fe4}' | '\u{1d159}'
  unicode.is_printable(c)
    and c != ' '
    and not unicode.is_default_ignorable(c)
    and not is_drawn_blank
}

// ## Teams and styles

pub type TeamOrStyleName = Text
  where not it.is_blank() and it.char_count() <= 30, "Enter a name of up to 30 characters."

// For a form's field called `name`. `saved` is the name that's being edited, if any, and `others`
// has those of the rest of its kind. `noun` is "team" or "style".
pub fn check_team_or_style(name: Str, saved: Text?, others: [Text], noun: Str) {
  check_shows(name)

  // One that's already saved may stay while the colors or the price are edited.
  if saved != name and not is_plain_line(name) {
    fail calls.invalid("Enter a name with no line break or other control character.", field: "name")
  }

  reading = as_read(name)
  if others.any(other => as_read(other) == reading) {
    fail calls.invalid("Another {noun} has that name.", field: "name")
  }
}

// Whether it has no line break, and no other control character.
pub fn is_plain_line(name: Str) -> Bool {
  for c in name.chars {
    if unicode.category(c) is :control | :line_separator | :paragraph_separator { return false }
  }

  true
}

// A page shows any run of spaces as one, and some characters not at all.
fn as_read(name: Str) -> Text {
  var visible = ""
  for c in name.chars {
    if not unicode.is_default_ignorable(c) { visible.push_char(c) }
  }

  unicode.name_key(unicode.words(visible).join(" "))
}

// ## The back of a jersey

pub type PrintedName = Text
  where it.char_count() <= 16 and is_printable(it), "Use up to 16 letters, such as DELA CRUZ JR."

pub fn is_printable(name: Str) -> Bool {
  var has_letter = false
  for c in name.chars {
    if unicode.is_letter(c) or c.is_digit() {
      has_letter = true
    } else if c is not ' ' | '.' | ',' | '-' | '\'' | '’' {
      return false
    }
  }

  has_letter
}

// A name as it's entered, which may have spaces at either end, and in which an accent may follow
// its letter as a character of its own.
pub type EnteredName = Text
  where PrintedName.of(tidy_name(it)) is not none, "Use up to 16 letters, such as DELA CRUZ JR."

// An entered name as it's counted and saved. This drops only spaces, so that a name with a tab or a
// line break at one end is refused.
pub fn tidy_name(name: Str) -> Text { in_single_letters(unicode.trim_where(name, c => c == ' ')) }

// A name with no loose accent is left alone, since NFC would take a few letters apart, such as
// U+0958.
fn in_single_letters(name: Str) -> Text {
  if is_printable(name) { name } else { unicode.nfc(name) }
}

// A name as it goes on the cloth. This has to trim too, since an order that an older release saved
// may still have spaces at either end.
pub fn lettering(name: Str) -> Text { unicode.upper(name.trim()) }

// A capital may be several letters, as ß is SS, and a few letters show nothing. PrintedName can't
// refuse those, since orders that are already saved may have them.
pub fn fits_on_jersey(name: Str) -> Bool {
  printed = lettering(name)
  for c in printed.chars {
    if unicode.is_default_ignorable(c) { return false }
  }

  printed.char_count() <= 16
}
