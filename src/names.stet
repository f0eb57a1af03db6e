// Tells whether people would read two names as one.
import unicode

pub fn read_alike(one: Str, other: Str) -> Bool { as_read(one) == as_read(other) }

// A page shows any run of spaces as one, and some characters not at all.
fn as_read(name: Str) -> Text {
  var visible = ""
  for c in name.chars {
    if not unicode.is_default_ignorable(c) { visible.push_char(c) }
  }

  unicode.name_key(unicode.words(visible).join(" "))
}
