expect lettering(" Peñaflor jr. ") == "PEÑAFLOR JR."

test "a printed name takes the names that people have, but nothing that the printer can't set" {
  expect PrintedName.of(each("Peñaflor", "Delos Santos Jr.", "O’Neal", "Jun-Jun", "King 23"))
    is not none
  expect PrintedName.of(each("", " ", "...", "Jun 🏀", "=1+1", "A\nB", "Seventeen letters")) is none
}

test "a name fits if its capitals all show, and there are at most 16" {
  expect fits_on_jersey(each("Ñ", "Delos Santos Jr.", "ß".repeat(8)))
  expect not fits_on_jersey(each("\u{115f}", "A\u{ffa0}B", "{"ß".repeat(8)}a", "ﬃ".repeat(6)))
}

test "every letter can be entered as it is, and in parts if they make a letter again" {
  for code in 0..0x30000 {
    letter: Text = "{Char.of(code) else continue}"
    if not is_printable(letter) { continue }
    expect in_single_letters(letter) == letter
    parts = unicode.nfd(letter)
    if unicode.nfc(parts) == letter and not is_printable(parts) {
      expect in_single_letters(parts) == letter and EnteredName.of(parts.repeat(16)) is not none
      expect EnteredName.of(parts.repeat(17)) is none
    }
  }
}

expect EnteredName.of(each("\u{303}", "q\u{303}", "n\u{303}\u{303}")) is none

test "a name can be entered just when 1 to 16 letters of it would be printed" {
  (before, size, after) = (each(0, 1, 20), each(0..=18), each(0, 1, 20))
  typed = "{" ".repeat(before)}{"ñ".repeat(size)}{" ".repeat(after)}"
  expect (EnteredName.of(typed) is not none) == (1 <= size <= 16)
}

expect EnteredName.of(each("Cruz\n", "\tCruz")) is none
