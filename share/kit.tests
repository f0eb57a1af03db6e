expect lettering(" Peñaflor jr. ") == "PEÑAFLOR JR."

test "a printed name takes the names that people have, but nothing that the printer can't set" {
  expect PrintedName.of(each("Peñaflor", "Delos Santos Jr.", "O’Neal", "Jun-Jun", "King 23"))
    is not none
  expect PrintedName.of(each("", " ", "...", "Jun 🏀", "=1+1", "A\nB", "Seventeen letters")) is none
}

test "a name fits if its capitals all show, and there are at most 16" {
  expect fits_on_jersey(each("Ñ", "Delos Santos Jr.", "ß".repeat(8)))
  expect not fits_on_jersey(each("\u{115f}", "A\u{ffa0}B", "{"ß".repeat(8)}a", "ﬃ".repeat(6)))
}
