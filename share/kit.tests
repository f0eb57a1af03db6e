expect lettering(" Peñaflor jr. ") == "PEÑAFLOR JR."

test "a printed name takes the names that people have, but nothing that the printer can't set" {
  expect PrintedName.of(each("Peñaflor", "Delos Santos Jr.", "O’Neal", "Jun-Jun", "King 23"))
    is not none
  expect PrintedName.of(each("", " ", "...", "Jun 🏀", "=1+1", "A\nB", "Seventeen letters")) is none
}
