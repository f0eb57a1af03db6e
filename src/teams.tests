import test_tabs { css }
import server/scenarios
import ./helpers { add_style, add_team, joined, signed_in }
import ./main { play }

with scenarios

test "an organizer adds, edits and removes a team" with test_tabs {
  play(() => {
    tab = signed_in("admin").open_tab("/setup")
    tab.click("Add a team")
    tab.type("Team name", "Tigers")
    tab.click("Jersey color: Maroon")
    tab.click("Save")
    expect tab.is_visible("Maroon with gold trim")

    tab.click("Edit Tigers")
    tab.type("Team name", "Eagles")
    tab.click("Trim: White")
    tab.click("Save")
    expect tab.is_visible("Maroon with white trim")

    tab.click("Remove Eagles")
    tab.click("Remove")
    expect tab.count(css(".teams li")) == 0
  })
}

test "two teams can't share a name, however it's typed" with test_tabs {
  play(() => {
    organizer = signed_in("admin")
    _ = add_team(organizer, "Tigers")
    tab = organizer.open_tab("/setup")
    tab.click("Add a team")
    tab.type("Team name", " TIGERS ")
    tab.click("Save")
    expect tab.is_visible("Another team has that name.")
  })
}

test "two teams can't have names that only differ by a space that doesn't show" {
  play(() => {
    organizer = signed_in("admin")
    _ = add_team(organizer, "Red Lions")
    expect add_team(organizer, each("Red  Lions", "Red\u{a0}Lions", "Red Lions\u{200b}")) fails e
      and e.message == "Another team has that name."
  })
}

test "a player sees the teams in order of name, and can't add one" {
  play(() => {
    (organizer, ana) = (signed_in("admin"), joined("ana"))
    _ = (add_team(organizer, "Tigers"), add_team(organizer, "eagles"))
    expect ana.send(Server.teams.list()).map(team => "{team.details.name}") == ["eagles", "Tigers"]
    expect add_team(ana, "Sharks") fails e and e.kind is :forbidden
  })
}

// What may be typed or pasted around a word, and whether a reader sees a space there.
table Gap     | typed: Str   | shows: Bool {
  nothing     | ""           | false
  zero_width  | "\u{200b}"   | false
  soft_hyphen | "\u{ad}"     | false
  direction   | "\u{200e}"   | false
  space       | " "          | true
  two_spaces  | "  "         | true
  no_break    | "\u{a0}"     | true
  wide_space  | "\u{3000}"   | true
  mixed       | " \u{200b} " | true
}

table Spelling | typed: Str    | has_tilde: Bool {
  plain        | "Nino"        | false
  tilde        | "Niño"        | true
  capitals     | "NIÑO"        | true
  two_parts    | "Nin\u{303}o" | true
}

data TypedName { start: Gap, middle: Gap, word: Spelling, end: Gap }

fn TypedName.text(self) -> Text {
  "{@start.typed}Santo{@middle.typed}{@word.typed}{@end.typed}"
}

test "a team's or a style's name is refused just when it reads the same as another's" (
  first: TypedName,
  second: TypedName,
) {
  reads_the_same =
    first.middle.shows == second.middle.shows and first.word.has_tilde == second.word.has_tilde
  play(() => {
    organizer = signed_in("admin")
    _ = (add_team(organizer, first.text()), add_style(organizer, first.text()))
    expect (add_team(organizer, second.text()) fails _) == reads_the_same
    expect (add_style(organizer, second.text()) fails _) == reads_the_same
  })
}
