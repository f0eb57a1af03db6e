import test_tabs { css, role }
import server/scenarios
import ./account { joined }
import ./helpers { new_league }
import ./main { play }
import ./numbering { Popular, Request, Signup, requests_of }
import ./state { Jersey, Order, Player }

test "anyone in the league sees who wears what on each team" with scenarios, test_tabs {
  play(() => {
    league = new_league()
    _ = (league.sign_up("ana", [10, 9, 8]), league.send_batch())
    for name in ["ben", "cris", "dino", "eli"] { _ = league.sign_up(name, [30, 9, 0]) }
    tab = joined("fay").open_tab("/teams")
    expect tab.texts(css(".team-card .muted"))
      == ["No orders yet", "1 sent to print, 3 waiting, 1 held"]
    expect tab.is_visible("0 · 9 · 10 · 30")

    tab.click("Tigers")
    expect tab.texts(css(".locker-room b")) == ["dino", "cris", "ana", "ben", "eli"]
    expect tab.texts(css(".locker-room .badge"))
      == ["Waiting", "Waiting", "Sent to print", "Waiting", "Held"]
    expect tab.is_visible(role(:img, "Jersey ANA 10"))
      and tab.is_visible(role(:img, "Jersey BEN 30"))
  })
}

fn save_order(edit db: State, player_id: Str, request: Request, place: Int) {
  db.players.put(player_id, Player { name: "Someone", old_number: request.old_number })
  db.orders.put(player_id, Order {
    team_id: "tigers",
    style_id: "sando",
    size: :medium,
    printed_name: "Cruz",
    wishes: request.wishes,
    place,
  })
}

fn save_jersey(edit db: State, number: Number) {
  db.players.put("veteran", Player { name: "Someone" })
  db.jerseys.put(("tigers", number), Jersey {
    player_id: "veteran",
    batch: 1,
    team_name: "Tigers",
    colors: Colors { body: :red, trim: :white },
    style: Style { name: "Sando", cut: :sleeveless, pattern: :plain, price: 450 },
    size: :medium,
    lettering: "CRUZ",
  })
}

// The player is at `position` in the line, or is new if the line is shorter than that.
test "the number that a player is told to expect is the one that saving gives them" (
  printed: Popular?,
  signups: List<Signup>,
  position: Popular,
  choosing: Signup,
) {
  var db = State {}
  if printed is some(number) { save_jersey(edit db, number) }
  for i, request in requests_of(signups) { save_order(edit db, "{i}", request, i) }
  id: Text = "{position}"
  typed = copy requests_of([choosing])[0]
  old_number = if db.players.get(id) is some(player) { player.old_number } else { typed.old_number }
  expected = outlook_of(db, "tigers", id, old_number).number_for(typed.wishes)

  save_order(edit db, id, Request { wishes: typed.wishes, old_number }, position)
  saved = lineup.of_team(db, "tigers").first_where(entry => entry.player_id == id) else never
  expect saved.number == expected
}
