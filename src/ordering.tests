// Scenes of the order form.
import test_tabs { BrowserTab, css, role }
import server/scenarios { TestClient, becomes_true, wait }
import ../share/kit { Color }
import ./helpers { add_player, fill_in, joined, new_league, numbers_of, pick, waiting_order }
import ./main { play }
import ./progress

with scenarios, test_tabs

test "a player orders, and sees their jersey as they fill in the form" {
  play(() => {
    (league, ana) = (new_league(), joined("ana"))
    tab = ana.open_tab("/order")
    tab.click("Place order")
    expect tab.is_visible("Choose a team.")
    fill_in(tab, "Peña", [0, 8])
    expect tab.is_visible(role(:img, "Jersey PEÑA 0"))
    expect tab.attribute(css(".preview .cloth:nth-child(2)"), "fill") == Color.red.fabric
    tab.click("Place order")
    expect tab.is_visible("Choose three different numbers.")
    pick(tab, [99])
    tab.click("Place order")
    expect tab.address() == "/"
    expect waiting_order(ana).placed.details == league.order("Peña", [0, 8, 99], size: :extra_large)
  })
}

test "a pasted ñ in two parts is counted and printed as one letter" {
  (pasted, printed) =
    each((Text("Pen\u{303}a"), Text("PE\u{d1}A")), ("n\u{303}".repeat(16), "\u{d1}".repeat(16)))
  play(() => {
    league = new_league()
    tab = joined("ana").open_tab("/order")
    fill_in(tab, "n\u{303}".repeat(17), [1, 2, 3])
    tab.click("Place order")
    expect tab.is_visible("Use up to 16 letters, such as DELA CRUZ JR.")

    tab.type("Name on the back", pasted)
    expect tab.texts(css(".preview .lettering")) == [printed]
    tab.click("Place order")
    expect league.send_batch().lines.map(line => copy line.lettering) == [printed]
  })
}

test "a space at either end of a name doesn't count toward its 16 letters" {
  (name, is_change) = (each("Dela Cruz Santos ", " Dela Cruz Santos"), each(false, true))
  play(() => {
    league = new_league()
    tab = (if is_change { league.sign_up("ana", [1, 2, 3]) } else { joined("ana") }).open_tab(
      "/order"
    )
    if not is_change { fill_in(tab, "Ana", [1, 2, 3]) }
    for typed in ["Dela Cruz Santosa", "   ", name] {
      tab.type("Name on the back", typed)
      tab.click(if is_change { "Save changes" } else { "Place order" })
      expect tab.is_visible("Use up to 16 letters, such as DELA CRUZ JR.") == (typed != name)
    }

    expect league.send_batch().lines.map(line => copy line.lettering) == ["DELA CRUZ SANTOS"]
  })
}

test "the board shows a latecomer what's printed, what's taken and what they'd get" {
  play(() => {
    league = new_league()
    _ = (league.sign_up("ana", [7, 1, 2]), league.send_batch(), league.sign_up("ben", [8, 1, 2]))
    _ = (
      add_player(league.organizer, "Jun", 23, "jun@example.com"),
      league.sign_up("jun", [23, 1, 2]),
    )
    tab = joined("cris").open_tab("/order")
    fill_in(tab, "Cris", [23, 8, 9])
    expect tab.texts(css(".board .printed")) == ["7"] and tab.is_disabled("Number 7")
    expect tab.texts(css(".board .taken")) == ["8", "23"]
    expect tab.texts(css(".wish span"))
      == ["Jun wore it last season", "ben signed up earlier", "Yours"]
    expect tab.is_visible("As things stand, this gets number 9.")

    _ = league.sign_up("dino", [9, 1, 2])
    expect becomes_true(15s, () => tab.has_text(css(".preview"), "would be held out of the batch"))
    tab.click("Eagles")
    expect tab.count(css(".board .free")) == 100
  })
}

test "a returning player is told to rank their number first, and drags it there" {
  play(() => {
    league = new_league()
    ana = league.sign_up("ana", [23, 1, 2])
    _ = add_player(league.organizer, "Jun", 23, "jun@example.com")
    jun = joined("jun")
    tab = jun.open_tab("/order")
    fill_in(tab, "Reyes", [5, 23, 6])
    expect tab.is_visible("Rank 23 first to keep last season's number.")
    expect tab.texts(css(".board .own")) == ["23"]
    tab.press_in(css(".ranking li:nth-child(2) button:first-child"), "space")
    tab.press("up")
    tab.press("space")
    expect tab.texts(css(".wish b")) == ["23", "5", "6"]
    expect tab.is_visible("Yours, from last season")
    tab.click("Place order")
    expect numbers_of([ana, jun]) == [1, 23]
  })
}

test "a player who gives up their old number isn't shown who wants it, or told a guess" {
  play(() => {
    league = new_league()
    (ana, ben) = (league.sign_up("ana", [23, 1, 2]), league.sign_up("ben", [1, 5, 6]))
    _ = add_player(league.organizer, "Jun", 23, "jun@example.com")
    jun = league.sign_up("jun", [23, 8, 9])
    tab = jun.open_tab("/order")
    expect tab.texts(css(".board .taken")) == ["1", "5"]
    expect tab.attribute("Number 1", "data-tip") == "ana signed up earlier"
    pick(tab, [23])
    expect tab.is_visible("As things stand, this gets number 8.")

    pick(tab, [8, 9, 5, 8, 9])
    expect tab.has_text(css(".preview"), "You'll see what you get once you save.")
    expect tab.texts(css(".wish span")) == ["ben signed up earlier", "A backup", "A backup"]
    tab.click("Save changes")
    expect numbers_of([ana, ben, jun]) == [23, 1, 5]
  })
}

test "a player who gives up their old number gets a forecast where the board settles it" {
  (wishes, forecast, saved) = each(
    ([7, 8, 9], "As things stand, this gets number 8.", some(8)),
    ([7, 9, 23], "As things stand, this gets number 9.", some(9)),
    ([7, 23, 9], "You'll see what you get once you save.", some(23)),
    ([7, 5, 6], "this order would be held out of the batch", none),
  )

  play(() => {
    league = new_league()
    for (name, worn) in [("jun", 23), ("ana", 7), ("cy", 5), ("di", 6)] {
      _ = add_player(league.organizer, name, worn, "{name}@example.com")
    }

    jun = league.sign_up("jun", [23, 1, 2])
    _ = (league.sign_up("ana", [7, 1, 2]), league.sign_up("cy", [5, 1, 2]))
    _ = (league.sign_up("di", [6, 1, 2]), league.sign_up("bo", [8, 1, 2]))
    tab = jun.open_tab("/order")
    pick(tab, [23, 1, 2])
    pick(tab, wishes)
    expect tab.has_text(css(".preview"), forecast)
    tab.click("Save changes")
    expect waiting_order(jun).number == saved
  })
}

test "a player is told whose number they'd take, and that a new team means a new place in line" {
  play(() => {
    league = new_league()
    (ana, ben) = (league.sign_up("ana", [1, 2, 3]), league.sign_up("ben", [7, 8, 9]))
    tab = ana.open_tab("/order")
    tab.click("Eagles")
    expect tab.is_visible("Changing teams puts this order at the back of the line.")
    tab.click("Tigers")
    expect tab.texts(css(".board .shared")) == ["7"]
    pick(tab, [1, 2, 3, 7, 4, 5])
    expect tab.texts(css(".wish span")) == ["Yours, ahead of ben", "A backup", "A backup"]
    tab.click("Save changes")
    expect numbers_of([ana, ben]) == [7, 8]
  })
}

test "an order that's overtaken by a batch is refused, and keeps what was typed" {
  play(() => {
    league = new_league()
    _ = league.sign_up("ana", [7, 1, 2])
    ben = joined("ben")
    tab = ben.open_tab("/order")
    fill_in(tab, "Ben", [7, 8, 9])
    tab.set_network(:late_request(5s))
    tab.click("Place order")
    _ = league.send_batch()
    wait(30s)
    expect tab.has_text(css("form"), "Number 7 has been sent to print.")
    expect ben.send(Server.progress.mine()).stage is :not_ordered
    expect tab.value("Name on the back") == "Ben"
  })
}

// Dino's three wishes have been printed. Returns his form.
fn held_after_printing() -> (TestClient, BrowserTab) {
  league = new_league()
  for name in ["ana", "ben", "cris"] { _ = league.sign_up(name, [7, 8, 9]) }
  (dino, _) = (league.sign_up("dino", [7, 8, 9]), league.send_batch())
  (copy dino, dino.open_tab("/order"))
}

test "a forecast doesn't hide that a printed wish has to be dropped" {
  play(() => {
    (_, tab) = held_after_printing()
    pick(tab, [12])
    expect tab.is_visible("As things stand, this gets number 12.")
    expect tab.is_visible("New wishes can't be saved until you drop each printed number: 8, 9.")
  })
}

test "the form warns of just the new wishes that saving refuses, and the rest get their forecast" {
  replaced = each(1..=3)
  play(() => {
    (dino, tab) = held_after_printing()
    pick(tab, [12, 11, 10][..replaced])
    is_warned = tab.has_text(css(".preview"), "can't be saved")
    expect tab.is_visible("As things stand, this gets number 12.")
    tab.click("Save changes")
    expect numbers_of([dino]) == if is_warned { [none] } else { [12] }
  })
}

test "an order is placed once, whatever the network does" {
  play(() => {
    (_, ana) = (new_league(), joined("ana"))
    tab = ana.open_tab("/order")
    fill_in(tab, "Ana", [7, 8, 9])
    tab.set_network(each(:lost_request(1), :lost_reply(1), :repeat(5s)))
    tab.click("Place order")
    wait(45s)
    expect tab.address() == "/" and numbers_of([ana]) == [7]
  })
}
