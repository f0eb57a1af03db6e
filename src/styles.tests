import test_tabs { css }
import server/scenarios
import ./helpers { add_style, joined, signed_in }
import ./main { play }

with scenarios

test "an organizer adds, edits and removes a style" with test_tabs {
  play(() => {
    tab = signed_in("admin").open_tab("/setup")
    tab.click("Add a style")
    tab.type("Style name", "Warmer")
    tab.type("Cut", "Long sleeves")
    tab.type("Price in pesos", "-5")
    tab.click("Save")
    expect tab.is_visible("Enter whole pesos, from 0 to 99,999.")
    tab.type("Price in pesos", "1200")
    tab.click("Save")
    expect tab.is_visible("₱1,200 · Long sleeves, plain")

    tab.click("Edit Warmer")
    tab.type("Pattern", "Side panels")
    tab.click("Save")
    expect tab.is_visible("₱1,200 · Long sleeves, side panels")

    tab.click("Remove Warmer")
    tab.click("Remove")
    expect tab.count(css(".styles li")) == 0
  })
}

test "two styles can't share a name, and a player can't add one" {
  play(() => {
    organizer = signed_in("admin")
    _ = add_style(organizer, "Sando")
    expect add_style(organizer, "sando") fails e and e.message == "Another style has that name."
    expect add_style(joined("ana"), "Warmer") fails e and e.kind is :forbidden
  })
}
