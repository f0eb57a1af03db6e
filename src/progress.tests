import test_tabs { css, role }
import server/scenarios { becomes_true }
import ./account { joined, signed_in }
import ./helpers { cancel_order, new_league }
import ./main { play }
import ./ordering { pick }
import ./players { add_player }

with scenarios, test_tabs

test "before there are teams, a player is told to wait and an organizer what to do" {
  play(() => {
    tab = joined("ana").open_tab(each("/", "/order"))
    expect tab.is_visible("Orders open once the organizer has listed the teams and styles.")
    expect signed_in("admin").open_tab("/").is_visible("List the teams and styles")
  })
}

test "a player's screen follows their number from the line to the printer" {
  play(() => {
    league = new_league()
    _ = league.sign_up("ana", [7, 1, 2])
    tab = league.sign_up("ben", [7, 23, 9], size: :large).open_tab("/")
    expect tab.texts(css("h1")) == ["Number 23, for now"]
    expect tab.texts(css(".wish span")) == ["ana signed up earlier", "Yours", "A backup"]
    expect tab.texts(css(".facts dd")) == ["Tigers", "Sando", "L", "₱450", "2"]

    _ = (
      add_player(league.organizer, "Jun", 23, "jun@example.com"),
      league.sign_up("jun", [23, 1, 2]),
    )
    expect becomes_true(15s, () => tab.is_visible("Number 9, for now"))
    expect tab.texts(css(".facts dd")).last() == "2"
    expect tab.texts(css(".wish span"))
      == ["ana signed up earlier", "Jun wore it last season", "Yours"]

    expect signed_in("jun").open_tab("/").has_text(css("main"), "You wore it last season")

    _ = league.send_batch()
    expect becomes_true(15s, () => tab.is_visible("Number 9 is yours"))
    expect tab.is_visible(role(:img, "Jersey BEN 9"))
      and tab.has_text(css("main"), "batch 1, on Mar 1, 2027")
    expect tab.texts(css(".facts dd")) == ["Tigers", "Sando", "L", "₱450"]
    expect not tab.has_text(css("main"), "Change order")
  })
}

test "a held player is told why, and chooses again from what remains" {
  play(() => {
    league = new_league()
    for name in ["ana", "ben", "cris"] { _ = league.sign_up(name, [7, 8, 9]) }
    (dino, _) = (league.sign_up("dino", [9, 8, 7]), league.send_batch())
    tab = dino.open_tab("/")
    expect tab.is_visible("Your three numbers are taken")
    expect tab.texts(css(".wish span"))
      == ["Printed for cris", "Printed for ben", "Printed for ana"]
    tab.click("Choose again")
    pick(tab, [12, 11, 10])
    tab.click("Save changes")
    expect tab.is_visible("Number 12, for now")
  })
}

test "a player cancels, and their number goes to a teammate who was held" {
  play(() => {
    league = new_league()
    players = ["ana", "ben", "cris", "dino"].map(name => league.sign_up(name, [7, 8, 9]))
    tab = players[2].open_tab("/")
    tab.click("Cancel order")
    tab.click("Cancel it")
    expect tab.is_visible("Order your jersey")
    expect players[3].open_tab("/").is_visible("Number 9, for now")
  })
}
