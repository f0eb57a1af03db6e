import test_tabs { css, role }
import server/scenarios { becomes_true, checkpoint, wait }
import ./helpers {
  add_player, cancel_order, joined, mail_to, new_league, pick, player_id, signed_in,
}
import ./main { play }

with scenarios, test_tabs

test "before there are teams, a player is told to wait and an organizer what to do" {
  play(() => {
    tab = joined("ana").open_tab(each("/", "/order"))
    expect tab.is_visible("Orders open once the organizer has listed the teams and styles.")
    expect signed_in("admin").open_tab("/").is_visible("List the teams and styles")
  })
}

test "a player's screen follows their number from the line to the printer" {
  play(() => {
    league = new_league()
    _ = league.sign_up("ana", [7, 1, 2])
    tab = league.sign_up("ben", [7, 23, 9], size: :large).open_tab("/")
    expect tab.texts(css("h1")) == ["Number 23, for now"]
    expect tab.texts(css(".wish span")) == ["ana signed up earlier", "Yours", "A backup"]
    expect tab.texts(css(".facts dd")) == ["Tigers", "Sando", "L", "₱450", "2"]

    _ = (
      add_player(league.organizer, "Jun", 23, "jun@example.com"),
      league.sign_up("jun", [23, 1, 2]),
    )
    expect becomes_true(15s, () => tab.is_visible("Number 9, for now"))
    expect tab.texts(css(".facts dd")).last() == "2"
    expect tab.texts(css(".wish span"))
      == ["ana signed up earlier", "Jun wore it last season", "Yours"]

    expect signed_in("jun").open_tab("/").has_text(css("main"), "You wore it last season")

    _ = league.send_batch()
    expect becomes_true(15s, () => tab.is_visible("Number 9 is yours"))
    expect tab.is_visible(role(:img, "Jersey BEN 9"))
      and tab.has_text(css("main"), "batch 1, on Mar 1, 2027")
    expect tab.texts(css(".facts dd")) == ["Tigers", "Sando", "L", "₱450"]
    expect not tab.has_text(css("main"), "Change order")
  })
}

test "a held player is told why, and chooses again from what remains" {
  play(() => {
    league = new_league()
    for name in ["ana", "ben", "cris"] { _ = league.sign_up(name, [7, 8, 9]) }
    (dino, _) = (league.sign_up("dino", [9, 8, 7]), league.send_batch())
    tab = dino.open_tab("/")
    expect tab.is_visible("Your three numbers are taken")
    expect tab.texts(css(".wish span"))
      == ["Printed for cris", "Printed for ben", "Printed for ana"]
    tab.click("Choose again")
    pick(tab, [12, 11, 10])
    tab.click("Save changes")
    expect tab.is_visible("Number 12, for now")
  })
}

test "a player cancels, and their number goes to a teammate who was held" {
  play(() => {
    league = new_league()
    players = ["ana", "ben", "cris", "dino"].map(name => league.sign_up(name, [7, 8, 9]))
    tab = players[2].open_tab("/")
    tab.click("Cancel order")
    tab.click("Cancel it")
    expect tab.is_visible("Order your jersey")
    expect players[3].open_tab("/").is_visible("Number 9, for now")
  })
}

test "a held player is told that they'll get a wish that comes free, and they do" {
  play(() => {
    league = new_league()
    players = [
      league.sign_up("ana", [1, 8, 9]),
      league.sign_up("ben", [2, 8, 9]),
      league.sign_up("dan", [3, 8, 9]),
    ]
    tab = league.sign_up("cy", [1, 2, 3]).open_tab("/")
    expect tab.has_text(css("main"), "If one of them comes free, you'll get it")
    expect tab.has_text(css("main"), "If you no longer want a jersey, cancel your order.")
    expect tab.is_visible("Choose again") and tab.is_visible("Cancel order")

    since = checkpoint()
    cancel_order(players[1])
    wait(5m)
    expect tab.is_visible("Number 2, for now")
    expect mail_to("cy", since)
      == ["Your number for Tigers is now 2. It's final once it's sent to print."]
    expect league.send_batch().lines.map(line => "{line.number} {line.lettering}")
      == ["1 ANA", "2 CY", "3 DAN"]
  })
}

test "each screen that explains being held says that a wish can come free, and none denies it" {
  play(() => {
    league = new_league()
    for name in ["ana", "ben", "cris"] { _ = league.sign_up(name, [7, 8, 9]) }
    dino = league.sign_up("dino", [7, 8, 9])
    (team, id) = (league.tigers, player_id(dino))
    screens: List<(Text, Bool)> = [
      ("/", true),
      ("/order", true),
      ("/teams", false),
      ("/teams/{team}", true),
      ("/players", false),
      ("/players/{id}", true),
      ("/players/{id}/order", true),
      ("/printing", true),
    ]

    for (address, explains) in screens {
      is_for_organizers = address.starts_with("/p")
      tab = (if is_for_organizers { league.organizer } else { dino }).open_tab(address)
      expect tab.screen().contains("comes free") == explains
      for paragraph in tab.texts(css("p")) {
        if paragraph.contains("choose again") { expect paragraph.contains("comes free") }
      }
    }
  })
}
