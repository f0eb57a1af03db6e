// Scenes of choosing the teams that a batch is for.
import test_tabs { css }
import server/scenarios
import ./account { joined }
import ./batches { summary }
import ./book { pay }
import ./helpers { new_league, place_order, player_id }
import ./main { play }
import ./orders { OrderDetails }

with scenarios, test_tabs

test "a team that's unticked stays so through Back and a reload, and isn't printed" {
  play(() => {
    league = new_league()
    league.set_down_payment(50)
    (organizer, ana, eli) = (league.organizer, league.sign_up("ana", [7, 8, 9]), joined("eli"))
    place_order(eli, OrderDetails { ..league.order("eli", [7, 8, 9]), team_id: league.eagles })
    _ = league.sign_up("ben", [10, 11, 12])
    for player in [ana, eli] { pay(organizer, player_id(player), 450) }

    tab = organizer.open_tab("/printing")
    tab.click("Include Eagles")
    tab.click("ben")
    tab.type("Amount in pesos", "450")
    tab.click("Record")
    tab.back()
    expect tab.is_checked("Include Tigers") and not tab.is_checked("Include Eagles")
    tab.reload()
    expect tab.is_checked("Include Tigers") and not tab.is_checked("Include Eagles")

    tab.click("Send to print")
    expect tab.has_text(
      css("dialog"),
      "This batch is for Tigers (2 jerseys). Left for later: Eagles (1 jersey).",
    )
    tab.click("Send")
    expect summary(organizer.send(Server.batches.sheet(1))) == ["Tigers 7 ANA", "Tigers 10 BEN"]
    tab.click("Printing")
    expect tab.is_checked("Include Eagles")
  })
}
