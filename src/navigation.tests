// Scenes of moving between screens.
import test_tabs
import server/scenarios
import ./account { joined }
import ./main { play }

with scenarios, test_tabs

test "My jersey opens the first screen" {
  play(() => {
    tab = joined("ana").open_tab("/teams")
    tab.click("My jersey")
    expect tab.address() == "/" and tab.is_visible("Suit up for the season")
  })
}
