// Scenes of moving between screens.
import test_tabs { css }
import server/scenarios
import ./helpers { add_player, joined, new_league, player_id }
import ./main { play }

with scenarios, test_tabs

test "My jersey opens the first screen" {
  play(() => {
    tab = joined("ana").open_tab("/teams")
    tab.click("My jersey")
    expect tab.address() == "/" and tab.is_visible("Suit up for the season")
  })
}

// Each label is also its screen's title.
table Section | label: Str  | address: Str | is_for_players: Bool {
  jersey      | "My jersey" | "/"          | true
  teams       | "Teams"     | "/teams"     | true
  players     | "Players"   | "/players"   | false
  payments    | "Payments"  | "/payments"  | false
  printing    | "Printing"  | "/printing"  | false
  setup       | "Setup"     | "/setup"     | false
}

test "from each other tab's screen, a tab opens its own and is marked as the current one" {
  set_time_limit(2m)
  (is_organizer, width) = (each(false, true), each(1280, 390))
  sections = Section.all.filter(it => is_organizer or it.is_for_players)
  play(() => {
    league = new_league()
    tab = (if is_organizer { league.organizer } else { joined("ana") }).open_tab("/account")
    tab.resize(width, 800)
    expect tab.texts(css("nav a")) == sections.map(it => Text(it.label))
    for from in sections {
      for to in sections.filter(it => it != from) {
        for section in [from, to] {
          tab.click(css("nav a", text: section.label))
          expect tab.address() == section.address and tab.title() == section.label
          expect tab.texts(css("header nav [aria-current=page]")) == [section.label]
        }
      }
    }
  })
}

// A link loses its address if what fills that in doesn't fit, and nothing shows until it's pressed.
test "every link on every screen has an address" {
  play(() => {
    league = new_league()
    _ = (league.sign_up("ana", [1, 2, 3]), league.send_batch())
    league.set_down_payment(50)
    [ben, _, _, _] =
      ["ben", "cy", "di", "held"].map(name => player_id(league.sign_up(name, [7, 8, 9]))) else never
    _ = add_player(league.organizer, "Jun", 23)
    others: List<Text> = [
      "/order",
      "/account",
      "/people",
      "/teams/{league.tigers}",
      "/players/{ben}",
      "/players/{ben}/order",
      "/payments/{ben}",
      "/printing/1",
    ]

    tab = league.organizer.open_tab("/")
    for address in Section.all.map(it => Text(it.address)) + others {
      tab.visit(address)
      expect tab.count(css("nav a")) == Section.all.size
      expect tab.texts(css("a:not([href])")) == []
    }
  })
}
