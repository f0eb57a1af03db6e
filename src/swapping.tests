// Scenes of the dialog in which an organizer swaps two numbers.
import calls { Edit }
import test_tabs { BrowserTab, becomes_true, css }
import server/scenarios { TestClient, checkpoint, wait }
import ./helpers {
  League, ana_and_ben, cancel_order, change_order, invited, mail_to, new_league, numbers_of, pay,
  place_order, player_id, player_named, set_old_number, standing_of, waiting_order,
}
import ./main { play }
import ./players { PlayerDetails }
import ./rosters

with scenarios, test_tabs

fn open_order(league: League, player: TestClient) -> BrowserTab {
  league.organizer.open_tab("/players/{player_id(player)}")
}

fn pick(tab: BrowserTab, teammate: Str) {
  tab.type("Teammate", teammate)
  tab.click("Next")
}

// Opens the confirmation for Ana and Ben.
fn confirming(league: League, ana: TestClient) -> BrowserTab {
  tab = open_order(league, ana)
  tab.click("Swap number")
  pick(tab, "ben (10)")
  tab
}

fn trades(tab: BrowserTab) -> List<Text> {
  tab.texts(css("dialog li > *")).chunks(2).map(parts => parts.join(" "))
}

test "an organizer picks a teammate and confirms, and a lost reply doesn't swap them twice" {
  is_reply_lost = each(false, true)
  play(() => {
    (league, ana, ben) = ana_and_ben()
    _ = league.sign_up("cy", [1, 2, 3])
    tab = open_order(league, ana)
    tab.click("Swap number")
    expect tab.texts(css("option")) == ["Choose a teammate", "cy (1)", "ben (10)"]
    pick(tab, "ben (10)")
    expect trades(tab) == ["ana has 7, gets 10", "ben has 10, gets 7"]
    expect numbers_of([ana, ben]) == [7, 10]
    if is_reply_lost { tab.set_network(:lost_reply(1)) }
    tab.click("Swap")
    expect becomes_true(15s, () => tab.is_visible("ana now has 10, and ben has 7."))
    wait(1m)
    expect tab.count(css("dialog")) == 0 and tab.is_visible("Number 10, for now")
    expect standing_of([ana, ben]) == [(10, [10, 7, 8]), (7, [7, 10, 11])]
  })
}

test "only an organizer gets the button, and only on an order that has a waiting number" {
  play(() => {
    league = new_league()
    league.set_down_payment(100)
    [ana, ben, cy, held] =
      ["ana", "ben", "cy", "di"].map(name => league.sign_up(name, [7, 8, 9])) else never
    for address in ["/", "/players/{player_id(ana)}"] {
      expect not ana.open_tab(address).is_visible("Swap number")
    }

    for player in [ben, cy] { pay(league.organizer, player_id(player), 450) }
    _ = league.send_batch()
    for player in [ben, held, league.organizer] {
      expect not open_order(league, player).is_visible("Swap number")
    }

    tab = open_order(league, ana)
    tab.click("Swap number")
    expect tab.is_visible("There's nobody to swap with.") and tab.is_disabled("Next")
  })
}

test "an organizer can swap their own number, and only their teammate is emailed" {
  play(() => {
    ((league, ana, _), (mae, _)) = (ana_and_ben(), invited("mae", :organizer))
    place_order(mae, league.order("mae", [0, 1, 2]))
    (tab, since) = (mae.open_tab("/"), checkpoint())
    tab.click("Swap number")
    pick(tab, "ana (7)")
    tab.click("Swap")
    wait(3m)
    expect numbers_of([mae, ana]) == [7, 0]
    expect ["mae", "ana"].map(name => mail_to(name, since).size) == [0, 1]
  })
}

table Upset   | reason: Str {
  new_wishes  | "ben's wishes have changed"
  new_backup  | "ana's wishes have changed"
  new_number  | "ben now has 11"
  new_team    | "ben is now on another team"
  ben_cancels | "ben's order has been canceled"
  ana_cancels | "ana's order has been canceled"
  batch       | "ana's jersey has been sent to print"
  third_claim | "10 wouldn't go to ana but to cy"
}

test "a swap is refused, with the reason, if either player has changed since the confirmation" {
  set_time_limit(5m)
  (upset, has_page_heard) = (each(Upset.all), each(true, false))
  play(() => {
    (league, ana, ben) = ana_and_ben()
    _ = league.sign_up("cy", [10, 20, 21])
    tab = confirming(league, ana)
    if not has_page_heard { tab.set_network(:offline) }
    match upset {
      :new_wishes => change_order(ben, order => { order.wishes = [11, 12, 13] })
      :new_backup => change_order(ana, order => { order.wishes = [7, 8, 1] })
      :new_number => set_old_number(league.organizer, "cy", 10)
      :new_team => change_order(ben, order => { order.team_id = league.eagles })
      :ben_cancels => cancel_order(ben)
      :ana_cancels => cancel_order(ana)
      :batch => { _ = league.send_batch() }
      :third_claim => for name in ["ben", "cy"] { set_old_number(league.organizer, name, 10) }
    }

    before = ana.send(Server.rosters.list())
    wait(15s)
    tab.set_network(:ok)
    for _ in 0..2 {
      tab.click("Swap")
      expect tab.has_text(css("dialog"), upset.reason)
      expect trades(tab) == ["ana has 7, gets 10", "ben has 10, gets 7"]
      expect ana.send(Server.rosters.list()) == before
    }
  })
}

test "after a refusal, the organizer can go back and confirm the new numbers" {
  has_page_heard = each(true, false)
  play(() => {
    (league, ana, ben) = ana_and_ben()
    tab = confirming(league, ana)
    if not has_page_heard { tab.set_network(:offline) }
    change_order(ben, order => { order.wishes = [11, 12, 13] })
    wait(15s)
    tab.set_network(:ok)
    tab.click("Swap")
    expect numbers_of([ana, ben]) == [7, 11]
    tab.click("Back")
    pick(tab, "ben (11)")
    expect trades(tab) == ["ana has 7, gets 11", "ben has 11, gets 7"]
    tab.click("Swap")
    expect numbers_of([ana, ben]) == [11, 7]
  })
}

test "a new size, name or payment doesn't stop a swap, and is kept" {
  play(() => {
    (league, ana, ben) = ana_and_ben()
    (organizer, tab) = (league.organizer, confirming(league, ana))
    change_order(ben, order => { (order.size, order.printed_name) = (:extra_large, "Benjie") })
    listed = player_named(organizer, "ana")
    renaming = Edit.of(listed.details, PlayerDetails { ..listed.details, name: "Ana Cruz" })
    _ = organizer.send(Server.players.update(listed.id, renaming))
    pay(organizer, listed.id, 100)
    wait(15s)
    tab.click("Swap")
    expect numbers_of([ana, ben]) == [10, 7]
    expect waiting_order(ben).placed.details
      == league.order("Benjie", [7, 10, 11], size: :extra_large)
  })
}

test "the dialog fits a phone, even with the longest name" {
  play(() => {
    (league, ana, _) = ana_and_ben()
    name = "W".repeat(100)
    id = league.list_and_order(name, league.order("W", [1, 2, 3]))
    (tab, other) = (league.organizer.open_tab("/players/{id}"), open_order(league, ana))
    for (screen, teammate) in [(tab, Text("ana (7)")), (other, Text("{name} (1)"))] {
      screen.resize(360, 740)
      screen.click("Swap number")
      expect not screen.overflows_horizontally(css("dialog"))
      pick(screen, teammate)
      expect not screen.overflows_horizontally(css("dialog"))
    }
  })
}
