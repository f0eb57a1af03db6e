// Scenes of checking a batch and sending it.
import test_tabs { css }
import server/scenarios { becomes_true, wait }
import ./batches
import ./helpers {
  add_player, add_style, add_team, busy_league, change_order, joined, new_league, pay, player_id,
  two_teams,
}
import ./main { play }

with scenarios, test_tabs

test "an organizer checks a batch, leaves a team for later, and sends the rest" {
  play(() => {
    tab = busy_league().organizer.open_tab("/printing")
    expect tab.texts(css(".stats dd")) == ["4", "2", "₱2,050"]
    expect tab.texts(css("td .digits")) == ["7", "7", "9", "10"]
    expect tab.texts(css(".cutting li"))
      == ["Warmer (sleeveless, plain): 1 × M", "Sando (sleeveless, plain): 1 × S, 2 × L"]
    expect tab.texts(css(".held a")) == ["dino"] and tab.is_visible("Tigers · wanted 9, 7, 10")
    expect tab.texts(css(".absent a")) == ["Jun Reyes"] and tab.texts(css(".absent b")) == ["23"]

    tab.click("Include Eagles")
    expect tab.texts(css(".stats dd")) == ["3", "1", "₱1,350"]
    tab.click("Send to print")
    expect tab.is_visible("Send 3 jerseys to print?")
    expect tab.has_text(
      css("dialog"),
      "1 held player is left out. 1 returning player hasn't ordered yet.",
    )
    tab.click("Send")
    expect tab.address() == "/printing/1"
    expect tab.texts(css("td .digits")) == ["7", "9", "10"]
    expect tab.texts(css(".named b")) == ["ANA", "CRIS", "BEN"]
    expect tab.texts(css(".named small")) == ["ana", "cris", "ben"]
    expect tab.texts(css("td.sheet-size")) == ["L", "L", "S"]
      and tab.count(css("td", text: "Sando")) == 3

    tab.click("Printing")
    expect tab.texts(css("h1")) == ["Batch 2"] and tab.texts(css(".stats dd")) == ["1", "1", "₱700"]
    expect tab.texts(css(".sent small")) == ["3 jerseys · Mar 1, 2027"]
  })
}

test "the confirmation says what's sent, what's left for later and who is left out" {
  play(() => {
    league = new_league()
    league.set_down_payment(50)
    (organizer, sharks) = (league.organizer, add_team(league.organizer, "Sharks"))
    tigers = ["Ana", "Ben", "Cy", "Di"].map(name => league.sign_up(name, [7, 8, 9]))
    eagles =
      ["Eli", "Fe", "Gil", "Hal"].map(name => league.sign_up(name, [7, 8, 9], team: league.eagles))
    ivy = league.sign_up("Ivy", [7, 8, 9], team: sharks)
    for payer in [tigers[0], tigers[1], eagles[0], ivy] { pay(organizer, player_id(payer), 450) }
    _ = (add_player(organizer, "Jun", 23), add_player(organizer, "Rey", 24))

    tab = organizer.open_tab("/printing")
    tab.click("Include Eagles")
    tab.click("Send to print")
    expect tab.is_visible("Send 3 jerseys to print?")
    expect tab.is_visible(
      "This batch is for Sharks (1 jersey), Tigers (2 jerseys). Left for later: Eagles (1 jersey). This can't be undone: nobody can change these jerseys or take their numbers. Left out as unpaid: Cy (Tigers). 2 players are unpaid on teams that this batch isn't for. 2 held players are left out. 2 returning players haven't ordered yet."
    )
  })
}

test "a batch isn't sent if an order changes while the organizer is confirming" {
  play(() => {
    league = new_league()
    ana = league.sign_up("ana", [7, 8, 9])
    tab = league.organizer.open_tab("/printing")
    tab.click("Send to print")
    change_order(ana, order => { order.printed_name = "Ana Banana" })
    expect becomes_true(15s, () => tab.has_text(css("main"), "ANA BANANA"))
    tab.click("Send")
    expect tab.has_text(css("body"), "changed since")
    expect league.organizer.send(Server.batches.list()).is_empty()

    tab.click("Send to print")
    tab.click("Send")
    expect tab.address() == "/printing/1"
  })
}

test "a batch isn't sent if there's a new warning while the organizer is confirming" {
  play(() => {
    league = new_league()
    for name in ["ana", "ben", "cris"] { _ = league.sign_up(name, [7, 8, 9]) }
    tab = league.organizer.open_tab("/printing")
    tab.click("Send to print")
    if each(true, false) {
      _ = add_player(league.organizer, "Jun Reyes", 7)
    } else {
      _ = league.sign_up("dino", [7, 8, 9])
    }

    expect becomes_true(15s, () => tab.count(css(".absent, .held")) == 1)
    tab.click("Send")
    expect league.organizer.send(Server.batches.list()).is_empty()
    expect tab.has_text(css("body"), "changed since")

    tab.click("Send to print")
    tab.click("Send")
    expect tab.address() == "/printing/1"
  })
}

test "a batch is sent whatever happens on a team that isn't ticked" {
  has_page_heard = each(true, false)
  play(() => {
    (league, _, ben) = two_teams()
    _ = add_player(league.organizer, "Rey", 23, "rey@example.com")
    tab = league.organizer.open_tab("/printing")
    tab.click("Include Eagles")
    tab.click("Send to print")
    if not has_page_heard { tab.set_network(:offline) }
    change_order(ben, order => { order.size = :large })
    eagle = league.order("Cruz", [7, 8, 9], team: league.eagles)
    for name in ["Cris", "Dino", "Eli"] { _ = league.list_and_order(name, eagle) }  // Eli is held.
    _ = league.sign_up("rey", [23, 1, 2], team: league.eagles)
    wait(15s)
    expect tab.count(css(".held")) == if has_page_heard { 1 } else { 0 }

    tab.set_network(:ok)
    tab.click("Send")
    expect tab.address() == "/printing/1" and tab.texts(css(".named b")) == ["ANA"]
  })
}

test "a team that first orders while the organizer is confirming isn't printed" {
  play(() => {
    league = new_league()
    _ = league.sign_up("ana", [7, 8, 9])
    tab = league.organizer.open_tab("/printing")
    tab.click("Send to print")
    eagle = league.order("Cruz", [7, 8, 9], team: league.eagles)
    for name in ["Cris", "Dino", "Eli"] { _ = league.list_and_order(name, eagle) }
    expect becomes_true(15s, () => tab.count(css(".team-sheet")) == 2)
    tab.click("Send")
    expect tab.address() == "/printing/1" and tab.texts(css(".named b")) == ["ANA"]
  })
}

test "a team that appears on an open screen is only printed if the organizer ticks it" {
  is_ticked = each(false, true)
  play(() => {
    league = new_league()
    _ = league.sign_up("ana", [7, 8, 9])
    tab = league.organizer.open_tab("/printing")
    eagle = league.order("Cruz", [7, 8, 9], team: league.eagles)
    for name in ["Cris", "Dino", "Eli"] { _ = league.list_and_order(name, eagle) }
    expect becomes_true(15s, () => tab.count(css(".named")) == 4)
    if is_ticked { tab.click("Include Eagles") }
    tab.click("Send to print")
    tab.click("Send")
    expect tab.address() == "/printing/1"
    expect tab.count(css(".named")) == if is_ticked { 4 } else { 1 }
  })
}

test "a change before Send is pressed stops the batch once, unless its team is then unticked" {
  is_on_ticked_team = each(true, false)
  play(() => {
    (league, ana, ben) = two_teams()
    _ = add_player(league.organizer, "Rey", 23, "rey@example.com")
    tab = league.organizer.open_tab("/printing")
    if is_on_ticked_team { tab.click("Include Eagles") }
    change_order(if is_on_ticked_team { ana } else { ben }, order => { order.size = :large })
    expect becomes_true(15s, () => tab.texts(css("td.sheet-size")).has("L"))
    if not is_on_ticked_team { tab.click("Include Eagles") }
    tab.click("Send to print")
    tab.click("Send")
    if is_on_ticked_team {
      expect tab.has_text(css("body"), "changed since")
      tab.click("Send to print")
      tab.click("Send")
    }

    expect tab.address() == "/printing/1" and tab.texts(css(".named b")) == ["ANA"]
  })
}

type Surprise = new_size | held_teammate | new_absentee | move_away

test "a batch for one team is refused for a change on it, or for a newly absent player" {
  (surprise, has_page_heard) = (each(Surprise.all), each(true, false))
  play(() => {
    (league, ana, _) = two_teams()
    _ = add_player(league.organizer, "Rey", 23, "rey@example.com")
    for name in ["cy", "di"] { _ = league.sign_up(name, [7, 8, 9]) }
    tab = league.organizer.open_tab("/printing")
    tab.click("Include Eagles")
    tab.click("Send to print")
    if not has_page_heard { tab.set_network(:offline) }
    match surprise {
      :new_size => change_order(ana, order => { order.size = :large })
      :held_teammate => { _ = league.sign_up("eli", [7, 8, 9]) }
      :new_absentee => { _ = add_player(league.organizer, "Lito", 10) }
      :move_away => change_order(ana, order => { order.team_id = league.eagles })
    }

    wait(15s)
    tab.set_network(:ok)
    tab.click("Send")
    expect tab.has_text(css("body"), "changed since")
    expect league.organizer.send(Server.batches.list()).is_empty()

    wait(15s)
    tab.click("Send to print")
    tab.click("Send")
    expect tab.address() == "/printing/1"
  })
}

test "there's nothing to send in an empty league, and a player can't open these screens" {
  play(() => {
    tab = new_league().organizer.open_tab("/printing")
    expect tab.is_disabled("Send to print")
    tab.visit("/printing/1")
    expect tab.is_visible("There's no such batch.")
    expect joined("ana")
      .open_tab(each("/printing", "/printing/1", "/players", "/setup"))
      .is_visible("You don't have permission to do that.")
  })
}

test "a sheet leaves out no jersey, however large its team" {
  play(() => {
    league = new_league()
    for number in 0..30 {
      _ = league.list_and_order("Cruz", league.order("Cruz", [number, 98, 99]))
    }

    expect league.organizer.open_tab("/printing").count(css("td .digits")) == 30
  })
}

test "a team's styles are counted apart, and a returning player who has ordered isn't chased" {
  play(() => {
    league = new_league()
    warmer = add_style(league.organizer, "Warmer")
    _ = add_player(league.organizer, "Ana", 7, "ana@example.com")
    _ = league.sign_up("ana", [7, 8, 9], size: :large)
    _ = league.sign_up("ben", [7, 8, 9], style: warmer)
    tab = league.organizer.open_tab("/printing")
    expect tab.texts(css(".cutting li"))
      == ["Sando (sleeveless, plain): 1 × L", "Warmer (sleeveless, plain): 1 × M"]
    expect tab.count(css(".absent")) == 0
  })
}
