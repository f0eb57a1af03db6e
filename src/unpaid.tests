// Scenes of the down payment, and of the orders that lack it.
import calls { Edit }
import tasks
import test_tabs { css }
import server/scenarios { wait }
import ../share/status { Status }
import ./batches
import ./book { EntryDetails }
import ./helpers {
  League, add_style, cancel_order, figures, in_cash, invited, new_league, numbers_of, pay,
  place_order, player_id, refund, seen_batch, seen_book, set_old_number, summary, void_entry,
}
import ./main { play }
import ./payments
import ./people
import ./rosters

with scenarios

fn unpaid(league: League) -> List<Text> {
  league.organizer.send(Server.batches.next()).unpaid.map(it => "{it.name} {it.still_needed}")
}

test "an unpaid order is left out of a batch, and keeps its place and its number" {
  play(() => {
    league = new_league()
    league.set_sando_price(455)
    league.set_down_payment(50)
    (organizer, ben, cy) =
      (league.organizer, league.sign_up("ben", [7, 8, 9]), league.sign_up("cy", [7, 8, 9]))
    pay(organizer, player_id(ben), 227)
    pay(organizer, player_id(cy), 228)
    expect unpaid(league) == ["ben 1"]
    expect summary(league.send_batch()) == ["Tigers 8 CY"]
    expect cy.send(Server.rosters.of_team(league.tigers)).members.map(it => it.status)
      == [Status.waiting, :printed]

    di = league.sign_up("di", [7, 9, 10])
    pay(organizer, player_id(di), 455)
    expect numbers_of([ben, di]) == [7, 9]
    pay(organizer, player_id(ben), 1)
    expect summary(league.send_batch()) == ["Tigers 7 BEN", "Tigers 9 DI"]
  })
}

test "a new price, a refund, a void or a new percentage never changes a sent jersey" {
  play(() => {
    league = new_league()
    league.set_down_payment(100)
    (organizer, eli) = (league.organizer, player_id(league.sign_up("eli", [1, 2, 3])))
    pay(organizer, eli, 450)
    (sent, fe) = (league.send_batch(), player_id(league.sign_up("fe", [4, 5, 6])))
    pay(organizer, fe, 450)
    league.set_sando_price(500)
    expect figures(organizer, eli) == (450, 450, 0, 0)
      and figures(organizer, fe) == (500, 450, 50, 0)
    expect unpaid(league) == ["fe 50"]
    expect league.send_batch() fails e and e.message == "There are no jerseys to send."

    refund(organizer, eli, 100)
    expect figures(organizer, eli) == (450, 350, 100, 0)
    expect organizer.send(Server.batches.sheet(1)) == sent
    for position in [1, 0] { void_entry(organizer, eli, position) }
    league.set_down_payment(90)
    expect organizer.send(Server.batches.sheet(1)) == sent and unpaid(league) == []
  })
}

test "a held player isn't unpaid, and an unpaid returning player still keeps their number" {
  play(() => {
    league = new_league()
    league.set_down_payment(1)
    players = ["ana", "ben", "cy", "jun"].map(name => league.sign_up(name, [7, 8, 9]))
    set_old_number(league.organizer, "jun", 7)
    pay(league.organizer, player_id(players[0]), 5)
    expect unpaid(league) == ["ben 5", "jun 5"]
    expect summary(league.send_batch()) == ["Tigers 8 ANA"]
    expect numbers_of(players[1..]) == [9, none, 7]
  })
}

test "a player can't set the down payment, and an organizer can't undo another's change" {
  play(() => {
    league = new_league()
    setting = Server.payments.set_down_payment(Edit.of(0, 10))
    expect league.sign_up("ben", [1, 2, 3]).send(setting) fails e and e.kind is :forbidden
    league.set_down_payment(50)
    expect league.organizer.send(setting) fails _
    expect league.organizer.send(Server.payments.down_payment()) == 50
  })
}

test "when a refund and a batch come at once, the jersey is only sent if the batch was first" {
  play(() => {
    league = new_league()
    league.set_down_payment(50)
    (organizer, ana) = (league.organizer, player_id(league.sign_up("ana", [1, 2, 3])))
    pay(organizer, ana, 225)
    pay(organizer, player_id(league.sign_up("ben", [1, 2, 3])), 225)
    seen = seen_batch(organizer.send(Server.batches.next()))
    racing = [
      organizer.new_call(Server.batches.send(seen, [league.tigers])),
      organizer.new_call(Server.book.record(seen_book(organizer, ana), EntryDetails {
        ..in_cash(1),
        kind: :refund,
      })),
    ]

    worked = simulate(only: [], () => tasks.map_index(2, i => racing[i].send().status() == 200))
    expect worked[1]
    if worked[0] {
      expect summary(organizer.send(Server.batches.sheet(1))) == ["Tigers 1 ANA", "Tigers 2 BEN"]
    } else {
      expect organizer.send(Server.batches.list()).is_empty() and unpaid(league) == ["ana 1"]
    }
  })
}

test "an organizer sets the down payment, and sees who it leaves out" with test_tabs {
  play(() => {
    (league, (cy, account_id)) = (new_league(), invited("cy"))
    (organizer, ana, _) =
      (league.organizer, league.sign_up("ana", [1, 2, 3]), league.sign_up("ben", [1, 2, 3]))
    place_order(cy, league.order("cy", [1, 2, 3], team: league.eagles))
    organizer.send(Server.people.set_disabled(account_id, true))
    pay(organizer, player_id(ana), 200)
    tab = organizer.open_tab("/setup")
    expect tab.value("Percentage of the price") == "0"
    for percent in ["101", "50"] {
      tab.type("Percentage of the price", percent)
      tab.click("Set the down payment")
      expect tab.is_visible("Enter a whole percentage, from 0 to 100.") == (percent == "101")
    }

    tab.click("Printing")
    expect tab.is_disabled("Send to print") and tab.has_text(css(".empty"), "No jerseys are ready.")
    expect tab.texts(css(".unpaid a")) == ["cy", "ana", "ben"]
    expect tab.texts(css(".unpaid small"))
      == ["Eagles · needs ₱225 more", "Tigers · needs ₱25 more", "Tigers · needs ₱225 more"]
    expect tab.texts(css(".unpaid .badge")) == ["Account disabled"]

    pay(organizer, player_id(ana), 25)
    tab.reload()
    tab.click("Send to print")
    expect tab.has_text(
      css("dialog"),
      "Left out as unpaid: ben (Tigers). 1 player is unpaid on teams that this batch isn't for.",
    )
    tab.click("Send")
    expect tab.texts(css(".named b")) == ["ANA"] and not tab.has_text(css("main"), "₱225")
  })
}

type Meanwhile = nobody_moves | ben_reorders | ben_pays_up | ana_is_voided | new_tiger | ben_cancels

test "a batch is refused just if who is unpaid on a ticked team has changed" with test_tabs {
  (meanwhile, has_page_heard) = (each(Meanwhile.all), each(true, false))
  play(() => {
    league = new_league()
    league.set_down_payment(50)
    organizer = league.organizer
    [ana, ben, _] = ["ana", "ben", "cy"].map(name => league.sign_up(name, [7, 8, 9])) else never
    [eli, fe] =
      ["eli", "fe"].map(name => league.sign_up(name, [7, 8, 9], team: league.eagles)) else never
    for player in [ana, fe] { pay(organizer, player_id(player), 225) }
    tab = organizer.open_tab("/printing")
    tab.click("Include Eagles")
    tab.click("Send to print")
    if not has_page_heard { tab.set_network(:offline) }
    match meanwhile {
      :nobody_moves => {
        for (player, amount) in [(ana, 225), (ben, 100), (eli, 450)] {
          pay(organizer, player_id(player), amount)
        }
      }
      :ben_reorders => {
        cancel_order(ben)
        place_order(ben, league.order("ben", [1, 2, 3]))
      }
      :ben_pays_up => pay(organizer, player_id(ben), 225)
      :ana_is_voided => void_entry(organizer, player_id(ana), 0)
      :new_tiger => { _ = league.sign_up("di", [1, 2, 3]) }
      :ben_cancels => cancel_order(ben)
    }

    wait(15s)
    tab.set_network(:ok)
    tab.click("Send")
    if meanwhile is :nobody_moves | :ben_reorders {
      expect tab.address() == "/printing/1" and tab.texts(css(".named b")) == ["ANA"]
    } else {
      expect tab.has_text(css("body"), "changed since")
      expect organizer.send(Server.batches.list()).is_empty()
    }
  })
}

test "no screen promises printing until the down payment is there" with test_tabs {
  is_held = each(false, true)
  play(() => {
    (league, (ben, account_id)) = (new_league(), invited("ben"))
    league.set_sando_price(455)
    league.set_down_payment(50)
    _ = add_style(league.organizer, "Warmer", price: 700)
    if is_held {
      for name in ["ana", "cy", "di"] { _ = league.sign_up(name, [7, 8, 9]) }
    }

    place_order(ben, league.order("ben", [7, 8, 9]))
    pay(league.organizer, player_id(ben), 227)
    promise = if is_held { "your jersey will be printed" } else { "Waiting for the next batch" }
    reminder = "Your down payment needs ₱1 more before your jersey can be printed."
    tab = ben.open_tab("/")
    expect tab.is_visible(reminder) and not tab.has_text(css("main"), promise)
    expect tab.has_text(
      css("main"),
      if is_held { "you'll get it, unless" } else { "Number 7, for now" },
    )

    tab.visit("/order")
    expect tab.is_visible(reminder)
    tab.click("Warmer")
    expect tab.has_text(css("main"), "needs ₱123 more")

    pay(league.organizer, player_id(ben), 1)
    tab.visit("/")
    expect tab.has_text(css("main"), promise) and not tab.has_text(css("main"), "down payment")

    league.organizer.send(Server.people.set_disabled(account_id, true))
    expect league.organizer.open_tab("/people").has_text(css(".standing-order"), "can be printed")
    league.set_down_payment(51)
    expect league.organizer.open_tab("/people").texts(css(".standing-order span")) == [
      "Their order still stands unless you cancel it, and is waiting for its down payment. See ben's order",
    ]
  })
}
