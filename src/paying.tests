// Scenes of the screens that show money.
import test_tabs { BrowserTab, css }
import server/scenarios { wait }
import ./helpers {
  book_of, cancel_order, figures, invited, joined, new_league, pay, player_id, void_entry,
}
import ./main { play }

with scenarios, test_tabs

fn record(tab: BrowserTab, amount: Str, kind: Str = "Payment", method: Str = "Cash") {
  tab.type("Kind", kind)
  tab.type("Amount in pesos", amount)
  tab.type("Method", method)
  tab.click("Record")
}

test "an organizer records and voids a player's entries, and the player sees them" {
  play(() => {
    league = new_league()
    ana = league.sign_up("ana", [1, 2, 3])
    tab = league.organizer.open_tab("/players")
    tab.click("Actions for ana")
    tab.click("Their payments")
    expect tab.is_visible("Nothing has been recorded.")
    tab.type("Note", "At the court")
    record(tab, "200")
    record(tab, "300", method: "GCash")
    expect tab.texts(css(".balance dd")) == ["₱450", "₱500", "₱0", "₱50"]
    record(tab, "501", kind: "Refund")
    expect tab.has_text(css("form"), "They have paid ₱500, and this would take that below zero.")
    record(tab, "70", kind: "Refund")
    tab.click("Void ₱200 Cash payment")
    expect tab.has_text(css("dialog"), "from ₱430 to ₱230")
    tab.click("Void it")
    record(tab, "1")

    for screen in [tab, ana.open_tab("/")] {
      expect screen.texts(css(".balance dd")) == ["₱450", "₱231", "₱219", "₱0"]
      expect screen.texts(css(".entry b"))
        == ["₱200 Cash payment", "₱300 GCash payment", "₱70 Cash refund", "₱1 Cash payment"]
      expect screen.texts(css(".entry .note")) == ["At the court"]
      expect screen.texts(css(".void")) == ["₱200 Cash payment"]
      expect screen.has_text(css(".entry:first-child"), "Recorded by Admin on Mar 1, 2027")
      expect screen.has_text(css(".entry:first-child"), "Voided by Admin on Mar 1, 2027")
    }

    cancel_order(ana)
    expect ana.open_tab("/").texts(css(".balance dd")) == ["₱0", "₱231", "₱0", "₱231"]
    expect joined("ben").open_tab("/").count(css(".balance")) == 0
  })
}

test "an amount or a note that's out of range is refused" {
  play(() => {
    (organizer, id) = (new_league().organizer, player_id(joined("ana")))
    tab = organizer.open_tab("/payments/{id}")
    for amount in ["0", "-5", "12.50", "100,000", "100000"] {
      record(tab, amount)
      expect tab.attribute("Amount in pesos", "aria-invalid") == "true"
    }

    expect tab.is_visible("Enter whole pesos, from 1 to 99,999.")
    tab.type("Note", "a".repeat(101))
    record(tab, "5")
    expect tab.is_visible("Keep the note to 100 characters.")
    expect book_of(organizer, id).statement.entries.is_empty()
  })
}

test "two organizers record one payment, and a reply is lost, but there's one entry" {
  has_page_heard = each(true, false)
  play(() => {
    (admin, id) = (new_league().organizer, player_id(joined("ana")))
    [lito, mae] =
      ["lito", "mae"].map(name => invited(name, :organizer).0.open_tab("/payments/{id}")) else never
    if not has_page_heard { mae.set_network(:offline) }
    lito.set_network(:lost_reply(1))
    record(lito, "450")
    wait(15s)
    expect mae.count(css(".entry")) == if has_page_heard { 1 } else { 0 }
    mae.set_network(:ok)
    record(mae, "450")
    expect mae.has_text(css("body"), "changed since")
    expect book_of(admin, id).statement.entries.map(it => copy it.recorded.by) == ["lito"]

    record(lito, "300", method: "GCash")
    record(lito, "100", kind: "Refund")
    wait(15s)
    mae.click("Void ₱300 GCash payment")
    mae.click("Void it")
    expect figures(admin, id).1 == 350
  })
}

test "a duplicate isn't voided if its twin is while the organizer is confirming" {
  play(() => {
    (organizer, id) = (new_league().organizer, player_id(joined("ana")))
    pay(organizer, id, 450)
    pay(organizer, id, 450, method: :gcash)
    tab = organizer.open_tab("/payments/{id}")
    tab.click("Void ₱450 Cash payment")
    void_entry(organizer, id, 1)
    wait(15s)
    tab.click("Void it")
    expect tab.has_text(css("body"), "changed since") and figures(organizer, id).1 == 450
  })
}
