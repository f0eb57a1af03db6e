import calls { Edit }
import csv
import test_tabs { BrowserTab, css, open_blank_tab }
import server/scenarios { TestClient, wait }
import ../share/kit { Style }
import ./account { joined }
import ./book { EntryDetails, in_cash, pay, refund, seen_book, void_entry }
import ./helpers { League, change_order, new_league, place_order, player_id }
import ./main { play }
import ./orders { OrderDetails }
import ./people { invited }
import ./styles { add_style }

with scenarios, test_tabs

// Ana has paid 200, Ben has a Warmer, Cy has paid 500, and Dan is held. Those four are the Tigers,
// and are returned. Eli is an Eagle who has paid in full, and Fe has paid 20 and has no order.
fn owing_league() -> (League, List<TestClient>) {
  league = new_league()
  (organizer, eli) = (league.organizer, joined("eli"))
  tigers = ["ana", "ben", "cy", "dan"].map(name => league.sign_up(name, [7, 8, 9]))
  warmer = add_style(organizer, "Warmer", price: 700)
  change_order(tigers[1], order => { order.style_id = warmer })
  place_order(eli, OrderDetails { ..league.order("eli", [1, 2, 3]), team_id: league.eagles })
  pay(organizer, player_id(tigers[0]), 200)
  pay(organizer, player_id(tigers[2]), 500)
  pay(organizer, player_id(eli), 450, method: :gcash)
  pay(organizer, player_id(joined("fe")), 20)
  (league, tigers)
}

// Each row of a section's table, as one text.
fn rows_in(tab: BrowserTab, section: Str, width: Int) -> List<Text> {
  tab.texts(css(".{section} tbody :is(th, td)")).chunks(width).map(cells => cells.join(" "))
}

test "the screen adds up each player, each team, those with no order and the league" {
  play(() => {
    tab = owing_league().0.organizer.open_tab("/")
    tab.click("Payments")
    expect tab.texts(css(".balance dd")) == ["₱2,500", "₱1,170", "₱1,400", "₱70"]
    expect rows_in(tab, "players", 6) == [
      "Admin No order ₱0 ₱0 ₱0 ₱0",
      "ana Tigers ₱450 ₱200 ₱250 ₱0",
      "ben Tigers ₱700 ₱0 ₱700 ₱0",
      "cy Tigers ₱450 ₱500 ₱0 ₱50",
      "dan Tigers ₱450 ₱0 ₱450 ₱0",
      "eli Eagles ₱450 ₱450 ₱0 ₱0",
      "fe No order ₱0 ₱20 ₱0 ₱20",
    ]
    expect rows_in(tab, "teams", 5)
      == ["Eagles ₱450 ₱450 ₱0 ₱0", "Tigers ₱2,050 ₱700 ₱1,400 ₱50", "No order ₱0 ₱20 ₱0 ₱20"]

    tab.click("Only those who owe")
    expect tab.texts(css(".players a")) == ["ana", "ben", "dan"]
    tab.type(css("input[type=search]"), "BEN")
    wait(1s)
    expect tab.texts(css(".players a")) == ["ben"]
    tab.click("ben")
    expect tab.texts(css(".balance dd")) == ["₱700", "₱0", "₱700", "₱0"]
  })
}

test "an organizer's line has what they recorded, whoever voids it, and outlasts their role" {
  play(() => {
    (admin, id) = (new_league().organizer, player_id(joined("ana")))
    ((lito, lito_id), (mae, _)) = (invited("lito", :organizer), invited("mae", :organizer))
    pay(lito, id, 450)
    pay(lito, id, 300, method: :gcash)
    refund(lito, id, 100)
    expect rows_in(admin.open_tab("/payments"), "organizers", 3)
      == ["Admin ₱0 ₱0", "lito ₱350 ₱300", "mae ₱0 ₱0"]

    void_entry(mae, id, 1)
    refund(admin, id, 30)
    admin.send(Server.people.set_role(lito_id, :player))
    expect rows_in(admin.open_tab("/payments"), "organizers", 3)
      == ["Admin -₱30 ₱0", "lito ₱350 ₱0", "mae ₱0 ₱0"]
    expect lito.open_tab(each("/payments", "/payments/{id}"))
      .is_visible("You don't have permission to do that.")
  })
}

test "a jersey keeps the price that it was sent at, and a held order follows its style's" {
  play(() => {
    (league, _) = owing_league()
    (organizer, _) = (league.organizer, league.send_batch())
    sando = copy organizer.send(Server.styles.list())[0].style
    _ = organizer.send(Server.styles.update(league.sando, Edit.of(sando, Style {
      ..sando,
      price: 500,
    })))

    expect organizer.send(Server.payments.overview()).teams.map(team => team.balance) == [
      Balance { price: 450, paid: 450 },
      Balance { price: 2100, paid: 700, due: 1450, credit: 50 },
    ]
  })
}

test "the screen fits a phone, and shows zeros for an empty league" {
  play(() => {
    is_empty = each(false, true)
    tab = (if is_empty { new_league() } else { owing_league().0 }).organizer.open_tab("/payments")
    tab.resize(360, 740)
    expect not tab.overflows_horizontally(css("html"))
    if is_empty {
      expect tab.texts(css(".balance dd")) == ["₱0", "₱0", "₱0", "₱0"]
    }
  })
}

data SpreadsheetRow {
  date: Text,
  player: Text,
  team: Text,
  kind: Text,
  method: Text,
  amount: Int,
  counts: Int,
  note: Text,
  by: Text,
  date_voided: Text,
  voided_by: Text,
}

SpreadsheetRow is csv.Csv {
  date as "Date", player as "Player", team as "Team", kind as "Kind", method as "Method"
  amount as "Amount", counts as "Counts", note as "Note", by as "Recorded by"
  date_voided as "Date voided", voided_by as "Voided by"
}

test "the spreadsheet has every entry, with the reader's dates, and runs no formula" {
  play(() => {
    ((league, tigers), (mae, _)) = (owing_league(), invited("mae", :organizer))
    (admin, ana, cy) = (league.organizer, player_id(tigers[0]), player_id(tigers[2]))
    wait(8h)  // It's now past midnight in Manila.
    details = EntryDetails { ..in_cash(50), kind: :refund, note: "=1+1 for Peña" }
    mae.send(Server.book.record(seen_book(mae, cy), details))
    void_entry(mae, ana, 0)
    _ = admin.open_tab("/", browser: "manila")  // This signs that browser in.
    tab = open_blank_tab(browser: "manila")
    tab.set_time_zone("Asia/Manila")
    tab.visit("/payments")
    tab.click("Spreadsheet")
    rows = csv.decode<SpreadsheetRow>(tab.downloads()[0].text(), ',')
    expect rows.map(
      it => "{it.date}|{it.player}|{it.team}|{it.kind}|{it.method}|{it.amount}|{it.counts}|{it.note}|{it.by}|{it.date_voided}|{it.voided_by}"
    )
      == [
        "2027-03-01|ana|Tigers|Payment|Cash|200|0||Admin|2027-03-02|mae",
        "2027-03-01|cy|Tigers|Payment|Cash|500|500||Admin||",
        "2027-03-01|eli|Eagles|Payment|GCash|450|450||Admin||",
        "2027-03-01|fe||Payment|Cash|20|20||Admin||",
        "2027-03-02|cy|Tigers|Refund|Cash|50|-50|'=1+1 for Peña|mae||",
      ]
    expect tab.texts(css(".balance dd"))[1] == "₱{rows.sum(it => it.counts)}"
  })
}
