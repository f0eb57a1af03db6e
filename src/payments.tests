import calls { Seen }
import csv
import tasks
import test_tabs { BrowserTab, css, open_blank_tab }
import server/scenarios { TestClient, wait }
import ./book { Due, EntryDetails, TeamDues }
import ./helpers {
  League, add_style, add_team, book_of, cancel_order, change_order, in_cash, invited, joined,
  new_league, pay, player_id, refund, seen_book, void_entry,
}
import ./main { play }
import ./people

with scenarios, test_tabs

// Ana has paid 200, Ben has a Warmer, Cy has paid 500, and Dan is held. Those four are the Tigers,
// and are returned. Eli is an Eagle who has paid in full, and Fe has paid 20 and has no order.
fn owing_league() -> (League, List<TestClient>) {
  league = new_league()
  organizer = league.organizer
  tigers = ["ana", "ben", "cy", "dan"].map(name => league.sign_up(name, [7, 8, 9]))
  warmer = add_style(organizer, "Warmer", price: 700)
  change_order(tigers[1], order => { order.style_id = warmer })
  eli = league.sign_up("eli", [1, 2, 3], team: league.eagles)
  pay(organizer, player_id(tigers[0]), 200)
  pay(organizer, player_id(tigers[2]), 500)
  pay(organizer, player_id(eli), 450, method: :gcash)
  pay(organizer, player_id(joined("fe")), 20)
  (league, tigers)
}

// Each row of a section's table, as one text.
fn rows_in(tab: BrowserTab, section: Str, width: Int) -> List<Text> {
  tab.texts(css(".{section} tbody :is(th, td)"))
    .chunks(width)
    .map(cells => Text(cells.join(" ").trim()))
}

test "the screen adds up each player, each team, those with no order and the league" {
  play(() => {
    tab = owing_league().0.organizer.open_tab("/")
    tab.click("Payments")
    expect tab.texts(css(".balance dd")) == ["₱2,500", "₱1,170", "₱1,400", "₱70"]
    expect rows_in(tab, "players", 6) == [
      "Admin No order ₱0 ₱0 ₱0 ₱0",
      "ana Tigers ₱450 ₱200 ₱250 ₱0",
      "ben Tigers ₱700 ₱0 ₱700 ₱0",
      "cy Tigers ₱450 ₱500 ₱0 ₱50",
      "dan Tigers ₱450 ₱0 ₱450 ₱0",
      "eli Eagles ₱450 ₱450 ₱0 ₱0",
      "fe No order ₱0 ₱20 ₱0 ₱20",
    ]
    expect rows_in(tab, "teams", 6) == [
      "Eagles ₱450 ₱450 ₱0 ₱0",
      "Tigers ₱2,050 ₱700 ₱1,400 ₱50 Settle team",
      "No order ₱0 ₱20 ₱0 ₱20",
    ]

    tab.click("Only those who owe")
    expect tab.texts(css(".players a")) == ["ana", "ben", "dan"]
    tab.type(css("input[type=search]"), "BEN")
    wait(1s)
    expect tab.texts(css(".players a")) == ["ben"]
    tab.click("ben")
    expect tab.texts(css(".balance dd")) == ["₱700", "₱0", "₱700", "₱0"]
  })
}

test "an organizer's line has what they recorded, whoever voids it, and outlasts their role" {
  play(() => {
    (admin, id) = (new_league().organizer, player_id(joined("ana")))
    ((lito, lito_id), (mae, _)) = (invited("lito", :organizer), invited("mae", :organizer))
    pay(lito, id, 450)
    pay(lito, id, 300, method: :gcash)
    refund(lito, id, 100)
    expect rows_in(admin.open_tab("/payments"), "organizers", 3)
      == ["Admin ₱0 ₱0", "lito ₱350 ₱300", "mae ₱0 ₱0"]

    void_entry(mae, id, 1)
    refund(admin, id, 30)
    admin.send(Server.people.set_role(lito_id, :player))
    expect rows_in(admin.open_tab("/payments"), "organizers", 3)
      == ["Admin -₱30 ₱0", "lito ₱350 ₱0", "mae ₱0 ₱0"]
    expect lito.open_tab(each("/payments", "/payments/{id}"))
      .is_visible("You don't have permission to do that.")
  })
}

test "a jersey keeps the price that it was sent at, and a held order follows its style's" {
  play(() => {
    (league, _) = owing_league()
    (organizer, _) = (league.organizer, league.send_batch())
    league.set_sando_price(500)
    expect organizer.send(Server.payments.overview()).teams.map(team => team.balance) == [
      Balance { price: 450, paid: 450 },
      Balance { price: 2100, paid: 700, due: 1450, credit: 50 },
    ]
  })
}

test "the screen fits a phone or a tablet, and shows zeros for an empty league" {
  play(() => {
    is_empty = each(false, true)
    tab = (if is_empty { new_league() } else { owing_league().0 }).organizer.open_tab("/payments")
    for width in [360, 700, 768, 770, 1024, 1130] {
      tab.resize(width, 740)
      expect not tab.overflows_horizontally(css("html"))
      expect tab.bounding_boxes(css("tbody :is(td, button)"))
        .all(box => box.x + box.width <= F64(width))
    }

    if is_empty {
      expect tab.texts(css(".balance dd")) == ["₱0", "₱0", "₱0", "₱0"]
    }
  })
}

test "on a phone, a player takes two lines, or three with long names, and has every figure" {
  play(() => {
    (league, _) = owing_league()
    warriors = add_team(league.organizer, "Barangay San Roque Warriors")
    order = league.order("Juan", [1, 2, 3], team: warriors)
    _ = league.list_and_order("Juan Miguel dela Cruz Santos-Villanueva Jr.", order)
    tab = league.organizer.open_tab("/payments")
    wide = rows_in(tab, "players", 6)
    for width in [320, 360, 412, 768] {
      tab.resize(width, 740)
      expect rows_in(tab, "players", 6) == wide and not tab.overflows_horizontally(css("html"))
      boxes = tab.bounding_boxes(css(".players tbody :is(th, td)"))
      rows = boxes.chunks(6).list()
      expect rows.size == 8
      for i, cells in rows {
        line_height = cells[5].height
        height = cells[5].y + line_height - cells[0].y
        expect line_height < 25.0
          and (height / line_height).round() <= if i == 7 { 3.0 } else { 2.0 }
        expect cells.all(cell => cell.width > 0.0 and cells.count(it => it.overlaps(cell)) == 1)
      }
    }
  })
}

data SpreadsheetRow {
  date: Text,
  player: Text,
  team: Text,
  kind: Text,
  method: Text,
  amount: Int,
  counts: Int,
  note: Text,
  by: Text,
  date_voided: Text,
  voided_by: Text,
}

SpreadsheetRow is csv.Csv {
  date as "Date", player as "Player", team as "Team", kind as "Kind", method as "Method"
  amount as "Amount", counts as "Counts", note as "Note", by as "Recorded by"
  date_voided as "Date voided", voided_by as "Voided by"
}

test "the spreadsheet has every entry, with the reader's dates, and runs no formula" {
  play(() => {
    ((league, tigers), (mae, _)) = (owing_league(), invited("mae", :organizer))
    (admin, ana, cy) = (league.organizer, player_id(tigers[0]), player_id(tigers[2]))
    wait(8h)  // It's now past midnight in Manila.
    details = EntryDetails { ..in_cash(50), kind: :refund, note: "=1+1 for Peña" }
    mae.send(Server.book.record(seen_book(mae, cy), details))
    void_entry(mae, ana, 0)
    _ = admin.open_tab("/", browser: "manila")  // This signs that browser in.
    tab = open_blank_tab(browser: "manila")
    tab.set_time_zone("Asia/Manila")
    tab.visit("/payments")
    tab.click("Spreadsheet")
    rows = csv.decode<SpreadsheetRow>(tab.downloads()[0].text(), ',')
    expect rows.map(
      it => "{it.date}|{it.player}|{it.team}|{it.kind}|{it.method}|{it.amount}|{it.counts}|{it.note}|{it.by}|{it.date_voided}|{it.voided_by}"
    )
      == [
        "2027-03-01|ana|Tigers|Payment|Cash|200|0||Admin|2027-03-02|mae",
        "2027-03-01|cy|Tigers|Payment|Cash|500|500||Admin||",
        "2027-03-01|eli|Eagles|Payment|GCash|450|450||Admin||",
        "2027-03-01|fe||Payment|Cash|20|20||Admin||",
        "2027-03-02|cy|Tigers|Refund|Cash|50|-50|'=1+1 for Peña|mae||",
      ]
    expect tab.texts(css(".balance dd"))[1] == "₱{rows.sum(it => it.counts)}"
  })
}

// What each of these players' entries with this note are for.
fn noted(league: League, players: [TestClient], note: Str) -> List<List<Text>> {
  players.map(player => {
    entries = book_of(league.organizer, player_id(player)).statement.entries
    entries
      .filter(it => it.details.note == note)
      .map(it => Text("{it.details.amount} {it.details.method.name}"))
  })
}

test "settling a team pays for each member who owes, whether waiting, held or printed" {
  is_printed = each(false, true)
  play(() => {
    (league, tigers) = owing_league()
    if is_printed { _ = league.send_batch() }
    tab = league.organizer.open_tab("/payments")
    tab.click("Settle team Tigers")
    expect tab.texts(css(".dues div")) == ["ana", "ben", "cy", "dan", "Total"]
    expect tab.texts(css(".dues .number")) == ["₱250", "₱700", "₱0", "₱450", "₱1,400"]
    tab.type("Method", "GCash")
    tab.type("Note", "Aling Nena")
    tab.set_network(:lost_reply(1))
    tab.click("Record payments")
    wait(15s)
    expect noted(league, tigers, "Aling Nena") == [["250 gcash"], ["700 gcash"], [], ["450 gcash"]]
    expect tab.count(css("dialog")) == 0
      and rows_in(tab, "teams", 6)[1] == "Tigers ₱2,050 ₱2,100 ₱0 ₱50"

    nothing = Seen.of(TeamDues { team_id: league.tigers, dues: [] })
    expect league.organizer.send(Server.book.settle_team(nothing, :cash, "")) fails e
      and e.message == "Nobody on that team owes anything."
  })
}

type Meanwhile = cheaper_style | part_payment | new_member | cancellation | more_credit | other_team

test "a team isn't settled if its dues have changed, and is if only something else has" {
  (meanwhile, has_page_heard) = (each(Meanwhile.all), each(true, false))
  play(() => {
    (league, tigers) = owing_league()
    (organizer, tab) = (league.organizer, league.organizer.open_tab("/payments"))
    tab.click("Settle team Tigers")
    tab.type("Note", "Sponsor")
    if not has_page_heard { tab.set_network(:offline) }
    match meanwhile {
      :cheaper_style => change_order(tigers[1], order => { order.style_id = league.sando })
      :part_payment => pay(organizer, player_id(tigers[0]), 1)
      :new_member => { _ = league.sign_up("gil", [1, 2, 3]) }
      :cancellation => cancel_order(tigers[3])
      :more_credit => pay(organizer, player_id(tigers[2]), 1)
      :other_team => { _ = league.sign_up("gil", [1, 2, 3], team: league.eagles) }
    }

    wait(15s)
    tab.set_network(:ok)
    tab.click("Record payments")
    if meanwhile is :more_credit | :other_team {
      expect noted(league, tigers, "Sponsor") == [["250 cash"], ["700 cash"], [], ["450 cash"]]
    } else {
      expect tab.has_text(css("body"), "changed since")
      expect noted(league, tigers, "Sponsor") == [[], [], [], []]
    }
  })
}

fn seen_dues(league: League, tigers: [TestClient]) -> Seen<TeamDues> {
  dues = [(0, 250), (1, 700), (3, 450)].map(((i, amount)) => Due {
    player_id: player_id(tigers[i]),
    amount,
  })

  Seen.of(TeamDues { team_id: league.tigers, dues })
}

test "when two organizers settle a team as a member pays, just one of the three is recorded" {
  play(() => {
    ((league, tigers), (mae, _)) = (owing_league(), invited("mae", :organizer))
    admin = league.organizer
    settling = Server.book.settle_team(seen_dues(league, tigers), :cash, "")
    expect tigers[0].send(settling) fails e and e.kind is :forbidden
    racing = [
      admin.new_call(settling),
      mae.new_call(settling),
      mae.new_call(Server.book.record(seen_book(mae, player_id(tigers[0])), in_cash(250))),
    ]

    worked = simulate(only: [], () => tasks.map_index(3, i => racing[i].send().status() == 200))
    expect worked.count(it => it) == 1
    expect admin.send(Server.payments.overview()).league.due == if worked[2] { 1150 } else { 0 }
  })
}

test "a team is settled whole or not at all, even if the server crashes or its disk fails" {
  play(() => {
    (league, tigers) = owing_league()
    settling = Server.book.settle_team(seen_dues(league, tigers), :cash, "Sponsor")
    same_call = league.organizer.with_header("idempotency-key", "sponsor")
    _ = simulate(() => same_call.post_call(settling))
    expect same_call.send(settling) == 1400
    expect noted(league, tigers, "Sponsor") == [["250 cash"], ["700 cash"], [], ["450 cash"]]
  })
}
