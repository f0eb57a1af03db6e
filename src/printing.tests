// Scenes of the organizer's screens for batches.
import csv
import test_tabs { BrowserTab, css }
import unicode
import server/scenarios { TestClient, becomes_true, wait }
import ../share/kit { PrintedName }
import ./batches
import ./helpers {
  League, add_player, add_style, add_team, change_order, joined, new_league, place_order, two_teams,
}
import ./main { play }

with scenarios, test_tabs

// The Tigers have 7, 10 and 9 waiting, and Dino is held. The Eagles have Eli's 7, in a Warmer.
fn busy_league() -> League {
  league = new_league()
  _ = league.sign_up("ana", [7, 10, 9], size: :large)
  _ = league.sign_up("ben", [7, 10, 9], size: :small)
  _ = league.sign_up("cris", [7, 10, 9], size: :large)
  _ = league.sign_up("dino", [9, 7, 10])
  warmer = add_style(league.organizer, "Warmer", price: 700)
  place_order(
    joined("eli"),
    league.order("Peña, Jr.", [7, 8, 9], team: league.eagles, style: warmer),
  )
  _ = add_player(league.organizer, "Jun Reyes", 23)
  league
}

test "an organizer checks a batch, leaves a team for later, and sends the rest" {
  play(() => {
    tab = busy_league().organizer.open_tab("/printing")
    expect tab.texts(css(".stats dd")) == ["4", "2", "₱2,050"]
    expect tab.texts(css("td .digits")) == ["7", "7", "9", "10"]
    expect tab.texts(css(".cutting li"))
      == ["Warmer (sleeveless, plain): 1 × M", "Sando (sleeveless, plain): 1 × S, 2 × L"]
    expect tab.texts(css(".held a")) == ["dino"] and tab.is_visible("Tigers · wanted 9, 7, 10")
    expect tab.texts(css(".absent a")) == ["Jun Reyes"] and tab.texts(css(".absent b")) == ["23"]

    tab.click("Include Eagles")
    expect tab.texts(css(".stats dd")) == ["3", "1", "₱1,350"]
    tab.click("Send to print")
    expect tab.is_visible("Send 3 jerseys to print?")
    expect tab.has_text(
      css("dialog"),
      "1 held player is left out. 1 returning player hasn't ordered yet.",
    )
    tab.click("Send")
    expect tab.address() == "/printing/1"
    expect tab.texts(css("td .digits")) == ["7", "9", "10"]
    expect tab.texts(css(".named b")) == ["ANA", "CRIS", "BEN"]
    expect tab.texts(css(".named small")) == ["ana", "cris", "ben"]
    expect tab.texts(css("td.sheet-size")) == ["L", "L", "S"]
      and tab.count(css("td", text: "Sando")) == 3

    tab.click("Printing")
    expect tab.texts(css("h1")) == ["Batch 2"] and tab.texts(css(".stats dd")) == ["1", "1", "₱700"]
    expect tab.texts(css(".sent small")) == ["3 jerseys · Mar 1, 2027"]
  })
}

test "a batch isn't sent if an order changes while the organizer is confirming" {
  play(() => {
    league = new_league()
    ana = league.sign_up("ana", [7, 8, 9])
    tab = league.organizer.open_tab("/printing")
    tab.click("Send to print")
    change_order(ana, order => { order.printed_name = "Ana Banana" })
    expect becomes_true(15s, () => tab.has_text(css("main"), "ANA BANANA"))
    tab.click("Send")
    expect tab.has_text(css("body"), "changed since")
    expect league.organizer.send(Server.batches.list()).is_empty()

    tab.click("Send to print")
    tab.click("Send")
    expect tab.address() == "/printing/1"
  })
}

test "a batch isn't sent if there's a new warning while the organizer is confirming" {
  play(() => {
    league = new_league()
    for name in ["ana", "ben", "cris"] { _ = league.sign_up(name, [7, 8, 9]) }
    tab = league.organizer.open_tab("/printing")
    tab.click("Send to print")
    if each(true, false) {
      _ = add_player(league.organizer, "Jun Reyes", 7)
    } else {
      _ = league.sign_up("dino", [7, 8, 9])
    }

    expect becomes_true(15s, () => tab.count(css(".absent, .held")) == 1)
    tab.click("Send")
    expect league.organizer.send(Server.batches.list()).is_empty()
    expect tab.has_text(css("body"), "changed since")

    tab.click("Send to print")
    tab.click("Send")
    expect tab.address() == "/printing/1"
  })
}

test "a batch is sent whatever happens on a team that isn't ticked" {
  has_page_heard = each(true, false)
  play(() => {
    (league, _, ben) = two_teams()
    _ = add_player(league.organizer, "Rey", 23, "rey@example.com")
    tab = league.organizer.open_tab("/printing")
    tab.click("Include Eagles")
    tab.click("Send to print")
    if not has_page_heard { tab.set_network(:offline) }
    change_order(ben, order => { order.size = :large })
    eagle = league.order("Cruz", [7, 8, 9], team: league.eagles)
    for name in ["Cris", "Dino", "Eli"] { _ = league.list_and_order(name, eagle) }  // Eli is held.
    _ = league.sign_up("rey", [23, 1, 2], team: league.eagles)
    wait(15s)
    expect tab.count(css(".held")) == if has_page_heard { 1 } else { 0 }

    tab.set_network(:ok)
    tab.click("Send")
    expect tab.address() == "/printing/1" and tab.texts(css(".named b")) == ["ANA"]
  })
}

test "a team that first orders while the organizer is confirming isn't printed" {
  play(() => {
    league = new_league()
    _ = league.sign_up("ana", [7, 8, 9])
    tab = league.organizer.open_tab("/printing")
    tab.click("Send to print")
    eagle = league.order("Cruz", [7, 8, 9], team: league.eagles)
    for name in ["Cris", "Dino", "Eli"] { _ = league.list_and_order(name, eagle) }
    expect becomes_true(15s, () => tab.count(css(".team-sheet")) == 2)
    tab.click("Send")
    expect tab.address() == "/printing/1" and tab.texts(css(".named b")) == ["ANA"]
  })
}

test "a team that appears on an open screen is only printed if the organizer ticks it" {
  is_ticked = each(false, true)
  play(() => {
    league = new_league()
    _ = league.sign_up("ana", [7, 8, 9])
    tab = league.organizer.open_tab("/printing")
    eagle = league.order("Cruz", [7, 8, 9], team: league.eagles)
    for name in ["Cris", "Dino", "Eli"] { _ = league.list_and_order(name, eagle) }
    expect becomes_true(15s, () => tab.count(css(".named")) == 4)
    if is_ticked { tab.click("Include Eagles") }
    tab.click("Send to print")
    tab.click("Send")
    expect tab.address() == "/printing/1"
    expect tab.count(css(".named")) == if is_ticked { 4 } else { 1 }
  })
}

test "a change before Send is pressed stops the batch once, unless its team is then unticked" {
  is_on_ticked_team = each(true, false)
  play(() => {
    (league, ana, ben) = two_teams()
    _ = add_player(league.organizer, "Rey", 23, "rey@example.com")
    tab = league.organizer.open_tab("/printing")
    if is_on_ticked_team { tab.click("Include Eagles") }
    change_order(if is_on_ticked_team { ana } else { ben }, order => { order.size = :large })
    expect becomes_true(15s, () => tab.texts(css("td.sheet-size")).has("L"))
    if not is_on_ticked_team { tab.click("Include Eagles") }
    tab.click("Send to print")
    tab.click("Send")
    if is_on_ticked_team {
      expect tab.has_text(css("body"), "changed since")
      tab.click("Send to print")
      tab.click("Send")
    }

    expect tab.address() == "/printing/1" and tab.texts(css(".named b")) == ["ANA"]
  })
}

type Surprise = new_size | held_teammate | new_absentee | move_away

test "a batch for one team is refused for a change on it, or for a newly absent player" {
  (surprise, has_page_heard) = (each(Surprise.all), each(true, false))
  play(() => {
    (league, ana, _) = two_teams()
    _ = add_player(league.organizer, "Rey", 23, "rey@example.com")
    for name in ["cy", "di"] { _ = league.sign_up(name, [7, 8, 9]) }
    tab = league.organizer.open_tab("/printing")
    tab.click("Include Eagles")
    tab.click("Send to print")
    if not has_page_heard { tab.set_network(:offline) }
    match surprise {
      :new_size => change_order(ana, order => { order.size = :large })
      :held_teammate => { _ = league.sign_up("eli", [7, 8, 9]) }
      :new_absentee => { _ = add_player(league.organizer, "Lito", 10) }
      :move_away => change_order(ana, order => { order.team_id = league.eagles })
    }

    wait(15s)
    tab.set_network(:ok)
    tab.click("Send")
    expect tab.has_text(css("body"), "changed since")
    expect league.organizer.send(Server.batches.list()).is_empty()

    wait(15s)
    tab.click("Send to print")
    tab.click("Send")
    expect tab.address() == "/printing/1"
  })
}

test "there's nothing to send in an empty league, and a player can't open these screens" {
  play(() => {
    tab = new_league().organizer.open_tab("/printing")
    expect tab.is_disabled("Send to print")
    tab.visit("/printing/1")
    expect tab.is_visible("There's no such batch.")
    expect joined("ana")
      .open_tab(each("/printing", "/printing/1", "/players", "/setup"))
      .is_visible("You don't have permission to do that.")
  })
}

data SpreadsheetRow { team: Text, number: Int, name: Text, size: Text, style: Text }

SpreadsheetRow is csv.Csv {
  team as "Team", number as "Number", name as "Name on back", size as "Size", style as "Style"
}

test "the printer gets a batch as a message or a spreadsheet" {
  play(() => {
    league = busy_league()
    _ = league.send_batch()
    tab = league.organizer.open_tab("/printing/1")
    tab.click("Copy as a message")
    expect tab.copied() == """
      Batch 1: 4 jerseys

      Eagles (Red with white trim)
      #7 PEÑA, JR. / M / Warmer
      Warmer (sleeveless, plain): 1 × M

      Tigers (Red with white trim)
      #7 ANA / L / Sando
      #9 CRIS / L / Sando
      #10 BEN / S / Sando
      Sando (sleeveless, plain): 1 × S, 2 × L

      """

    tab.click("Spreadsheet")
    rows = csv.decode<SpreadsheetRow>(tab.downloads()[0].text(), ',')
    expect rows.map(row => "{row.team}|{row.number}|{row.name}|{row.size}|{row.style}") == [
      "Eagles|7|PEÑA, JR.|M|Warmer",
      "Tigers|7|ANA|L|Sando",
      "Tigers|9|CRIS|L|Sando",
      "Tigers|10|BEN|S|Sando",
    ]
  })
}

test "the organizer is warned if the spreadsheet adds a mark to a name" {
  play(() => {
    league = new_league()
    _ = (league.sign_up("ana", [1, 2, 3]), league.send_batch())
    place_order(joined("jun"), league.order("-Jun-", [4, 5, 6]))
    _ = league.send_batch()
    tab = league.organizer.open_tab("/printing/2")
    tab.click("Spreadsheet")
    expect csv.decode<SpreadsheetRow>(tab.downloads()[0].text(), ',')[0].name == "'-JUN-"
    expect tab.texts(css(".marked b")) == ["-JUN-"]
    expect league.organizer.open_tab("/printing/1").count(css(".marked")) == 0
  })
}

fn download_rows(tab: BrowserTab) -> List<SpreadsheetRow> {
  tab.click("Spreadsheet")
  csv.decode<SpreadsheetRow>(tab.downloads()[0].text(), ',')
}

test "a name that could be taken for a date is marked and warned of, in the spreadsheet alone" {
  names: List<PrintedName> = ["Jun23", "Jan 7", "Mar-1", "Kobe 24", "007", "23", "April"]
  printed: List<Text> = ["JUN23", "JAN 7", "MAR-1", "KOBE 24", "007", "23", "APRIL"]
  play(() => {
    league = new_league()
    for number, name in names {
      _ = league.list_and_order("Cruz", league.order(name, [number, 98, 99]))
    }

    _ = league.send_batch()
    tab = league.organizer.open_tab("/printing/1")
    expect download_rows(tab).map(row => copy row.name)
      == ["'JUN23", "'JAN 7", "'MAR-1", "'KOBE 24", "'007", "23", "APRIL"]
    expect tab.texts(css(".marked b")) == printed[..5]

    tab.click("Copy as a message")
    message = tab.copied() else never
    for number, name in printed { expect message.contains("#{number} {name} /") }
    tab.set_printing(true)
    expect tab.texts(css(".named b")) == printed and not tab.is_visible(css(".marked"))
  })
}

test "the warning lists a marked team or style once, and says which it is" {
  play(() => {
    league = new_league()
    [ballers, zone] = [
      add_team(league.organizer, "+63 Ballers"),
      add_team(league.organizer, "Zone 5"),
    ]
    style_id = add_style(league.organizer, "2027-1")
    for team_id in [ballers, ballers, zone] {
      order = league.order("Cruz", [7, 8, 9], team: team_id, style: style_id)
      _ = league.list_and_order("Cruz", order)
    }

    _ = league.send_batch()
    tab = league.organizer.open_tab("/printing/1")
    expect download_rows(tab).map(row => "{row.team}|{row.style}")
      == ["'+63 Ballers|'2027-1", "'+63 Ballers|'2027-1", "Zone 5|'2027-1"]
    expect tab.texts(css(".marked li")) == ["+63 Ballers (team)", "2027-1 (style)"]
  })
}

// The cell that the library makes of a name by itself.
fn as_words(name: Text) -> Text {
  var writer = csv.Writer.for_people(',', [:words])
  writer.write_row([name])
  copy csv.rows(writer.take_text(), ',')[0][0]
}

test "each name is in the spreadsheet just as it's to be printed, or else in the warning" {
  pieces: List<Text> = ["", "A", "TRUE", "E5", "0", "7", "-", ",-", "'", "."]
  middle: Text = each("", " ", "'", "Ñ")
  names = pieces.flat_map(
    start => pieces.filter_map(end => PrintedName.of("{start}{middle}{end}".trim()))
  )
  play(() => {
    league = new_league()
    for number, name in names {
      order = league.order(name, [number, (number + 1) % 100, (number + 2) % 100])
      _ = league.list_and_order("Cruz", order)
    }

    _ = league.send_batch()
    tab = league.organizer.open_tab("/printing/1")
    rows = download_rows(tab)
    expect rows.size == names.size
    changed = rows.filter(row => row.name != names[row.number])
    expect tab.texts(css(".marked b")) == changed.map(row => Text(names[row.number]))

    for row in rows {
      name = Text(names[row.number])
      if 0 < name.bytes.count(byte => byte.is_digit()) < name.size {
        // A sign that follows a comma gets a mark too.
        expect row.name.replace(",'", ",") == "'{name.replace(",'", ",")}"
      } else {
        expect row.name == as_words(name)
      }
    }
  })
}

table Part | text: Str {
  nothing  | ""
  word     | "Zone"
  month    | "Mar"
  space    | " "
  zero     | "0"
  digit    | "5"
  plus     | "+"
  minus    | "-"
  equals   | "="
  at_sign  | "@"
  comma    | ","
  stop     | ";"
  mark     | "'"
  quote    | "\""
}

// Each name ends in a digit of its own, so that no two read alike.
fn numbered_names(drawn: [[Part; 3]]) -> List<Text> {
  List.filled_by(drawn.size, i => "{drawn[i].map(part => part.text).join("")}{i}".trim())
}

test "each team and style is in the spreadsheet as in the message, or else once in the warning" (
  drawn_teams: [[Part; 3]; 3],
  drawn_styles: [[Part; 3]; 3],
) {
  set_time_limit(2m)
  (teams, styles) = (numbered_names(drawn_teams), numbered_names(drawn_styles))
  play(() => {
    league = new_league()
    style_ids = styles.map(name => add_style(league.organizer, name))
    for team_id in teams.map(name => add_team(league.organizer, name)) {
      for style_id in style_ids {
        order = league.order("Cruz", [7, 8, 9], team: team_id, style: style_id)
        _ = league.list_and_order("Cruz", order)
      }
    }

    lines = league.send_batch().lines
    tab = league.organizer.open_tab("/printing/1")
    tab.click("Copy as a message")
    (message, rows) = (tab.copied() else never, download_rows(tab))
    var warnings = Set<Text>()
    for i, line in lines {
      (team, style) = (Text(line.team.details.name), Text(line.style.name))
      expect message.contains("\n{team} (") and message.contains(" / {style}\n")
      expect rows[i].team == as_words(team) and rows[i].style == as_words(style)
      if rows[i].team != team { warnings.add("{unicode.words(team).join(" ")} (team)") }
      if rows[i].style != style { warnings.add("{unicode.words(style).join(" ")} (style)") }
    }

    expect tab.texts(css(".marked li")).sorted() == warnings.map(it => copy it).sorted()
  })
}

test "a sheet leaves out no jersey, however large its team" {
  play(() => {
    league = new_league()
    for number in 0..30 {
      _ = league.list_and_order("Cruz", league.order("Cruz", [number, 98, 99]))
    }

    expect league.organizer.open_tab("/printing").count(css("td .digits")) == 30
  })
}

test "a team's styles are counted apart, and a returning player who has ordered isn't chased" {
  play(() => {
    league = new_league()
    warmer = add_style(league.organizer, "Warmer")
    _ = add_player(league.organizer, "Ana", 7, "ana@example.com")
    _ = league.sign_up("ana", [7, 8, 9], size: :large)
    _ = league.sign_up("ben", [7, 8, 9], style: warmer)
    tab = league.organizer.open_tab("/printing")
    expect tab.texts(css(".cutting li"))
      == ["Sando (sleeveless, plain): 1 × L", "Warmer (sleeveless, plain): 1 × M"]
    expect tab.count(css(".absent")) == 0
  })
}
