// Scenes of passing a batch on to the printer, as a message, a spreadsheet or a printout.
import csv
import test_tabs { BrowserTab, css }
import unicode
import server/scenarios
import ../share/names { PrintedName }
import ./helpers { add_style, add_team, busy_league, joined, new_league, place_order }
import ./main { play }

with scenarios, test_tabs

data SpreadsheetRow { team: Text, number: Int, name: Text, size: Text, style: Text }

SpreadsheetRow is csv.Csv {
  team as "Team", number as "Number", name as "Name on back", size as "Size", style as "Style"
}

fn download_rows(tab: BrowserTab) -> List<SpreadsheetRow> {
  tab.click("Spreadsheet")
  csv.decode<SpreadsheetRow>(tab.downloads()[0].text(), ',')
}

test "the printer gets a batch as a message or a spreadsheet" {
  play(() => {
    league = busy_league()
    _ = league.send_batch()
    tab = league.organizer.open_tab("/printing/1")
    tab.click("Copy as a message")
    expect tab.copied() == """
      Batch 1: 4 jerseys

      Eagles (Red with white trim)
      #7 PEÑA, JR. / M / Warmer
      Warmer (sleeveless, plain): 1 × M

      Tigers (Red with white trim)
      #7 ANA / L / Sando
      #9 CRIS / L / Sando
      #10 BEN / S / Sando
      Sando (sleeveless, plain): 1 × S, 2 × L

      """

    rows = download_rows(tab)
    expect rows.map(row => "{row.team}|{row.number}|{row.name}|{row.size}|{row.style}") == [
      "Eagles|7|PEÑA, JR.|M|Warmer",
      "Tigers|7|ANA|L|Sando",
      "Tigers|9|CRIS|L|Sando",
      "Tigers|10|BEN|S|Sando",
    ]
  })
}

test "the organizer is warned if the spreadsheet adds a mark to a name" {
  play(() => {
    league = new_league()
    _ = (league.sign_up("ana", [1, 2, 3]), league.send_batch())
    place_order(joined("jun"), league.order("-Jun-", [4, 5, 6]))
    _ = league.send_batch()
    tab = league.organizer.open_tab("/printing/2")
    expect download_rows(tab)[0].name == "'-JUN-"
    expect tab.texts(css(".marked b")) == ["-JUN-"]
    expect league.organizer.open_tab("/printing/1").count(css(".marked")) == 0
  })
}

test "a name that could be taken for a date is marked and warned of, in the spreadsheet alone" {
  names: List<PrintedName> = ["Jun23", "Jan 7", "Mar-1", "Kobe 24", "007", "23", "April"]
  printed: List<Text> = ["JUN23", "JAN 7", "MAR-1", "KOBE 24", "007", "23", "APRIL"]
  play(() => {
    league = new_league()
    for number, name in names {
      _ = league.list_and_order("Cruz", league.order(name, [number, 98, 99]))
    }

    _ = league.send_batch()
    tab = league.organizer.open_tab("/printing/1")
    expect download_rows(tab).map(row => copy row.name)
      == ["'JUN23", "'JAN 7", "'MAR-1", "'KOBE 24", "'007", "23", "APRIL"]
    expect tab.texts(css(".marked b")) == printed[..5]

    tab.click("Copy as a message")
    message = tab.copied() else never
    for number, name in printed { expect message.contains("#{number} {name} /") }
    tab.set_printing(true)
    expect tab.texts(css(".named b")) == printed and not tab.is_visible(css(".marked"))
  })
}

test "the warning lists a marked team or style once, and says which it is" {
  play(() => {
    league = new_league()
    [ballers, zone] = [
      add_team(league.organizer, "+63 Ballers"),
      add_team(league.organizer, "Zone 5"),
    ]
    style_id = add_style(league.organizer, "2027-1")
    for team_id in [ballers, ballers, zone] {
      order = league.order("Cruz", [7, 8, 9], team: team_id, style: style_id)
      _ = league.list_and_order("Cruz", order)
    }

    _ = league.send_batch()
    tab = league.organizer.open_tab("/printing/1")
    expect download_rows(tab).map(row => "{row.team}|{row.style}")
      == ["'+63 Ballers|'2027-1", "'+63 Ballers|'2027-1", "Zone 5|'2027-1"]
    expect tab.texts(css(".marked li")) == ["+63 Ballers (team)", "2027-1 (style)"]
  })
}

test "the warning has each marked name on the back, and then the teams, and then the styles" {
  play(() => {
    league = new_league()
    organizer = league.organizer
    (ballers, march) = (add_team(organizer, "+63 Ballers"), add_team(organizer, "Mar 1"))
    dated = add_style(organizer, "2027-1")
    for _ in 0..2 {
      _ = league.list_and_order("Cruz", league.order("007", [7, 8, 9], team: ballers, style: dated))
    }

    for name in ["'23", "Jun23", "23"] {
      _ = league.list_and_order("Cruz", league.order(name, [7, 8, 9], team: march))
    }

    _ = league.send_batch()
    tab = organizer.open_tab("/printing/1")
    expect tab.texts(css(".marked li")) == [
      "007 (name on back)",
      "007 (name on back)",
      "'23 (name on back)",
      "JUN23 (name on back)",
      "+63 Ballers (team)",
      "2027-1 (style)",
    ]

    rows = download_rows(tab)
    expect rows.map(row => copy row.name) == ["'007", "'007", "''23", "'JUN23", "23"]
    expect rows[2..].all(row => row.team == "Mar 1")
  })
}

// The cell that the library makes of a name by itself.
fn as_words(name: Text) -> Text {
  var writer = csv.Writer.for_people(',', [:words])
  writer.write_row([name])
  copy csv.rows(writer.take_text(), ',')[0][0]
}

test "each name is in the spreadsheet just as it's to be printed, or else in the warning" {
  pieces: List<Text> = ["", "A", "TRUE", "E5", "0", "7", "-", ",-", "'", "."]
  middle: Text = each("", " ", "'", "Ñ")
  names = pieces.flat_map(
    start => pieces.filter_map(end => PrintedName.of("{start}{middle}{end}".trim()))
  )
  play(() => {
    league = new_league()
    for number, name in names {
      order = league.order(name, [number, (number + 1) % 100, (number + 2) % 100])
      _ = league.list_and_order("Cruz", order)
    }

    _ = league.send_batch()
    tab = league.organizer.open_tab("/printing/1")
    rows = download_rows(tab)
    expect rows.size == names.size
    changed = rows.filter(row => row.name != names[row.number])
    expect tab.texts(css(".marked b")) == changed.map(row => Text(names[row.number]))

    for row in rows {
      name = Text(names[row.number])
      if 0 < name.bytes.count(byte => byte.is_digit()) < name.size {
        // A sign that follows a comma gets a mark too.
        expect row.name.replace(",'", ",") == "'{name.replace(",'", ",")}"
      } else {
        expect row.name == as_words(name)
      }
    }
  })
}

table Part | text: Str {
  nothing  | ""
  word     | "Zone"
  month    | "Mar"
  space    | " "
  zero     | "0"
  digit    | "5"
  plus     | "+"
  minus    | "-"
  equals   | "="
  at_sign  | "@"
  comma    | ","
  stop     | ";"
  mark     | "'"
  quote    | "\""
}

// Each name ends in a digit of its own, so that no two read alike.
fn numbered_names(drawn: [[Part; 3]]) -> List<Text> {
  List.filled_by(drawn.size, i => "{drawn[i].map(part => part.text).join("")}{i}".trim())
}

test "each team and style is in the spreadsheet as in the message, or else once in the warning" (
  drawn_teams: [[Part; 3]; 3],
  drawn_styles: [[Part; 3]; 3],
) {
  set_time_limit(2m)
  (teams, styles) = (numbered_names(drawn_teams), numbered_names(drawn_styles))
  play(() => {
    league = new_league()
    style_ids = styles.map(name => add_style(league.organizer, name))
    for team_id in teams.map(name => add_team(league.organizer, name)) {
      for style_id in style_ids {
        order = league.order("Cruz", [7, 8, 9], team: team_id, style: style_id)
        _ = league.list_and_order("Cruz", order)
      }
    }

    lines = league.send_batch().lines
    tab = league.organizer.open_tab("/printing/1")
    tab.click("Copy as a message")
    (message, rows) = (tab.copied() else never, download_rows(tab))
    var warnings = Set<Text>()
    for i, line in lines {
      (team, style) = (Text(line.team.details.name), Text(line.style.name))
      expect message.contains("\n{team} (") and message.contains(" / {style}\n")
      expect rows[i].team == as_words(team) and rows[i].style == as_words(style)
      if rows[i].team != team { warnings.add("{unicode.words(team).join(" ")} (team)") }
      if rows[i].style != style { warnings.add("{unicode.words(style).join(" ")} (style)") }
    }

    expect tab.texts(css(".marked li")).sorted() == warnings.map(it => copy it).sorted()
  })
}
