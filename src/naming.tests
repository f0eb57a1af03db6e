import calls { Edit }
import test_tabs { open_tab }
import server/scenarios { anonymous }
import ../share/kit { Colors, Style }
import ./account
import ./helpers { add_player, add_style, add_team, new_league, signed_in }
import ./main { play }
import ./players { PlayerDetails }
import ./styles
import ./teams { TeamDetails }
import ./people

with scenarios

type Entrance =
  | joining
  | inviting
  | listing
  | editing
  | new_team
  | new_style
  | renaming_team
  | renaming_style

// Returns the server's status. The name is put straight in the request, since a page might not
// send it.
fn enter(entrance: Entrance, name: Str) -> Int {
  (organizer, stand_in) = (signed_in("admin"), Text("Stand-in"))
  var call = match entrance {
    :joining =>
      anonymous().new_call(Server.account.join(stand_in, "jun@example.com", "a-password", none))
    :inviting => organizer.new_call(Server.people.invite(stand_in, "jun@example.com", :player))
    :listing => organizer.new_call(Server.players.add(PlayerDetails { name: stand_in }))
    :new_team => organizer.new_call(Server.teams.add(TeamDetails {
      name: stand_in,
      colors: Colors { body: :red, trim: :white },
    }))
    :new_style => organizer.new_call(Server.styles.add(Style {
      name: stand_in,
      cut: :sleeveless,
      pattern: :plain,
      price: 450,
    }))
    :renaming_team => {
      id = add_team(organizer, "Tigers")
      saved = copy organizer.send(Server.teams.list())[0].details
      organizer.new_call(Server.teams.update(id, Edit.of(saved, TeamDetails {
        ..saved,
        name: stand_in,
      })))
    }
    :renaming_style => {
      id = add_style(organizer, "Sando")
      saved = copy organizer.send(Server.styles.list())[0].style
      organizer.new_call(Server.styles.update(id, Edit.of(saved, Style {
        ..saved,
        name: stand_in,
      })))
    }
    :editing => {
      id = add_player(organizer, "Jun")
      organizer.new_call(
        Server.players.update(
          id,
          Edit.of(PlayerDetails { name: "Jun" }, PlayerDetails { name: stand_in }),
        )
      )
    }
  }

  call.body = call.body.replace(stand_in, name)
  call.send().status()
}

test "a name is refused if it shows nothing" {
  entrance = each(Entrance.all)
  (name, status) = each(("\u{3164}", 400), ("\u{200b}\u{3164}", 400), ("José", 200), ("李明", 200))
  play(() => { expect enter(entrance, name) == status })
}

test "a team's or a style's name is refused if it has a line break or a control character" {
  entrance = each(Entrance.new_team, :new_style)
  (name, status) = each((`Blue\nKings`, 400), (`Tigers\u0001`, 400), ("Blue Kings", 200))
  play(() => { expect enter(entrance, name) == status })
}

test "a name with several faults is refused as blank, then for a control character, then as taken" {
  play(() => {
    organizer = new_league().organizer
    unseen = "Enter a name that can be seen."
    expect add_team(organizer, "\u{3164}\u{1}") fails e and e.message == unseen
    expect add_style(organizer, "\u{3164}\u{1}") fails e and e.message == unseen

    split = "Enter a name with no line break or other control character."
    expect add_team(organizer, "TIGERS\n") fails e and e.message == split
    expect add_style(organizer, "SANDO\n") fails e and e.message == split
  })
}

// `sent` is how the character is written in JSON.
table Piece   | sent: Str   | shows: Bool {
  space       | " "         | false
  no_break    | "\u{a0}"    | false
  wide_space  | "\u{3000}"  | false
  control     | `\u0001`    | false
  soft_hyphen | "\u{ad}"    | false
  zero_width  | "\u{200b}"  | false
  filler      | "\u{115f}"  | false
  selector    | "\u{fe0f}"  | false
  tag         | "\u{e0041}" | false
  braille     | "\u{2800}"  | false
  baybayin    | "ᜊ"         | true
  emoji       | "🏀"        | true
}

test "wherever a name is entered, it's accepted just when it shows, and suits the printer" (
  entrance: Entrance,
  pieces: [Piece; 3],
) {
  name = pieces.map(piece => piece.sent).join("")
  is_for_printer = entrance is :new_team | :new_style | :renaming_team | :renaming_style
  is_accepted = pieces.any(piece => piece.shows) and not (is_for_printer and pieces.has(:control))
  play(() => {
    expect enter(entrance, name) == if is_accepted { 200 } else { 400 }
  })
}

test "a team's or a style's name is refused for each control character, wherever it is" {
  set_time_limit(2m)
  play(() => {
    organizer = signed_in("admin")
    (team_id, style_id) = (add_team(organizer, "Tigers"), add_style(organizer, "Sando"))
    team = copy organizer.send(Server.teams.list())[0].details
    style = copy organizer.send(Server.styles.list())[0].style
    for code in 0..=0x2029 {
      if not (code < 0x20 or 0x7f <= code < 0xa0 or code >= 0x2028) { continue }
      control = Char.of(code) else never
      name: Text = match code % 3 {
        0 => "{control}Blue Kings"
        1 => "Blue{control}Kings"
        else => "Blue Kings{control}"
      }

      (new_team, new_style) = (TeamDetails { ..team, name }, Style { ..style, name })
      for reply in [
        organizer.post_call(Server.teams.add(new_team)),
        organizer.post_call(Server.teams.update(team_id, Edit.of(team, new_team))),
        organizer.post_call(Server.styles.add(new_style)),
        organizer.post_call(Server.styles.update(style_id, Edit.of(style, new_style))),
      ] {
        expect reply.status() == 400 and reply.contains("control character")
      }
    }
  })
}

test "each form for a player says why it refuses a blank name" with test_tabs {
  play(() => {
    (visitor, tab) = (open_tab("/", browser: "phone"), signed_in("admin").open_tab("/people"))
    visitor.click("Create an account")
    visitor.type("Email", "jun@example.com")
    visitor.type("Name", "\u{3164}")
    visitor.type("Password", "a-password")
    visitor.click("Join")
    expect visitor.is_visible("Enter a name that can be seen.")

    tab.type("Their name", "\u{3164}")
    tab.type("Their email", "jun@example.com")
    tab.click("Invite")
    expect tab.is_visible("Enter a name that can be seen.")

    tab.visit("/players")
    tab.click("Add players")
    tab.type("Full name", "\u{3164}")
    tab.click("Add")
    expect tab.is_visible("Enter a name that can be seen.")
  })
}
