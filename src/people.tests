import test_tabs { css, open_tab }
import server/scenarios { anonymous, becomes_true, checkpoint }
import ./helpers {
  League, cancel_order, id_of, invited, joined, mailed_code, new_league, player_id, seen_linking,
  signed_in,
}
import ./main { play }
import ./people
import ./players
import ./reset
import ./rosters

test "an admin invites someone as staff, demotes them, and disables them"
    with scenarios, test_tabs {
  play(() => {
    (office, since) = (signed_in("admin").open_tab("/account"), checkpoint())
    office.click("People")
    office.type("Their name", "ann")
    office.type("Their email", "ann@example.com")
    office.type("Their role", "organizer")
    office.click("Invite")
    anonymous().send(Server.reset.set_password(mailed_code("ann", since), "a-password"))

    ann = signed_in("ann")
    expect ann.send(Server.people.list()).size == 2
    office.click("Make ann@example.com player")
    expect ann.send(Server.people.list()) fails e and e.kind is :forbidden
    office.click("Disable ann@example.com")
    expect ann.send(Server.people.list()) fails e and e.kind is :signed_out
  })
}

test "staff can't give a role, or change their equals or an admin" with scenarios {
  play(() => {
    ((ann, _), _) = (invited("ann", :organizer), invited("bo", :organizer))
    inviting = Server.people.invite("cy", "cy@example.com", :organizer)
    expect ann.send(inviting) fails e and e.kind is :forbidden
    for person in ann.send(Server.people.list()) {
      expect ann.send(Server.people.set_disabled(person.id, true)) fails e and e.kind is :forbidden
    }
  })
}

test "an admin can disable another, even the first, but not themselves" with scenarios {
  play(() => {
    ((ann, ann_id), first) = (invited("ann", :admin), signed_in("admin"))
    ann.send(Server.people.set_disabled(id_of(ann, "admin"), true))
    expect first.send(Server.people.list()) fails e and e.kind is :signed_out
    expect ann.send(Server.people.set_disabled(ann_id, true)) fails e and e.kind is :forbidden
  })
}

test "whoever disables a player is told that their order stands, and its jersey is marked"
    with scenarios, test_tabs {
  play(() => {
    (league, _) = (new_league(), joined("eli"))
    (dan, _) = (player_id(league.sign_up("dan", [1, 2, 3])), league.sign_up("ana", [7, 8, 9]))
    (office, printing) =
      (league.organizer.open_tab("/people"), league.organizer.open_tab("/printing"))
    office.click("Disable eli@example.com")
    expect not office.screen().contains("order")

    office.click("Disable dan@example.com")
    expect office.has_text(css("main"), "Their order still stands")
    expect becomes_true(15s, () => printing.count(css(".named .badge")) == 1)
    expect printing.has_text(css("tbody tr:first-child"), "Account disabled")
    office.click("See dan's order")
    expect office.address() == "/players/{dan}" and office.is_visible("Cancel order")

    office.back()
    office.click("Enable dan@example.com")
    expect not office.screen().contains("order")
    expect becomes_true(15s, () => not printing.screen().contains("disabled"))

    printing.click("Send to print")
    office.click("Disable dan@example.com")
    expect becomes_true(15s, () => printing.count(css(".named .badge")) == 1)
    printing.click("Send")
    expect printing.texts(css(".named b")) == ["DAN", "ANA"] and printing.address() == "/printing/1"
  })
}

// Each is also the name of a player whose order is at that stage. `linked` had theirs placed by an
// organizer before they joined.
type Stage = printed | canceled | waiting | linked | held | no_order

fn league_at_every_stage() -> League {
  league = new_league()
  organizer = league.organizer
  _ = (league.sign_up("printed", [1, 2, 3]), league.send_batch())
  cancel_order(league.sign_up("canceled", [7, 8, 9]))
  _ = league.sign_up("waiting", [7, 8, 9])
  for name in ["Linked", "Walk-in"] {
    _ = league.list_and_order(name, league.order(name, [7, 8, 9]))
  }

  _ = (league.sign_up("held", [7, 8, 9]), joined("linked"), joined("no_order"))
  organizer.send(Server.players.link(seen_linking(organizer, "Linked", "linked")))
  league
}

test "organizers are shown just the disabled players who may yet be printed, and nobody else is" (
  are_disabled: [Bool; 6],
) with scenarios, test_tabs {
  disabled = Stage.all.filter(stage => are_disabled[Int(stage)])
  play(() => {
    (league, teammate) = (league_at_every_stage(), joined("ana"))
    organizer = league.organizer
    rosters = teammate.send(Server.rosters.list())
    for stage in disabled {
      organizer.send(Server.people.set_disabled(id_of(organizer, stage.name), true))
    }

    expect teammate.send(Server.rosters.list()) == rosters

    tab = organizer.open_tab("/people")
    standing = disabled.filter(stage => stage is :waiting | :linked | :held)
    expect tab.texts(css(".list a")).map(link => link.lower_ascii()).sorted()
      == standing.map(stage => "see {stage.name}'s order").sorted()

    tab.visit("/printing")
    expect tab.texts(css(":is(.named, .held li):has(.badge) :is(b, a)"))
        .map(name => name.lower_ascii())
      == standing.map(stage => Text(stage.name))

    tab.click("Send to print")
    tab.click("Send")
    tab.click("Copy as a message")
    tab.click("Spreadsheet")
    expect tab.texts(css(".named b")) == ["WAITING", "LINKED", "WALK-IN"]
    for sheet in [tab.screen(), tab.copied() else never, tab.downloads()[0].text()] {
      expect not sheet.lower_ascii().contains("disabled")
    }
  })
}
