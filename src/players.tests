import test_tabs { css, role }
import server/scenarios { TestClient, becomes_true, wait }
import ./account
import ./helpers {
  add_player, all_players, cancel_order, fill_in, invite, invited, joined, new_league, numbers_of,
  player_named, seen_linking, set_old_number, signed_in,
}
import ./main { play }
import ./people
import ./orders { PlacedOrder }
import ./progress

with scenarios

test "an organizer lists players one after another, and edits and removes one" with test_tabs {
  play(() => {
    organizer = signed_in("admin")
    tab = organizer.open_tab("/players")
    tab.click("Add players")
    tab.type("Full name", "Jun Reyes")
    tab.type("Last season's number", "100")
    tab.click("Add")
    expect tab.is_visible("Choose a number from 0 to 99.")
    tab.type("Last season's number", "0")
    tab.type("Email, if they have one", "jun@example.com")
    tab.click("Add")
    tab.type("Full name", "Boyet Cruz")
    tab.click("Add")
    tab.click("Done")
    expect tab.texts(css(".who small"))
      == ["admin@example.com", "No account", "jun@example.com (hasn't joined)"]
    expect player_named(organizer, "Jun Reyes").details.old_number == 0

    tab.click("Actions for Boyet Cruz")
    tab.click("Edit player")
    tab.type("Last season's number", "14")
    tab.click("Save")
    expect tab.is_visible(css("td", text: "14"))

    tab.click("Actions for Boyet Cruz")
    tab.click("Remove player")
    tab.click("Remove")
    expect tab.count(css(".who")) == 2
  })
}

const no_double_zero = "The league has no 00. Choose a number from 0 to 99."

test "an old number of 00 is refused, and not saved as 0" with test_tabs {
  (zeros, (typed, saved)) = (each("00", "000"), each(("0", 0), ("07", 7)))
  play(() => {
    organizer = signed_in("admin")
    tab = organizer.open_tab("/players")
    tab.click("Add players")
    tab.type("Full name", "Jun")
    tab.type("Last season's number", zeros)
    tab.click("Add")
    expect all_players(organizer).size == 1 and tab.is_visible(no_double_zero)
    tab.type("Last season's number", typed)
    tab.click("Add")
    tab.click("Done")
    expect player_named(organizer, "Jun").details.old_number == Number.of(saved)

    tab.click("Actions for Jun")
    tab.click("Edit player")
    tab.type("Last season's number", zeros)
    tab.click("Save")
    expect tab.is_visible(no_double_zero)
    expect player_named(organizer, "Jun").details.old_number == Number.of(saved)
  })
}

// What may be typed or pasted around a number.
table Margin | typed: Str {
  nothing    | ""
  space      | " "
  no_break   | "\u{a0}"
  direction  | "\u{200e}"
}

table Keyboard | zero: Int {
  latin        | 0x30
  full_width   | 0xff10
  arabic       | 0x660
}

type ZeroCount = Int where 0 <= it <= 40

test "however an old number is typed, it's saved as the number that was worn, or else refused" (
  margin: Margin,
  keyboard: Keyboard,
  leading_zeros: ZeroCount,
  other: Number,
  is_editing: Bool,
) with test_tabs {
  worn: Number = each(0, other)
  var typed = Text(margin.typed)
  for digit in "{"0".repeat(leading_zeros)}{worn}".bytes {
    typed.push_char(Char.of(keyboard.zero + Int(digit - '0')) else never)
  }

  play(() => {
    organizer = signed_in("admin")
    if is_editing { _ = add_player(organizer, "Jun", 7) }
    (before, tab) = (all_players(organizer), organizer.open_tab("/players"))
    if is_editing { tab.click("Actions for Jun") }
    tab.click(if is_editing { "Edit player" } else { "Add players" })
    tab.type("Full name", "Jun")
    tab.type("Last season's number", "{typed}{margin.typed}")
    tab.click(if is_editing { "Save" } else { "Add" })
    if worn == 0 and leading_zeros > 0 {
      expect all_players(organizer) == before and tab.is_visible(no_double_zero)
    } else {
      expect player_named(organizer, "Jun").details.old_number == worn
    }
  })
}

test "someone who joins or is invited with a listed address becomes that player" {
  play(() => {
    organizer = signed_in("admin")
    _ = add_player(organizer, "Jun Reyes", 23, "Jun@Example.com")
    jun = if each(true, false) { joined("jun") } else { invited("jun").0 }
    expect jun.send(Server.account.my_name()) == "Jun Reyes"
    expect player_named(organizer, "Jun Reyes").details.old_number == 23
    expect organizer.send(Server.players.list()).size == 2
  })
}

test "someone who only has a listed player's name doesn't get their number" {
  play(() => {
    organizer = signed_in("admin")
    _ = (add_player(organizer, "jun", 23, "real@example.com"), joined("jun"))
    everyone = all_players(organizer)
    expect everyone.map(it => (it.details.old_number, it.has_account))
      == [(none, true), (23, false), (none, true)]
  })
}

test "a player whose invitation is withdrawn stays listed, and can still join" {
  play(() => {
    organizer = signed_in("admin")
    organizer.send(Server.people.invite("Jun Reyes", "jun@example.com", :player))
    invitee = organizer.send(Server.people.list()).first_where(it => it.is_invited) else never
    organizer.send(Server.people.withdraw(invitee.id))
    expect not player_named(organizer, "Jun Reyes").has_account
    expect joined("jun").send(Server.account.my_name()) == "Jun Reyes"
  })
}

fn withdraw_invitations(organizer: TestClient) {
  for person in organizer.send(Server.people.list()) {
    if person.is_invited { organizer.send(Server.people.withdraw(person.id)) }
  }
}

test "an address is one player's, whatever the case of its ñ" {
  play(() => {
    organizer = signed_in("admin")
    invite(organizer, "Peña", "PEÑA")
    set_old_number(organizer, "Peña", 5)
    withdraw_invitations(organizer)
    if each(true, false) { invite(organizer, "Peña", "peña") } else { _ = joined("peña") }
    expect all_players(organizer)[1..].map(it => (it.details.old_number, it.has_account))
      == [(5, true)]
  })
}

// Each group has spellings that some way of comparing text would take for one.
const look_alikes: List<List<Text>> = [
  ["n", "N", "\u{f1}", "\u{d1}", "n\u{303}", "N\u{303}"],
  ["s", "\u{17f}", "ss", "ß", "ẞ"],
  ["k", "\u{212a}", "\u{212a}\u{301}", "\u{1e31}"],
  ["i", "I", "ı", "İ", "I\u{307}", "i\u{307}"],
  ["σ", "ς", "Σ"],
  ["\u{e5}", "\u{212b}", "`", "\u{1fef}"],
  ["\u{1f0}", "J\u{30c}"],
  ["\u{1fb3}", "α\u{345}", "αι"],
]

// Sign-in itself is the judge: inviting an address that it already has makes no second account.
test "two addresses are one player's just when sign-in takes them for one" {
  spellings = each(look_alikes)
  play(() => {
    organizer = signed_in("admin")
    for i, first in spellings {
      for j, second in spellings[..i] {
        (one, other) = (Text("{i}-{j}{first}"), Text("{i}-{j}{second}"))
        count = all_players(organizer).size
        invite(organizer, "One", one)
        withdraw_invitations(organizer)
        invite(organizer, "Other", other)
        added = all_players(organizer).size - count

        invite(organizer, "One", one)
        accounts = organizer.send(Server.people.list()).count(person => person.is_invited)
        expect (first, second, added) == (first, second, accounts)
        withdraw_invitations(organizer)
        wait(1h)
      }
    }
  })
}

test "an address belongs to one player, and an account keeps its address and its player" {
  play(() => {
    (organizer, _) = (signed_in("admin"), joined("ana"))
    expect add_player(organizer, "Anna", 5, "ANA@example.com") fails e
      and e.message == "ana is already listed with that address."

    ana = player_named(organizer, "ana")
    change = Edit.of(ana.details, PlayerDetails { ..ana.details, email: none })
    expect organizer.send(Server.players.update(ana.id, change)) fails e
      and e.message.contains("can't be changed")
    expect organizer.send(Server.players.remove(Seen.of(ana))) fails e
      and e.message.contains("has an account")
  })
}

test "a player can't give themselves an old number" {
  play(() => {
    (organizer, ana) = (signed_in("admin"), joined("ana"))
    entry = player_named(organizer, "ana")
    change = Edit.of(entry.details, PlayerDetails { ..entry.details, old_number: 23 })
    expect ana.send(Server.players.update(entry.id, change)) fails e and e.kind is :forbidden
  })
}

test "the table shows where each player stands" with test_tabs {
  play(() => {
    league = new_league()
    _ = (
      add_player(league.organizer, "Ana", 5, "ana@example.com"),
      league.sign_up("ana", [7, 8, 9]),
      league.send_batch(),
    )
    for name in ["ben", "cris", "dino", "eli"] { _ = league.sign_up(name, [1, 2, 0]) }
    tab = league.organizer.open_tab("/players")
    expect tab.texts(css(".who a")) == ["Admin", "Ana", "ben", "cris", "dino", "eli"]
    expect tab.texts(css("td .badge"))
      == ["No order", "Sent to print", "Waiting", "Waiting", "Waiting", "Held"]
    expect tab.texts(css("td .digits")) == ["7", "1", "2", "0"]
    expect tab.count(css("td", text: "Tigers")) == 5
  })
}

test "an organizer orders for a player who has no account" with test_tabs {
  play(() => {
    league = new_league()
    _ = (league.sign_up("ana", [14, 1, 2]), add_player(league.organizer, "Boyet", 14))
    tab = league.organizer.open_tab("/players")
    tab.click("Actions for Boyet")
    tab.click("Order for them")
    fill_in(tab, "Cruz", [14, 15, 16])
    tab.click("Place order")
    expect tab.is_visible("Number 14, for now") and tab.is_visible("This is what Boyet sees.")
    tab.click("Players")
    expect tab.texts(css("td .digits")) == ["1", "14"]
  })
}

test "a returning player who joined by themselves gets their number once they're linked"
    with test_tabs {
  play(() => {
    league = new_league()
    _ = add_player(league.organizer, "Jun Reyes", 23)
    (ana, jun) = (league.sign_up("ana", [23, 1, 2]), league.sign_up("jun", [23, 4, 5]))
    tab = league.organizer.open_tab("/players")
    tab.click("Actions for Jun Reyes")
    tab.click("Link to an account")
    tab.type("Their account", "jun")
    tab.click(role(:option, "jun (jun@example.com)"))
    tab.click("Next")
    tab.click("Link")
    expect tab.texts(css(".who a")) == ["Admin", "ana", "Jun Reyes"]
    expect numbers_of([ana, jun]) == [1, 23]
  })
}

test "the dialog closes once a link is made, whichever of the two entries stays" with test_tabs {
  play(() => {
    league = new_league()
    (listed_id, _) = (add_player(league.organizer, "Jun Reyes"), joined("jun"))
    if each(true, false) {
      league.order_for(listed_id, league.order("Reyes", [1, 2, 3]))
    }

    tab = league.organizer.open_tab("/players")
    tab.click("Actions for Jun Reyes")
    tab.click("Link to an account")
    tab.type("Their account", "jun")
    tab.click(role(:option, "jun (jun@example.com)"))
    tab.click("Next")
    tab.click("Link")
    expect tab.texts(css(".who a")) == ["Admin", "Jun Reyes"] and tab.count(css("dialog")) == 0
  })
}

test "a link isn't made if another organizer has just linked that account" with test_tabs {
  play(() => {
    organizer = signed_in("admin")
    _ = (add_player(organizer, "Jun Reyes", 23), add_player(organizer, "Jun Cruz", 7))
    (_, tab) = (joined("jun"), organizer.open_tab("/players"))
    tab.click("Actions for Jun Cruz")
    tab.click("Link to an account")
    tab.type("Their account", "jun")
    tab.click(role(:option, "jun (jun@example.com)"))
    tab.click("Next")
    organizer.send(Server.players.link(seen_linking(organizer, "Jun Reyes", "jun")))
    expect becomes_true(15s, () => tab.count(css(".who")) == 3)
    wait(1s)
    tab.click("Link")
    expect all_players(organizer).map(it => it.details.old_number) == [none, 7, 23]
    expect tab.has_text(css("body"), "changed")
    expect tab.has_text(css("dialog"), "Their name changes from Jun Reyes to Jun Cruz.")
    expect tab.has_text(css("dialog"), "Last season's number changes from 23 to 7.")
  })
}

test "linking gives an account the jersey that was ordered for its owner, but never a second" {
  play(() => {
    league = new_league()
    organizer = league.organizer
    _ = league.list_and_order("Boyet", league.order("Cruz", [7, 8, 9]))
    (_, boy) = (league.send_batch(), league.sign_up("boy", [1, 2, 3]))
    linking = Server.players.link(seen_linking(organizer, "Boyet", "boy"))
    expect organizer.send(linking) fails e and e.message.contains("Both of them have ordered")
    expect organizer.send(Server.players.link(seen_linking(organizer, "Boyet", "Boyet"))) fails e
      and e.message.contains("who has joined")

    cancel_order(boy)
    expect boy.send(linking) fails e and e.kind is :forbidden
    organizer.send(linking)
    expect boy.send(Server.progress.mine()).stage is :sent(jersey) and jersey.line.number == 7
    expect player_named(organizer, "Boyet").details.email == Email.read("boy@example.com")
  })
}

test "someone who is invited twice is still one player" {
  play(() => {
    organizer = signed_in("admin")
    organizer.send(Server.people.invite("Jun Reyes", "jun@example.com", :player))
    wait(11m)
    expect invited("jun").0.send(Server.account.my_name()) == "Jun Reyes"
    expect all_players(organizer).size == 2
  })
}

test "an organizer sees an address that isn't ASCII, and a link keeps it" with test_tabs {
  play(() => {
    (organizer, _) = (signed_in("admin"), joined("peña"))
    expect organizer.open_tab("/players").texts(css(".who small"))
      == ["admin@example.com", "peña@example.com"]

    _ = add_player(organizer, "Jun Peña", 23)
    organizer.send(Server.players.link(seen_linking(organizer, "Jun Peña", "peña")))
    expect organizer.open_tab("/players").texts(css(".who small"))
      == ["admin@example.com", "peña@example.com"]
  })
}

// The first is plain, and the others are allowed in an account's address though they're unusual.
table Piece | text: Str {
  letter    | "n"
  accent    | "ñ"
  baybayin  | "ᜊ"
  plus      | "+a"
  quote     | "'a"
  two_dots  | "..a"
}

test "whatever address an account has, its player has it too, even after a link" (
  pieces: [Piece; 3],
  is_invited: Bool,
) {
  name: Text = "a{pieces.map(piece => piece.text).join("")}"
  play(() => {
    organizer = signed_in("admin")
    _ = if is_invited { invited(name).0 } else { joined(name) }
    expect organizer.post_call(Server.players.list()).contains("{name}@example.com")

    _ = add_player(organizer, "Jun")
    organizer.send(Server.players.link(seen_linking(organizer, "Jun", name)))
    expect organizer.post_call(Server.players.list()).contains("{name}@example.com")
  })
}

test "an edit isn't lost when someone's joining pushes that player off the page" with test_tabs {
  play(() => {
    organizer = signed_in("admin")
    for number in 10..34 { _ = add_player(organizer, "Player {number}") }
    tab = organizer.open_tab("/players")
    tab.click("Actions for Player 33")
    tab.click("Edit player")
    tab.type("Last season's number", "14")
    _ = joined("ana")
    expect becomes_true(15s, () => not tab.texts(css(".who a")).has("Player 33"))
    expect tab.is_visible("Last season's number")
    tab.click("Save")
    expect player_named(organizer, "Player 33").details.old_number == 14
  })
}

test "each of a player's dialogs keeps its typing, however their row leaves the table"
    with test_tabs {
  (action, field) = each(("Edit player", "Full name"), ("Link to an account", "Their account"))
  is_searching = each(false, true)
  play(() => {
    league = new_league()
    organizer = league.organizer
    for number in 10..33 { _ = add_player(organizer, "Player {number}") }
    order = league.order("Zed", [1, 2, 3])
    zed = league.list_and_order("Zed", order)
    tab = organizer.open_tab("/players")
    if is_searching { tab.type(css("input[type=search]"), "Tigers") }
    wait(1s)
    tab.click("Actions for Zed")
    tab.click(action)
    tab.type(field, "Adm")
    if is_searching {
      organizer.send(Server.orders.cancel(Seen.of(PlacedOrder { player_id: zed, details: order })))
    } else {
      _ = joined("ana")
    }

    expect becomes_true(15s, () => not tab.texts(css(".who a")).has("Zed"))
    expect tab.is_visible(field) and tab.value(field) == "Adm"
  })
}
