// Scenes that start from rows which an older release could save, and this one's rules would refuse.
import test_tabs
import server/private_rows { Private }
import server/rules
import server/saved_state
import server/scenarios { wait }
import server/store
import ./account { joined, signed_in }
import ./main { play_after }
import ./players { add_player, all_players, invite, player_named, seen_linking }
import ./state { Player }

with scenarios

// Two of State's tables, with no rules or indexes.
type Unchecked {
  players: store.Table<Text, Player> = store.Table(),
  emails: store.Table<Text, Private<Text>> = store.Table(),
}

Unchecked is store.Tables

Unchecked is saved_state.Stored {
  fn rules(_before: Unchecked, _after: Unchecked, edit _tx: saved_state.Tx) {}
}

fn save_old_rows() {
  database = saved_state.Database<Unchecked>.new()
  with saved_state.Store = database.open() {
    database.change(rules.no_caller(), (db, _) => {
      db.players.put("blank", Player { name: "\u{3164}", old_number: 9 })
      for (id, old_number, address) in [
        ("upper", 5, "PEÑA@example.com"), ("lower", 6, "peña@example.com"),
      ] {
        db.players.put(id, Player { name: id, old_number })
        db.emails.put(id, Private(id, Text(address)))
      }
    })
  }
}

fn play(scene: fn()) {
  play_after(() => save_old_rows() catch e { panic("{e}") }, scene)
}

test "a blank name that's already saved loads, and has to be corrected before it's linked"
    with test_tabs {
  play(() => {
    (organizer, jun) = (signed_in("admin"), joined("jun"))
    expect organizer.send(Server.players.link(seen_linking(organizer, "\u{3164}", "jun"))) fails e
      and e.message.contains("Correct it first")

    tab = organizer.open_tab("/players")
    tab.click("Actions for \u{3164}")
    tab.click("Edit player")
    tab.click("Save")
    expect tab.is_visible("Enter a name that can be seen.")
    tab.type("Full name", "Jun Reyes")
    tab.click("Save")
    organizer.send(Server.players.link(seen_linking(organizer, "Jun Reyes", "jun")))
    expect jun.send(Server.account.my_name()) == "Jun Reyes"
  })
}

test "two players who were saved with one address load, and can be linked" {
  (mailbox, own, other) =
    each(("peña", "lower", "upper"), ("PEÑA", "upper", "lower"), ("pen\u{303}a", "lower", "upper"))
  play(() => {
    organizer = signed_in("admin")
    invite(organizer, "Peña", mailbox)
    expect player_named(organizer, own).has_account and all_players(organizer).size == 4

    _ = add_player(organizer, "Jun Peña")
    organizer.send(Server.players.link(seen_linking(organizer, "Jun Peña", own)))
    wait(1h)
    invite(organizer, "Peña", mailbox)
    expect not player_named(organizer, other).has_account

    organizer.send(Server.players.link(seen_linking(organizer, other, "Jun Peña")))
    expect player_named(organizer, other).has_account and all_players(organizer).size == 3
  })
}
