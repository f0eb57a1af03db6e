// Scenes that start from rows which an older release could save, and this one's rules would refuse.
import calls { Edit }
import test_tabs { css }
import server/jobs
import server/private_rows { Private }
import server/rules
import server/saved_state
import server/scenarios { checkpoint, wait }
import server/store
import ../share/kit { Colors, Style }
import ../share/money { Balance }
import ./account
import ./batches
import ./helpers {
  add_player, all_players, invite, joined, mail_to, player_named, seen_batch, seen_linking,
  signed_in,
}
import ./main { play_after }
import ./payments
import ./players
import ./state { Order, Player, SavedStyle, Team }
import ./styles
import ./teams { TeamDetails }

with scenarios

// Some of State's tables, with no rules or indexes, as they were before it had a book.
type Unchecked {
  players: store.Table<Text, Player> = store.Table(),
  emails: store.Table<Text, Private<Text>> = store.Table(),
  teams: store.Table<Text, Team> = store.Table(),
  styles: store.Table<Text, SavedStyle> = store.Table(),
  orders: store.Table<Text, Order> = store.Table(),
  last_place: Int = 0,
}

Unchecked is store.Tables

Unchecked is saved_state.Stored {
  keeps_jobs = true

  fn rules(_before: Unchecked, _after: Unchecked, edit _tx: saved_state.Tx) {}
}

fn save_old_rows() {
  database = saved_state.Database<Unchecked>.new()
  with saved_state.Store = database.open() {
    database.change(rules.no_caller(), (db, _) => {
      db.players.put("blank", Player { name: "\u{3164}", old_number: 9 })
      for (id, old_number, address) in [
        ("upper", 5, "PEÑA@example.com"), ("lower", 6, "peña@example.com"),
      ] {
        db.players.put(id, Player { name: id, old_number })
        db.emails.put(id, Private(id, Text(address)))
      }
    })
  }
}

fn play(scene: fn()) {
  play_after(() => save_old_rows() catch e { panic("{e}") }, scene)
}

test "a blank name that's already saved loads, and has to be corrected before it's linked"
    with test_tabs {
  play(() => {
    (organizer, jun) = (signed_in("admin"), joined("jun"))
    expect organizer.send(Server.players.link(seen_linking(organizer, "\u{3164}", "jun"))) fails e
      and e.message.contains("Correct it first")

    tab = organizer.open_tab("/players")
    tab.click("Actions for \u{3164}")
    tab.click("Edit player")
    tab.click("Save")
    expect tab.is_visible("Enter a name that can be seen.")
    tab.type("Full name", "Jun Reyes")
    tab.click("Save")
    organizer.send(Server.players.link(seen_linking(organizer, "Jun Reyes", "jun")))
    expect jun.send(Server.account.my_name()) == "Jun Reyes"
  })
}

test "two players who were saved with one address load, and can be linked" {
  (mailbox, own, other) =
    each(("peña", "lower", "upper"), ("PEÑA", "upper", "lower"), ("pen\u{303}a", "lower", "upper"))
  play(() => {
    organizer = signed_in("admin")
    invite(organizer, "Peña", mailbox)
    expect player_named(organizer, own).has_account and all_players(organizer).size == 4

    _ = add_player(organizer, "Jun Peña")
    organizer.send(Server.players.link(seen_linking(organizer, "Jun Peña", own)))
    wait(1h)
    invite(organizer, "Peña", mailbox)
    expect not player_named(organizer, other).has_account

    organizer.send(Server.players.link(seen_linking(organizer, other, "Jun Peña")))
    expect player_named(organizer, other).has_account and all_players(organizer).size == 3
  })
}

// A notice used to be just a player's id.
data OldNotices {}

OldNotices is jobs.Queue { name = "notices" }

fn save_old_order(team_name: Text = "Tigers", style_name: Text = "Sando") {
  database = saved_state.Database<Unchecked>.new()
  with saved_state.Store = database.open() {
    database.change(rules.no_caller(), (db, tx) => {
      db.players.put("ben", Player { name: "Ben" })
      db.emails.put("ben", Private("ben", Text("ben@example.com")))
      OldNotices {}.add(edit tx, "ben", "ben")
      db.teams.put("tigers", Team { name: team_name, colors: Colors { body: :red, trim: :white } })
      style = Style { name: style_name, cut: :sleeveless, pattern: :plain, price: 450 }
      db.styles.put("sando", SavedStyle { style })
      db.last_place = 1
      db.orders.put("ben", Order {
        team_id: "tigers",
        style_id: "sando",
        size: :medium,
        printed_name: " Ben ",
        wishes: [7, 8, 9],
        place: 1,
      })
    })
  }
}

test "an order from before the book loads with nothing paid, and needs no down payment" {
  play_after(
    () => save_old_order() catch e { panic("{e}") },
    () => {
      organizer = signed_in("admin")
      expect organizer.send(Server.payments.down_payment()) == 0
      expect organizer.send(Server.payments.overview()).league == Balance { price: 450, due: 450 }
      next = organizer.send(Server.batches.next())
      expect next.lines.map(line => Int(line.number)) == [7] and next.unpaid.is_empty()
      expect organizer.send(Server.batches.send(seen_batch(next), ["tigers"])) == 1
    },
  )
}

test "an email that an older release left waiting is still sent" {
  play_after(
    () => save_old_order() catch e { panic("{e}") },
    () => {
      (_, since) = (joined("ben"), checkpoint())
      wait(5m)
      expect mail_to("ben", since)
        == ["Your number for Tigers is now 7. It's final once it's sent to print."]
    },
  )
}

test "a saved name with a line break loads, and is only refused once it's edited" with test_tabs {
  play_after(
    () => save_old_order(team_name: "Blue\r\nKings", style_name: "Sando\n\u{1}") catch e {
      panic("{e}")
    },
    () => {
      organizer = signed_in("admin")
      team = copy organizer.send(Server.teams.list())[0].details
      style = copy organizer.send(Server.styles.list())[0].style
      renaming = Edit.of(team, TeamDetails { ..team, name: "Red\nKings" })
      expect organizer.send(Server.teams.update("tigers", renaming)) fails e and e.field == "name"
      recoloring =
        Edit.of(team, TeamDetails { ..team, colors: Colors { body: :navy, trim: :gold } })
      expect organizer.send(Server.teams.update("tigers", recoloring)).name == "Blue\r\nKings"
      repricing = Edit.of(style, Style { ..style, price: 500 })
      expect organizer.send(Server.styles.update("sando", repricing)).price == 500

      tab = organizer.open_tab("/printing")
      tab.click("Send to print")
      tab.click("Send")
      expect tab.texts(css(".named b")) == ["BEN"] and tab.count(css(".marked")) == 0
    },
  )
}
