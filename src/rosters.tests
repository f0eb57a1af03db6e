import test_tabs { css, role }
import server/scenarios
import ../share/numbers { Wishes }
import ./helpers { joined, new_league }
import ./main { play }
import ./numbering { Popular, Request, Signup, requests_of }
import ./state { Jersey, Order, Player, SavedStyle, Team }

test "anyone in the league sees who wears what on each team" with scenarios, test_tabs {
  play(() => {
    league = new_league()
    _ = (league.sign_up("ana", [10, 9, 8]), league.send_batch())
    for name in ["ben", "cris", "dino", "eli"] { _ = league.sign_up(name, [30, 9, 0]) }
    tab = joined("fay").open_tab("/teams")
    expect tab.texts(css(".team-card .muted"))
      == ["No orders yet", "1 sent to print, 3 waiting, 1 held"]
    expect tab.is_visible("0 · 9 · 10 · 30")

    tab.click("Tigers")
    expect tab.texts(css(".locker-room b")) == ["dino", "cris", "ana", "ben", "eli"]
    expect tab.texts(css(".locker-room .badge"))
      == ["Waiting", "Waiting", "Sent to print", "Waiting", "Held"]
    expect tab.is_visible(role(:img, "Jersey ANA 10"))
      and tab.is_visible(role(:img, "Jersey BEN 30"))
  })
}

const sando = Style { name: "Sando", cut: :sleeveless, pattern: :plain, price: 450 }

fn save_order(edit db: State, player_id: Str, request: Request, place: Int) {
  db.players.put(player_id, Player { name: "Player {player_id}", old_number: request.old_number })
  db.orders.put(player_id, Order {
    team_id: "tigers",
    style_id: "sando",
    size: :medium,
    printed_name: "Cruz",
    wishes: request.wishes,
    place,
  })
}

fn save_jersey(edit db: State, number: Number) {
  db.players.put("veteran", Player { name: "Someone" })
  db.jerseys.put(("tigers", number), Jersey {
    player_id: "veteran",
    batch: 1,
    team_name: "Tigers",
    colors: Colors { body: :red, trim: :white },
    style: sando,
    size: :medium,
    lettering: "CRUZ",
  })
}

// A team on which those who `are_returning` rank their old number first.
fn team_of(printed: Popular?, signups: [Signup], are_returning: [Bool]) -> State {
  var db = State {}
  db.styles.put("sando", SavedStyle { style: sando })
  if printed is some(number) { save_jersey(edit db, number) }
  for i, request in requests_of(signups) {
    old_number = if are_returning.get(i) == true {
      some(request.wishes[0])
    } else {
      request.old_number
    }

    save_order(edit db, "{i}", Request { ..request, old_number }, i)
  }

  db
}

fn every_ranking() -> List<Wishes> {
  var rankings = List<Wishes>()
  for code in 0..6 * 6 * 6 {
    rankings.push(Wishes.of([code / 36, code / 6 % 6, code % 6]) else continue)
  }

  rankings
}

// The rule in NOTES.md, worked out from the line and not from the board.
fn has_no_forecast(db: State, id: Str, wishes: Wishes) -> Bool {
  line = lineup.of_team(db, "tigers")
  own = line.first_where(entry => entry.player_id == id) else return false
  if not own.keeps_old_number() or own.number == wishes[0] { return false }
  for wish in wishes {
    if db.jerseys.has(("tigers", wish)) { continue }
    holder = line.first_where(entry => entry.number == wish) else return false
    if holder.player_id == id { return true }
    if not holder.keeps_old_number() { return holder.order.place < own.order.place }
  }

  false
}

// The player is at `position` in the line, or is new if the line is shorter than that.
test "the number that a player is told to expect is the one that saving gives them" (
  printed: Popular?,
  signups: List<Signup>,
  are_returning: [Bool; 6],
  position: Popular,
  worn_if_new: Popular?,
) {
  db = team_of(printed, signups, are_returning)
  id: Text = "{position}"
  old_number = if db.players.get(id) is some(player) { player.old_number } else { worn_if_new }
  outlook = outlook_of(db, "tigers", id, old_number)
  for wishes in every_ranking() {
    var after = copy db
    save_order(edit after, id, Request { wishes, old_number }, position)
    saved = lineup.of_team(after, "tigers").first_where(entry => entry.player_id == id) else never
    expect outlook.is_unsure(wishes) == has_no_forecast(db, id, wishes)
    expect outlook.number_for(wishes) == if outlook.is_unsure(wishes) { none } else { saved.number }
  }
}

// Whether each player has a number, which it is, and whether they've kept it from last season.
fn outcome(db: State) -> List<(Number?, Bool)> {
  lineup.of_team(db, "tigers").map(entry => (entry.number, entry.keeps_old_number()))
}

// What "0" to "3" are shown, apart from `owner`, along with someone who hasn't ordered.
fn shown_to_others(db: State, owner: Int) -> (Roster, List<Outlook>) {
  others = [0, 1, 2, 3, 4].filter(player => player != owner)
  team = ListedTeam("tigers", Team { name: "Tigers", colors: Colors { body: :red, trim: :white } })
  (
    roster(db, team),
    others.map(
      player => outlook_of(db, "tigers", "{player}", db.players.get("{player}")?.old_number)
    ),
  )
}

// This tries every other ranking of the popular numbers, for each of four players.
test "a size or a wish that moves nobody's number makes no difference to a teammate's board" (
  printed: Popular?,
  signups: [Signup; 4],
  are_returning: [Bool; 4],
) {
  db = team_of(printed, signups, are_returning)
  for owner in 0..4 {
    (numbers, shown) = (outcome(db), shown_to_others(db, owner))
    for wishes in every_ranking() {
      var other = copy db
      _ = other.orders.update("{owner}", order => {
        order.wishes = wishes
        order.size = :large
      })

      if outcome(other) == numbers { expect shown_to_others(other, owner) == shown }
    }
  }
}
