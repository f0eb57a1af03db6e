// Scenes of choosing the teams that a batch is for.
import calls { Seen }
import test_tabs { BrowserTab, css }
import server/scenarios { wait }
import ./batches
import ./helpers {
  League, add_team, cancel_order, joined, new_league, pay, place_order, player_id, seen_batch,
  sign_in_by_form, summary, two_teams,
}
import ./main { play }
import ./orders { PlacedOrder }

with scenarios, test_tabs

test "a team that's unticked stays so through Back and a reload, and isn't printed" {
  play(() => {
    league = new_league()
    league.set_down_payment(50)
    (organizer, ana) = (league.organizer, league.sign_up("ana", [7, 8, 9]))
    eli = league.sign_up("eli", [7, 8, 9], team: league.eagles)
    _ = league.sign_up("ben", [10, 11, 12])
    for player in [ana, eli] { pay(organizer, player_id(player), 450) }

    tab = organizer.open_tab("/printing")
    tab.click("Include Eagles")
    tab.click("ben")
    tab.type("Amount in pesos", "450")
    tab.click("Record")
    tab.back()
    expect tab.is_checked("Include Tigers") and not tab.is_checked("Include Eagles")
    tab.reload()
    expect tab.is_checked("Include Tigers") and not tab.is_checked("Include Eagles")

    tab.click("Send to print")
    expect tab.has_text(
      css("dialog"),
      "This batch is for Tigers (2 jerseys). Left for later: Eagles (1 jersey).",
    )
    tab.click("Send")
    expect summary(organizer.send(Server.batches.sheet(1))) == ["Tigers 7 ANA", "Tigers 10 BEN"]
    tab.click("Printing")
    expect tab.is_checked("Include Eagles")
  })
}

test "with no team ticked there's nothing to send, and sending forgets what was unticked" {
  play(() => {
    tab = two_teams().0.organizer.open_tab("/printing")
    tab.click("Include Eagles")
    tab.click("Include Tigers")
    expect tab.is_disabled("Send to print") and tab.texts(css(".stats dd")) == ["0", "0", "₱0"]
    tab.reload()
    expect tab.is_disabled("Send to print") and tab.texts(css(".stats dd")) == ["0", "0", "₱0"]

    tab.click("Include Tigers")
    tab.click("Send to print")
    tab.click("Send")
    tab.back()
    expect tab.texts(css("h1")) == ["Batch 2"] and tab.is_checked("Include Eagles")
  })
}

// These are in order of name, as on the screen.
table Club | label: Str {
  eagles   | "Eagles"
  sharks   | "Sharks"
  tigers   | "Tigers"
}

type Return = by_back | by_link | by_address | by_reload

// Orders, cancellations and `sent_elsewhere` are someone else's doing, while the screen is open.
type Step =
  | toggle(Club)
  | reopen(Return)
  | order(Club)
  | cancel_all(Club)
  | sent_elsewhere(Club)
  | confirm(is_accepted: Bool)

// `unticked` has the teams that the organizer unticked, and `ticked` is what the screen should
// show.
data Desk {
  league: League,
  tab: BrowserTab,
  team_ids: List<Text>,
  waiting: List<(Club, PlacedOrder)> = [],
  order_count: Int = 0,
  ticked: List<Club> = [],
  unticked: List<Club> = [],
}

fn Desk.jerseys_of(self, club: Club) -> Int { @waiting.count(it => it.0 == club) }

fn Desk.ready(self) -> List<Club> { Club.all.filter(club => @jerseys_of(club) > 0) }

fn Desk.listed(self, clubs: [Club]) -> Text {
  clubs.map(club => "{club.label} ({@jerseys_of(club).with_noun("jersey", "jerseys")})").join(", ")
}

fn Desk.take_step(edit self, step: Step) {
  organizer = copy @league.organizer
  match step {
    :toggle(club) => if @ready().has(club) {
      @tab.click("Include {club.label}")
      was_ticked = @ticked.has(club)
      @ticked.retain(it => it != club)
      @unticked.retain(it => it != club)
      if was_ticked { @unticked.push(club) } else { @ticked.push(club) }
    }
    :reopen(way) => @reopen(way)
    :order(club) => {
      details = @league.order("Cruz", [@order_count, 98, 99], team: @team_ids[Int(club)])
      id = @league.list_and_order("Cruz", details)
      @waiting.push((club, PlacedOrder { player_id: id, details }))
      @order_count += 1
    }
    :cancel_all(club) => {
      for (_, placed) in @waiting.filter(it => it.0 == club) {
        organizer.send(Server.orders.cancel(Seen.of(placed)))
      }

      @waiting.retain(it => it.0 != club)
    }
    :sent_elsewhere(club) => if @ready().has(club) {
      seen = seen_batch(organizer.send(Server.batches.next()))
      _ = organizer.send(Server.batches.send(seen, [@team_ids[Int(club)]]))
      @waiting.retain(it => it.0 != club)
    }
    :confirm(is_accepted) => @confirm(is_accepted)
  }
}

fn Desk.reopen(edit self, way: Return) {
  if way is not :by_reload { @tab.click("Setup") }
  match way {
    :by_back => @tab.back()
    :by_link => @tab.click("Printing")
    :by_address => @tab.visit("/printing")
    :by_reload => @tab.reload()
  }

  @ticked = @ready().filter(club => not @unticked.has(club))
}

fn Desk.confirm(edit self, is_accepted: Bool) {
  (sent, left) =
    (@ready().filter(it => @ticked.has(it)), @ready().filter(it => not @ticked.has(it)))
  expect @tab.is_disabled("Send to print") == sent.is_empty()
  if sent.is_empty() { return }

  @tab.click("Send to print")
  later: Text = if left.is_empty() { "" } else { " Left for later: {@listed(left)}." }
  expect @tab.has_text(css("dialog"), "This batch is for {@listed(sent)}.{later} This can't")
  @tab.click(if is_accepted { "Send" } else { "Cancel" })

  // Someone else's change stops a batch once, and that leaves the ticks as they were.
  if not is_accepted or @tab.has_text(css("body"), "changed since") { return }

  expect @tab.texts(css(".team-sheet h3")) == sent.map(club => Text(club.label))
  expect @tab.count(css(".named")) == sent.sum(club => @jerseys_of(club))
  @waiting.retain(it => not sent.has(it.0))
  @unticked = []
  @reopen(:by_link)
}

fn play_desk(steps: [Step]) {
  league = new_league()
  team_ids = [league.eagles, add_team(league.organizer, "Sharks"), league.tigers].map(id => copy id)
  var desk = Desk { tab: league.organizer.open_tab("/printing"), league, team_ids }
  for club in [Club.eagles, :sharks, :tigers, :tigers] { desk.take_step(:order(club)) }
  desk.reopen(:by_reload)
  for step in steps {
    desk.take_step(step)
    wait(15s)
    expect desk.tab.count(css(".team-sheet")) == desk.ready().size
    for club in desk.ready() {
      expect desk.tab.is_checked("Include {club.label}") == desk.ticked.has(club)
    }
  }
}

test "the ticks are as the organizer left them, and a batch is for the teams that it names" (
  first: Club,
  steps: [Step; 10],
) {
  set_time_limit(5m)
  play(() => play_desk([Step.toggle(first)] + steps + [Step.reopen(:by_link), :confirm(true)]))
}

test "an unticked team stays so while it's empty, and through someone else's batch" {
  way = each(Return.all)
  play(() => play_desk([
    :toggle(:eagles),
    :cancel_all(:eagles),
    :reopen(way),
    :order(:eagles),
    :sent_elsewhere(:sharks),
    :confirm(false),
    :reopen(way),
    :confirm(true),
  ]))
}

test "a team can be unticked even if the browser can't save that" {
  play(() => {
    tab = two_teams().0.organizer.open_tab("/printing")
    tab.set_storage_full(true)
    tab.click("Include Eagles")
    tab.click("Setup")
    tab.back()
    tab.click("Send to print")
    tab.click("Send")
    expect tab.texts(css(".team-sheet h3")) == ["Tigers"]
  })
}

test "an untick is its own browser tab's, and outlasts signing in again" {
  play(() => {
    organizer = two_teams().0.organizer
    tab = organizer.open_tab("/printing")
    tab.click("Include Eagles")
    expect organizer.open_tab("/printing").is_checked("Include Eagles")
    tab.click("Sign out")
    sign_in_by_form(tab, "admin", "a-password")
    tab.click("Printing")
    expect tab.is_checked("Include Tigers") and not tab.is_checked("Include Eagles")
  })
}

test "a ticked team that's empty when the confirmation opens isn't printed if it fills again" {
  (has_page_heard, delay) = (each(true, false), each(15s, 20m))
  play(() => {
    (league, eli) = (new_league(), joined("eli"))
    _ = league.sign_up("ana", [7, 8, 9])
    order = league.order("eli", [7, 8, 9], team: league.eagles)
    place_order(eli, order)
    tab = league.organizer.open_tab("/printing")
    cancel_order(eli)
    wait(15s)
    tab.click("Send to print")
    expect tab.has_text(css("dialog"), "This batch is for Tigers (1 jersey). This can't")
    if not has_page_heard { tab.set_network(:offline) }
    place_order(eli, order)
    wait(delay)
    tab.set_network(:ok)
    tab.click("Send")
    expect league.organizer.send(Server.batches.next()).lines.any(line => line.lettering == "ELI")
  })
}
