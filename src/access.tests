import calls { Seen }
import server/access_test { Customer }
import server/scenarios { TestClient, anonymous }
import server/two_worlds
import ./book { TeamDues }
import ./helpers {
  League, add_style, add_team, cancel_order, change_order, in_cash, invited, joined, new_league,
  numbers_of, pay, place_order, player_id, refund, seen_batch, seen_book, set_old_number, signed_in,
  void_entry,
}
import ./main { play }
import ./people
import ./swaps { Swap, Trader }
import ./orders
import ./batches { NextBatch }
import ./progress

// This fails if a user can see or change what's another's, or use what's only for staff. It finds
// each export by itself, so only what's meant to be shared is listed.
test "each route keeps users apart" with scenarios {
  set_time_limit(5m)
  access_test.run(play, set_up_users, [
    :shared("/_calls/account/join"),
    :shared("/_calls/reset/*"),
    :shared_input("/_calls/orders/*", "team_id"),
    :shared_input("/_calls/orders/*", "style_id"),
    :shared_input("/_calls/rosters/*", "team_id"),
    :shared_reply("/_calls/rosters/*"),
    :shared_reply("/_calls/styles/list"),
    :shared_reply("/_calls/teams/list"),
  ])
}

// The test above lets a shared route send anything. These play a scene twice, changing only a
// secret, and fail if any route then sends an outsider something different.
test "only an organizer can tell what a player's email address is" with scenarios {
  set_time_limit(5m)
  two_worlds.run(play, worlds => {
    (league, (bo, _)) = (new_league(), invited("bo"))
    admin = league.organizer
    _ = worlds.secretly_either(
      owner: admin,
      outsiders: [bo, anonymous()],
      () => admin.post_call(Server.people.invite("Ann", "ann@example.com", :player)),
      () => admin.post_call(Server.people.invite("Ann", "amy@example.com", :player)),
    )
    try_ordering(league, bo)
    try_organizing(league, bo)
  })
}

test "a teammate can't tell a player's size, or the wishes that they didn't need" with scenarios {
  set_time_limit(5m)
  two_worlds.run(play, worlds => {
    (league, ann, (bo, _)) = (new_league(), joined("ann"), invited("bo"))
    id = player_id(ann)
    _ = worlds.secretly_either(
      owner: ann,
      outsiders: [bo, anonymous()],
      () => ann.post_call(Server.orders.place(id, league.order("Ann", [1, 2, 3], size: :small))),
      () => ann.post_call(Server.orders.place(id, league.order("Ann", [1, 8, 9], size: :large))),
    )
    try_ordering(league, bo)
  })
}

test "a teammate can't tell the size of a jersey that's been sent to print" with scenarios {
  set_time_limit(5m)
  two_worlds.run(play, worlds => {
    (league, ann, (bo, _)) = (new_league(), joined("ann"), invited("bo"))
    id = player_id(ann)
    _ = worlds.secretly_either(
      owner: ann,
      outsiders: [bo, anonymous()],
      () => ann.post_call(Server.orders.place(id, league.order("Ann", [7, 2, 3], size: :small))),
      () => ann.post_call(Server.orders.place(id, league.order("Ann", [7, 8, 9], size: :large))),
    )
    expect league.send_batch().lines.size == 1
    expect place_order(bo, league.order("Cruz", [7, 2, 3])) fails e
      and e.message.contains("Number 7")
    try_ordering(league, bo)
  })
}

test "a teammate can't tell a held player's size or wishes" with scenarios {
  set_time_limit(5m)
  is_after_batch = each(false, true)
  two_worlds.run(play, worlds => {
    (league, ann, (bo, _)) = (new_league(), joined("ann"), invited("bo"))
    id = player_id(ann)
    for number in [11, 12, 13, 14] {
      _ = league.list_and_order("Cruz", league.order("Cruz", [number, 98, 99]))
    }

    _ = worlds.secretly_either(
      owner: ann,
      outsiders: [bo, anonymous()],
      () => ann.post_call(Server.orders.place(id, league.order("Ann", [11, 12, 13], size: :small))),
      () => ann.post_call(Server.orders.place(id, league.order("Ann", [14, 13, 12], size: :large))),
    )
    if is_after_batch { expect league.send_batch().lines.size == 4 }
    try_ordering(league, bo)
    expect numbers_of([ann]) == [none]
  })
}

// Bo signs up after Ann, but wore 11 and so keeps it. If he cancels, she does get it, which shows.
test "a returning player can't tell that a held teammate wants their number" with scenarios {
  set_time_limit(5m)
  two_worlds.run(
    play,
    worlds => {
      (league, ann, (bo, _)) = (new_league(), joined("ann"), invited("bo"))
      id = player_id(ann)
      for number in [12, 13, 14] {
        _ = league.list_and_order("Cruz", league.order("Cruz", [number, 98, 99]))
      }

      _ = worlds.secretly_either(
        owner: ann,
        outsiders: [bo, anonymous()],
        () => ann.post_call(Server.orders.place(id, league.order("Ann", [11, 12, 13]))),
        () => ann.post_call(Server.orders.place(id, league.order("Ann", [14, 13, 12]))),
      )
      set_old_number(league.organizer, "bo", 11)
      place_order(bo, league.order("Cruz", [11, 2, 3]))
      change_order(bo, order => { order.wishes = [11, 4, 5] })
      expect numbers_of([ann]) == [none]
    },
    except: ["POST /_calls/orders/cancel"],
  )
}

test "until a batch is sent, a teammate can't tell whether a player has paid" with scenarios {
  set_time_limit(5m)
  two_worlds.run(play, worlds => {
    (league, (bo, _)) = (new_league(), invited("bo"))
    (admin, ann) = (league.organizer, player_id(league.sign_up("ann", [1, 2, 3])))
    league.set_down_payment(50)
    paying = Server.book.record(seen_book(admin, ann), in_cash(450))
    _ = worlds.secretly(owner: admin, outsiders: [bo, anonymous()], () => admin.post_call(paying))
    try_ordering(league, bo)
    try_organizing(league, bo)
    pay(admin, player_id(bo), 100)
    expect bo.send(Server.progress.of_player(ann)) fails e and e.kind is :not_found
  })
}

// The tests can't make up three valid wishes, so the scenes send these calls themselves.
fn try_ordering(league: League, player: TestClient) {
  place_order(player, league.order("Cruz", [1, 2, 3]))
  cancel_order(player)
  place_order(player, league.order("Cruz", [4, 5, 6]))
  change_order(player, order => { order.wishes = [1, 8, 2] })
}

// Nor can they make up what these three calls have seen.
fn try_organizing(league: League, player: TestClient) {
  nothing = seen_batch(NextBatch { lines: [], held: [], unpaid: [], absent: [] })
  expect player.send(Server.batches.send(nothing, [league.tigers])) fails e and e.kind is :forbidden
  no_dues = Seen.of(TeamDues { team_id: league.tigers, dues: [] })
  expect player.send(Server.book.settle_team(no_dues, :cash, "")) fails e and e.kind is :forbidden
  own = Trader {
    player_id: player_id(player),
    team_id: league.tigers,
    wishes: [1, 8, 2],
    number: 1,
  }

  swap = Seen.of(Swap { player: own, teammate: Trader { ..own, player_id: "other" } })
  expect player.send(Server.swaps.make(swap)) fails e and e.kind is :forbidden
}

const only_for_organizers: List<Text> = [
  "/_calls/batches/*", "/_calls/book/*", "/_calls/payments/*", "/_calls/people/*",
  "/_calls/players/*", "/_calls/styles/add", "/_calls/styles/update", "/_calls/styles/remove",
  "/_calls/swaps/*", "/_calls/teams/add", "/_calls/teams/update", "/_calls/teams/remove",
]

// List what a lower role may use after `except`, so that a route that's added later is refused too.
const only_for_admins = """
  /_calls/people/* except /_calls/people/list /_calls/people/invite /_calls/people/withdraw
  /_calls/people/set_disabled
  """

// This is called for each of two users, on one server. If the test can't make an export work, it
// prints a line to add here, and a release waits for that.
fn set_up_users(name: Str) -> Customer {
  (user, signed_out, admin) = (joined(name), joined("old-{name}"), signed_in("admin"))
  expect signed_out.post("/_calls/sign_out", "").status() == 204
  ((clerk, _), (leaver, leaver_id)) =
    (invited("clerk-{name}", :organizer), invited("left-{name}", :organizer))
  team = add_team(admin, "Team {name}")
  league = League {
    organizer: copy admin,
    tigers: copy team,
    eagles: team,
    sando: add_style(admin, "Style {name}"),
  }

  try_ordering(league, user)
  pay(clerk, player_id(user), 450)
  refund(clerk, player_id(user), 50)
  void_entry(clerk, player_id(user), 1)
  Customer {
    people: [user],
    staff: [copy admin, copy clerk],  // They may see every user's data.
    staff_only: only_for_organizers,
    refused: [(signed_out, "/_calls/account/my_name"), (clerk, only_for_admins)],
    leavers: [(leaver, admin.new_call(Server.people.set_disabled(leaver_id, true)))],
  }
}
