import calls { Edit }
import tasks
import server/scenarios { kill, start }
import ./helpers {
  add_player, change_order, invited, joined, new_league, numbers_of, pay, place_order, player_id,
  seen_batch, set_old_number, summary, two_teams, waiting_order,
}
import ./main { play }
import ./orders
import ./styles

with scenarios

test "a held player is left out of the batch, and is in the next once they choose again" {
  play(() => {
    league = new_league()
    for name in ["ana", "ben", "cris"] { _ = league.sign_up(name, [9, 7, 8]) }
    dino = league.sign_up("dino", [7, 8, 9])
    expect summary(league.send_batch()) == ["Tigers 7 BEN", "Tigers 8 CRIS", "Tigers 9 ANA"]
    expect numbers_of([dino]) == [none]
    expect league.send_batch() fails e and e.message == "There are no jerseys to send."

    change_order(dino, order => { order.wishes = [10, 11, 12] })
    expect summary(league.send_batch()) == ["Tigers 10 DINO"]
  })
}

test "a printed number is kept from a latecomer, even one who wore it last season" {
  play(() => {
    league = new_league()
    _ = (league.sign_up("ana", [23, 1, 2]), league.send_batch())
    _ = add_player(league.organizer, "Jun Reyes", 23, "jun@example.com")
    kill()
    start([])

    jun = joined("jun")
    expect place_order(jun, league.order("Reyes", [23, 24, 8])) fails e
      and e.message == "Number 23 has been sent to print. Choose from the numbers that are left."
    place_order(jun, league.order("Reyes", [23, 24, 8], team: league.eagles))
    expect change_order(jun, order => { order.team_id = league.tigers }) fails e
      and e.message.contains("Number 23")
    expect numbers_of([jun]) == [23]
  })
}

test "a held player can correct their size, but not take a printed number by a late record" {
  play(() => {
    league = new_league()
    for name in ["ana", "ben", "cris"] { _ = league.sign_up(name, [7, 8, 9]) }
    (dino, _) = (league.sign_up("dino", [7, 8, 9]), league.send_batch())
    change_order(dino, order => { order.size = :large })
    set_old_number(league.organizer, "dino", 7)
    expect numbers_of([dino]) == [none]
  })
}

test "nobody can change, cancel or repeat an order that has been sent to print" {
  play(() => {
    league = new_league()
    ana = league.sign_up("ana", [1, 2, 3])
    (placed, other) = (waiting_order(ana).placed, league.order("Ana", [4, 5, 6]))
    _ = league.send_batch()
    for client in [ana, league.organizer] {
      change = Server.orders.change(placed.player_id, Edit.of(placed.details, other))
      expect client.send(change) fails e and e.message.contains("sent to print")
      expect client.send(Server.orders.cancel(Seen.of(placed))) fails e
        and e.message.contains("sent to print")
      expect client.send(Server.orders.place(placed.player_id, other)) fails e
        and e.message.contains("sent to print")
    }
  })
}

test "a sheet stays as it was sent when its team and style are edited" {
  play(() => {
    league = new_league()
    (organizer, _, sent) = (league.organizer, league.sign_up("ana", [1, 2, 3]), league.send_batch())
    Line { team, style, .. } = sent.lines[0]
    _ = organizer.send(Server.teams.update(team.id, Edit.of(team.details, TeamDetails {
      ..team.details,
      name: "Lions",
    })))

    _ = organizer.send(Server.styles.update(league.sando, Edit.of(style, Style {
      ..style,
      price: 999,
    })))

    expect organizer.send(Server.batches.sheet(1)) == sent
    lions = copy organizer.send(Server.teams.list())[1]
    expect organizer.send(Server.teams.remove(Seen.of(lions))) fails e
      and e.message.contains("have ordered")
  })
}

test "a batch has only the teams that were chosen" {
  play(() => {
    (league, ana, _) = two_teams()
    seen = seen_batch(league.organizer.send(Server.batches.next()))
    expect ana.send(Server.batches.send(seen, [league.eagles])) fails e and e.kind is :forbidden
    number = league.organizer.send(Server.batches.send(seen, [league.eagles]))
    expect summary(league.organizer.send(Server.batches.sheet(number))) == ["Eagles 7 BEN"]
    expect numbers_of([ana]) == [7]
  })
}

test "a batch with no jerseys is refused as empty, and one that's sent again as out of date" {
  play(() => {
    league = new_league()
    league.set_down_payment(50)
    organizer = league.organizer
    pay(organizer, player_id(league.sign_up("ana", [7, 8, 9])), 450)
    seen = seen_batch(organizer.send(Server.batches.next()))
    for team_ids in [List<Text>(), [league.eagles]] {
      expect organizer.send(Server.batches.send(seen, team_ids)) fails e
        and e.message == "There are no jerseys to send."
    }

    expect organizer.send(Server.batches.send(seen, [league.tigers])) == 1
    expect organizer.send(Server.batches.send(seen, [league.tigers])) fails e
      and e.message
        == "The orders, the payments or the players have changed since you looked. Check them, and send again."
  })
}

test "a request to send a batch may give the next batch just as the server gave it" {
  play(() => {
    league = new_league()
    league.set_down_payment(50)
    organizer = league.organizer
    pay(organizer, player_id(league.sign_up("ana", [7, 8, 9])), 450)
    _ = league.sign_up("ben", [7, 8, 9])
    shown = organizer.post_call(Server.batches.next()).body
    expect shown.contains("still_needed")

    seen = seen_batch(organizer.send(Server.batches.next()))
    var call = organizer.new_call(Server.batches.send(seen, [league.tigers]))
    call.body = "\{\"seen\":{shown},\"team_ids\":[\"{league.tigers}\"]}"
    expect call.send().status() == 200
    expect summary(organizer.send(Server.batches.sheet(1))) == ["Tigers 7 ANA"]
  })
}

test "when a player edits as the batch is sent, one is refused and nothing unseen is printed" {
  play(() => {
    simulate(only: [], () => {
      league = new_league()
      ana = league.sign_up("ana", [1, 2, 3])
      (organizer, placed) = (league.organizer, waiting_order(ana).placed)
      seen = seen_batch(organizer.send(Server.batches.next()))
      racing = [
        organizer.new_call(Server.batches.send(seen, [league.tigers])),
        ana.new_call(
          Server.orders.change(placed.player_id, Edit.of(placed.details, league.order("ana", [
            4, 5, 6,
          ])))
        ),
      ]

      worked = tasks.map_index(2, i => racing[i].send().status() == 200)
      expect worked[0] != worked[1]
      if worked[0] {
        expect summary(organizer.send(Server.batches.sheet(1))) == ["Tigers 1 ANA"]
      } else {
        expect organizer.send(Server.batches.list()).is_empty() and numbers_of([ana]) == [4]
      }
    })
  })
}

test "when a returning player orders as two organizers send, the number is printed once" {
  play(() => {
    (league, (olga, _)) = (new_league(), invited("olga", :organizer))
    (admin, ana) = (league.organizer, league.sign_up("ana", [23, 1, 2]))
    jun = add_player(admin, "Jun", 23)
    sending = Server.batches.send(seen_batch(admin.send(Server.batches.next())), [league.tigers])
    racing = [
      admin.new_call(sending),
      olga.new_call(sending),
      admin.new_call(Server.orders.place(jun, league.order("Jun", [23, 4, 5]))),
    ]

    // Whichever comes first, the other two are refused.
    worked = simulate(only: [], () => tasks.map_index(3, i => racing[i].send().status() == 200))
    expect worked.count(it => it) == 1
    if worked[2] {
      expect admin.send(Server.batches.list()).is_empty() and numbers_of([ana]) == [1]
    } else {
      sender: Text = if worked[0] { "Admin" } else { "olga" }
      expect admin.send(Server.batches.list()).map(batch => copy batch.sent_by) == [sender]
      expect summary(admin.send(Server.batches.sheet(1))) == ["Tigers 23 ANA"]
    }
  })
}

test "a batch is sent once and whole, even if the server crashes or its disk fails" {
  play(() => {
    league = new_league()
    _ = (league.sign_up("ana", [1, 2, 3]), league.sign_up("ben", [1, 2, 3]))
    sending =
      Server.batches.send(seen_batch(league.organizer.send(Server.batches.next())), [league.tigers])
    same_call = league.organizer.with_header("idempotency-key", "first-batch")
    _ = simulate(() => same_call.post_call(sending))
    expect same_call.send(sending) == 1
    expect league.organizer.send(Server.batches.list()).map(batch => batch.jersey_count) == [2]
  })
}
