import calls { Edit }
import tasks
import server/scenarios { TestClient, checkpoint, wait }
import ./helpers {
  League, ana_and_ben, figures, invited, mail_to, new_league, numbers_of, pay, player_id,
  player_named, set_old_number, standing_of, summary, waiting_order,
}
import ./main { play }
import ./orders { OrderDetails }
import ./progress

with scenarios

fn offers_for(league: League, player: TestClient) -> List<Offer> {
  league.organizer.send(Server.swaps.offers(player_id(player)))
}

fn seen_swap(league: League, player: TestClient, teammate: TestClient) -> Seen<Swap> {
  offered = offers_for(league, player).map(offer => copy offer.swap)
  Seen.of(offered.first_where(it => it.teammate.player_id == player_id(teammate)) else never)
}

fn swap(league: League, player: TestClient, teammate: TestClient) {
  league.organizer.send(Server.swaps.make(seen_swap(league, player, teammate)))
}

test "each gets the other's number as their first wish, and a second swap gives it back" {
  play(() => {
    (league, ana, ben) = ana_and_ben()
    swap(league, ana, ben)
    expect standing_of([ana, ben]) == [(10, [10, 7, 8]), (7, [7, 10, 11])]
    if each(true, false) { swap(league, ana, ben) } else { swap(league, ben, ana) }
    expect standing_of([ana, ben]) == [(7, [7, 10, 8]), (10, [10, 7, 11])]
  })
}

test "teammates with the same wishes are swapped, emailed and printed with their own names" {
  play(() => {
    league = new_league()
    ana = league.sign_up("ana", [7, 8, 9], size: :small)
    ben = league.sign_up("ben", [7, 8, 9], size: :large)
    (cy, since) = (league.sign_up("cy", [20, 21, 22]), checkpoint())
    swap(league, ana, ben)
    expect standing_of([ana, ben, cy]) == [(8, [8, 7, 9]), (7, [7, 8, 9]), (20, [20, 21, 22])]
    wait(3m)
    expect ["ana", "ben", "cy"].map(name => mail_to(name, since)) == [
      ["Your number for Tigers is now 8. It's final once it's sent to print."],
      ["Your number for Tigers is now 7. It's final once it's sent to print."],
      [],
    ]

    sheet = league.send_batch()
    expect summary(sheet) == ["Tigers 7 BEN", "Tigers 8 ANA", "Tigers 20 CY"]
    expect sheet.lines.map(line => line.size) == [:large, :small, :medium]
  })
}

test "a returning player can swap their old number away, and it's still listed" {
  play(() => {
    league = new_league()
    (ana, jun) = (league.sign_up("ana", [5, 6, 7]), league.sign_up("jun", [23, 1, 2]))
    set_old_number(league.organizer, "jun", 23)
    swap(league, ana, jun)
    expect standing_of([ana, jun]) == [(23, [23, 5, 6]), (5, [5, 23, 1])]
    expect player_named(league.organizer, "jun").details.old_number == 23
  })
}

test "neither a missing down payment nor a printed backup stops a swap, and money stays put" {
  play(() => {
    league = new_league()
    league.set_down_payment(50)
    (organizer, ana) = (league.organizer, league.sign_up("ana", [7, 8, 9]))
    pay(organizer, player_id(league.sign_up("cy", [8, 20, 21])), 450)
    expect summary(league.send_batch()) == ["Tigers 8 CY"]
    ben = league.sign_up("ben", [10, 11, 12])
    pay(organizer, player_id(ben), 225)
    swap(league, ana, ben)
    expect standing_of([ana]) == [(10, [10, 7, 8])]
    expect ana.send(Server.progress.mine()).statement.still_needed == 225
    expect figures(organizer, player_id(ben)) == (450, 225, 225, 0)
    expect summary(league.send_batch()) == ["Tigers 7 BEN"]
  })
}

test "only a teammate with a waiting number is offered or accepted, and only for an organizer" {
  play(() => {
    league = new_league()
    (cy, _) = (league.sign_up("cy", [1, 2, 3]), league.send_batch())
    [ana, ben, _, held] =
      ["ana", "ben", "di", "eli"].map(name => league.sign_up(name, [9, 8, 7])) else never
    eagle = league.sign_up("fe", [4, 5, 6], team: league.eagles)
    expect offers_for(league, ana).map(it => copy it.teammate_name) == ["di", "ben"]
    expect [cy, held, eagle, league.organizer].all(it => offers_for(league, it).is_empty())

    (seen, before) = (seen_swap(league, ana, ben), standing_of([ana, ben, held, eagle]))
    own = seen.value.player
    abroad = Trader { ..own, player_id: player_id(eagle), wishes: [4, 5, 6], number: 4 }
    refused: List<(Trader, Text)> = [
      (own, "two players on the same team"),
      (Trader { ..own, player_id: player_id(held), number: 7 }, "eli is held"),
      (Trader { ..own, player_id: player_id(cy), wishes: [1, 2, 3], number: 1 }, "sent to print"),
      (Trader { ..abroad, team_id: league.eagles }, "two players on the same team"),
      (abroad, "fe is now on another team"),
      (Trader { ..own, player_id: "nobody" }, "isn't listed"),
    ]

    for (other, reason) in refused {
      for asked in [Swap { player: own, teammate: other }, Swap { player: other, teammate: own }] {
        expect league.organizer.send(Server.swaps.make(Seen.of(asked))) fails e
          and e.message.contains(reason)
      }
    }

    expect ana.send(Server.swaps.make(seen)) fails e and e.kind is :forbidden
    expect ana.send(Server.swaps.offers(player_id(ana))) fails e and e.kind is :forbidden
    expect standing_of([ana, ben, held, eagle]) == before
  })
}

test "a swap is refused if an earlier signup would get one of the numbers, until he's printed" {
  play(() => {
    league = new_league()
    league.set_down_payment(50)
    (ana, cy) = (league.sign_up("ana", [7, 8, 9]), league.sign_up("cy", [7, 20, 21]))
    (ben, since) = (league.sign_up("ben", [10, 11, 12]), checkpoint())
    for (player, teammate) in [(ana, ben), (ben, ana)] {
      expect swap(league, player, teammate) fails e
        and e.message
          == "7 wouldn't go to ben but to cy, who ranked it and signed up earlier. So the swap wasn't made."
    }

    expect standing_of([ana, cy, ben]) == [(7, [7, 8, 9]), (20, [7, 20, 21]), (10, [10, 11, 12])]
    wait(3m)
    expect ["ana", "cy", "ben"].all(name => mail_to(name, since) == [])

    pay(league.organizer, player_id(cy), 225)
    expect summary(league.send_batch()) == ["Tigers 20 CY"]
    swap(league, ana, ben)
    expect numbers_of([ana, ben]) == [10, 7]
  })
}

test "an old number that's let go of goes to another who wore it, but not to a later signup" {
  has_cy_worn_it = each(true, false)
  play(() => {
    (league, ana, ben) = ana_and_ben()
    cy = league.sign_up("cy", [10, 20, 21])
    set_old_number(league.organizer, "ben", 10)
    if has_cy_worn_it {
      set_old_number(league.organizer, "cy", 10)
      expect swap(league, ana, ben) fails e
        and e.message
          == "10 wouldn't go to ana but to cy, who wore it last season and ranked it first. So the swap wasn't made."
      expect standing_of([ana, ben, cy]) == [(7, [7, 8, 9]), (10, [10, 11, 12]), (20, [10, 20, 21])]
    } else {
      swap(league, ana, ben)
      expect numbers_of([ana, ben, cy]) == [10, 7, 20]
    }
  })
}

test "when two organizers swap one player as her teammate changes his wishes, no swap is half made" {
  play(() => {
    ((league, ana, ben), (mae, _)) = (ana_and_ben(), invited("mae", :organizer))
    (cy, placed) = (league.sign_up("cy", [20, 21, 22]), waiting_order(ben).placed)
    change = Edit.of(placed.details, OrderDetails { ..placed.details, wishes: [11, 12, 13] })
    racing = [
      league.organizer.new_call(Server.swaps.make(seen_swap(league, ana, ben))),
      mae.new_call(Server.swaps.make(seen_swap(league, cy, ana))),
      ben.new_call(Server.orders.change(placed.player_id, change)),
    ]

    worked = simulate(only: [], () => tasks.map_index(3, i => racing[i].send().status() == 200))
    if worked[0] {
      expect worked == [true, false, false] and numbers_of([ana, ben, cy]) == [10, 7, 20]
    } else {
      expect worked == [false, true, true] and numbers_of([ana, ben, cy]) == [20, 11, 7]
    }
  })
}

test "a swap is made for both or for neither, and once, even if the server crashes or its disk fails" {
  play(() => {
    (league, ana, ben) = ana_and_ben()
    swapping = Server.swaps.make(seen_swap(league, ana, ben))
    same_call = league.organizer.with_header("idempotency-key", "swap")
    _ = simulate(() => same_call.post_call(swapping))
    numbers = numbers_of([ana, ben])
    expect numbers == [7, 10] or numbers == [10, 7]
    same_call.send(swapping)
    expect standing_of([ana, ben]) == [(10, [10, 7, 8]), (7, [7, 10, 11])]
  })
}
