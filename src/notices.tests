import calls { Edit, Seen }
import test_tabs
import server/scenarios { Checkpoint, checkpoint, kill, start, wait }
import ../share/status { advice_when_held }
import ./helpers {
  add_player, add_team, cancel_order, change_order, invited, joined, mail_to, new_league,
  numbers_of, pay, place_order, player_id, refund, seen_linking, set_old_number, void_entry,
  waiting_order,
}
import ./main { play }
import ./people
import ./orders { OrderDetails }
import ./players

with scenarios

fn subjects_to(name: Str, since: Checkpoint) -> List<Text> {
  since.outgoing_calls("MAIL {name}@example.com").map(call => call.header("subject"))
}

const held_mail = "Your three numbers for Tigers are taken, so your jersey is held. If one of them comes free, you'll get it and your jersey will be printed, unless a teammate ahead of you takes it. You can also choose again, and keep your place in line. If you no longer want a jersey, cancel your order."

test "players are told when a teammate moves them, and when their jersey is sent to print" {
  play(() => {
    league = new_league()
    for name in ["ana", "ben", "cris"] { _ = league.sign_up(name, [7, 8, 9]) }
    _ = league.sign_up("jun", [8, 1, 2])
    bumped = checkpoint()
    set_old_number(league.organizer, "jun", 8)
    kill()
    start([])
    wait(5m)
    expect mail_to("ana", bumped) == []
    expect mail_to("ben", bumped)
      == ["Your number for Tigers is now 9. It's final once it's sent to print."]
    expect mail_to("cris", bumped) == [held_mail]
    expect subjects_to("cris", bumped) == ["Your jersey is held"]

    sent = checkpoint()
    _ = league.send_batch()
    wait(5m)
    expect mail_to("ana", sent) == ["Your jersey for Tigers has been sent to print, with number 7."]
    expect mail_to("cris", sent) == []
  })
}

test "a flurry of changes makes one email, and nobody is told of their own" {
  play(() => {
    league = new_league()
    (ana, ben) = (league.sign_up("ana", [1, 2, 3]), league.sign_up("ben", [7, 8, 9]))
    since = checkpoint()
    for favorite in [7, 1, 7] {
      change_order(ana, order => { order.wishes = [favorite, 2, 3] })
    }

    wait(5m)
    expect mail_to("ben", since)
      == ["Your number for Tigers is now 8. It's final once it's sent to print."]
    expect mail_to("ana", since) == []

    cancel_order(ana)
    cancel_order(ben)
    wait(5m)
    expect mail_to("ben", since).size == 1
  })
}

test "a player is told when an organizer cancels their order" {
  play(() => {
    league = new_league()
    (ana, since) = (league.sign_up("ana", [1, 2, 3]), checkpoint())
    league.organizer.send(Server.orders.cancel(Seen.of(waiting_order(ana).placed)))
    wait(5m)
    expect mail_to("ana", since) == [
      "Your order has been canceled, so no jersey will be printed for you. You can order again.",
    ]

    expect subjects_to("ana", since) == ["Your order has been canceled"]
  })
}

test "a player whom an organizer moves to another team is told which" {
  play(() => {
    league = new_league()
    (placed, since) = (waiting_order(league.sign_up("ana", [1, 2, 3])).placed, checkpoint())
    move = Edit.of(placed.details, OrderDetails { ..placed.details, team_id: league.eagles })
    _ = league.organizer.send(Server.orders.change(placed.player_id, move))
    wait(5m)
    expect mail_to("ana", since)
      == ["Your number for Eagles is now 1. It's final once it's sent to print."]
  })
}

test "a player is told when linking gives them an order that's held" {
  play(() => {
    league = new_league()
    organizer = league.organizer
    for name in ["Ana", "Ben", "Cris", "Boyet"] {
      _ = league.list_and_order(name, league.order("Cruz", [7, 8, 9]))
    }

    (_, since) = (joined("boy"), checkpoint())
    organizer.send(Server.players.link(seen_linking(organizer, "Boyet", "boy")))
    wait(5m)
    expect mail_to("boy", since) == [held_mail]
  })
}

test "only a batch's own players are told where to pick it up" with test_tabs {
  play(() => {
    league = new_league()
    (ana, _) = (league.sign_up("ana", [1, 2, 3]), league.send_batch())
    (ben, _) = (league.sign_up("ben", [7, 8, 9]), league.send_batch())
    wait(5m)
    (tab, since) = (league.organizer.open_tab("/printing/1"), checkpoint())
    tab.type("When the jerseys are back, say where to pick them up", "Covered court, Saturday.")
    tab.click("Tell the players")
    wait(5m)
    expect mail_to("ana", since)
      == ["Your number 1 jersey for Tigers is ready. Covered court, Saturday."]
    expect subjects_to("ana", since) == ["Your jersey is ready"]
    expect ana.open_tab("/").is_visible("Ready for pickup: Covered court, Saturday.")
    expect mail_to("ben", since) == [] and not ben.open_tab("/").screen().contains("pickup")
  })
}

test "someone whose account is disabled gets no email" {
  play(() => {
    league = new_league()
    (ana, account_id) = invited("ana")
    place_order(ana, league.order("ana", [1, 2, 3]))
    league.organizer.send(Server.people.set_disabled(account_id, true))
    (since, _) = (checkpoint(), league.send_batch())
    wait(5m)
    expect mail_to("ana", since) == []
  })
}

fn paid_mail(paid: Str, left: Str) -> Text {
  "Your payments have changed. You've now paid {paid} in all, and {left}."
}

test "a player is told when their paid changes, with an order or without" {
  play(() => {
    league = new_league()
    (organizer, ana, ben) =
      (league.organizer, player_id(league.sign_up("ana", [1, 2, 3])), player_id(joined("ben")))
    since = checkpoint()
    pay(organizer, ana, 300)
    refund(organizer, ana, 100)
    pay(organizer, ben, 20)
    kill()
    start([])
    wait(1m)
    expect mail_to("ana", since) == []
    wait(4m)
    expect mail_to("ana", since) == [paid_mail("₱200", "₱250 is due")]
    expect mail_to("ben", since) == [paid_mail("₱20", "you have ₱20 credit")]

    voided = checkpoint()
    void_entry(organizer, ana, 1)
    wait(5m)
    expect mail_to("ana", voided) == [paid_mail("₱300", "₱150 is due")]
    expect mail_to("ben", voided) == []
  })
}

test "someone's own change isn't mailed, and doesn't drop news of another kind" {
  play(() => {
    (league, (olga, _)) = (new_league(), invited("olga", :organizer))
    (ana, since) = (league.sign_up("ana", [1, 2, 3]), checkpoint())
    place_order(olga, league.order("olga", [4, 5, 6]))
    pay(league.organizer, player_id(ana), 450)
    change_order(ana, order => { order.wishes = [4, 2, 3] })
    pay(olga, player_id(olga), 450)
    wait(5m)
    expect mail_to("ana", since) == [paid_mail("₱450", "₱0 is due")]
    expect mail_to("olga", since)
      == ["Your number for Tigers is now 5. It's final once it's sent to print."]
  })
}

test "a player is told of money that a link gives them, or that came just before it" {
  is_own = each(false, true)
  play(() => {
    league = new_league()
    organizer = league.organizer
    (listed, own, since) =
      (add_player(organizer, "Jun Reyes"), player_id(joined("jun")), checkpoint())
    league.order_for(listed, league.order("Reyes", [7, 8, 9]))
    pay(organizer, if is_own { own } else { listed }, 300)
    organizer.send(Server.players.link(seen_linking(organizer, "Jun Reyes", "jun")))
    wait(5m)
    expect mail_to("jun", since) == [
      "Your number for Tigers is now 7. It's final once it's sent to print. {paid_mail("₱300", "₱150 is due")}",
    ]
  })
}

const left_out_mail = "A batch for your team was sent to print without your jersey, which didn't have its down payment. You still have number 7 for Tigers, for now. Your down payment needs ₱1 more before your jersey can be printed."

test "each batch for a team tells those whom it leaves out as unpaid, and nobody else" {
  play(() => {
    league = new_league()
    league.set_sando_price(455)
    league.set_down_payment(50)
    players = ["ben", "cy", "di", "held"].map(name => league.sign_up(name, [7, 8, 9]))
    _ = league.sign_up("eli", [1, 2, 3], team: league.eagles)
    pay(league.organizer, player_id(players[0]), 227)
    for payer in players[1..3] {
      pay(league.organizer, player_id(payer), 228)
      wait(5m)
      (since, _) = (checkpoint(), league.send_batch())
      wait(5m)
      expect mail_to("ben", since) == [left_out_mail]
      expect mail_to("held", since) == [] and mail_to("eli", since) == []
    }
  })
}

test "someone who is left out, and is printed or canceled before the email, is told just that" {
  is_printed = each(true, false)
  play(() => {
    league = new_league()
    league.set_down_payment(50)
    (ben, cy) = (league.sign_up("ben", [7, 8, 9]), league.sign_up("cy", [7, 8, 9]))
    pay(league.organizer, player_id(cy), 225)
    (since, _) = (checkpoint(), league.send_batch())
    if is_printed {
      league.set_down_payment(0)
      _ = league.send_batch()
    } else {
      league.organizer.send(Server.orders.cancel(Seen.of(waiting_order(ben).placed)))
    }

    wait(5m)
    expect mail_to("ben", since) == [
      if is_printed {
        "Your jersey for Tigers has been sent to print, with number 7."
      } else {
        "Your order has been canceled, so no jersey will be printed for you. You can order again."
      },
    ]
  })
}

test "an email about a number promises no printing that the down payment would stop" {
  play(() => {
    league = new_league()
    league.set_down_payment(10)
    for name in ["ana", "ben", "cris"] { _ = league.sign_up(name, [7, 8, 9]) }
    (_, since) = (league.sign_up("jun", [8, 1, 2]), checkpoint())
    set_old_number(league.organizer, "jun", 8)
    wait(5m)
    reminder = "Your down payment needs ₱45 more before your jersey can be printed."
    expect mail_to("ben", since)
      == ["Your number for Tigers is now 9. It's final once it's sent to print. {reminder}"]
    expect mail_to("cris", since)
      == ["{held_mail.replace(" and your jersey will be printed", "")} {reminder}"]
  })
}

test "a held player's payment emails say that they're held, and nobody else's do" {
  play(() => {
    league = new_league()
    league.set_down_payment(50)
    [ana, _, _, di] =
      ["ana", "ben", "cy", "di"].map(name => player_id(league.sign_up(name, [7, 8, 9]))) else never
    since = checkpoint()
    pay(league.organizer, di, 100)
    pay(league.organizer, ana, 450)
    wait(5m)
    pay(league.organizer, di, 350)
    wait(5m)
    held_unpaid = held_mail.replace(" and your jersey will be printed", "")
    reminder = "Your down payment needs ₱125 more before your jersey can be printed."
    expect mail_to("di", since) == [
      "{paid_mail("₱100", "₱350 is due")} {held_unpaid} {reminder}",
      "{paid_mail("₱450", "₱0 is due")} {held_mail}",
    ]

    expect mail_to("ana", since) == [paid_mail("₱450", "₱0 is due")]
  })
}

test "news of a batch comes before news of a payment, and gives the subject" {
  play(() => {
    league = new_league()
    league.set_down_payment(50)
    (ana, ben) = (league.sign_up("ana", [7, 8, 9]), league.sign_up("ben", [7, 8, 9]))
    since = checkpoint()
    pay(league.organizer, player_id(ana), 450)
    pay(league.organizer, player_id(ben), 100)
    _ = league.send_batch()
    wait(5m)
    expect subjects_to("ana", since) == ["Number 7 is yours"]
    expect mail_to("ana", since) == [
      "Your jersey for Tigers has been sent to print, with number 7. Your payments have changed. You've now paid ₱450 in all, and ₱0 is due.",
    ]

    expect subjects_to("ben", since) == ["Your jersey was left out of a batch"]
    expect mail_to("ben", since) == [
      "A batch for your team was sent to print without your jersey, which didn't have its down payment. You still have number 8 for Tigers, for now. Your payments have changed. You've now paid ₱100 in all, and ₱350 is due. Your down payment needs ₱125 more before your jersey can be printed.",
    ]
  })
}

test "someone who is left out and then held is told both, and not that they still have a number" {
  play(() => {
    league = new_league()
    league.set_down_payment(50)
    eagles = ["fe", "gil", "hal"].map(name => league.sign_up(name, [7, 8, 9], team: league.eagles))
    for payer in eagles[..2] { pay(league.organizer, player_id(payer), 450) }
    (since, _) = (checkpoint(), league.send_batch())
    _ = league.sign_up("jun", [9, 1, 2], team: league.eagles)
    joined_at = checkpoint()  // This leaves out the mail with his code.
    set_old_number(league.organizer, "jun", 9)
    wait(5m)
    expect subjects_to("hal", since) == ["Your jersey was left out of a batch"]
    expect mail_to("hal", since) == [
      "A batch for your team was sent to print without your jersey, which didn't have its down payment. Your three numbers for Eagles are taken, so your jersey is held. If one of them comes free, you'll get it, unless a teammate ahead of you takes it. You can also choose again, and keep your place in line. If you no longer want a jersey, cancel your order. Your down payment needs ₱225 more before your jersey can be printed.",
    ]

    expect subjects_to("jun", joined_at) == ["Your number is now 9"]
  })
}

test "a held player's payment gives the subject of their email" {
  play(() => {
    league = new_league()
    league.set_down_payment(50)
    sharks = add_team(league.organizer, "Sharks")
    players = ["ana", "ben", "cy", "di"].map(name => league.sign_up(name, [7, 8, 9], team: sharks))
    since = checkpoint()
    pay(league.organizer, player_id(players[3]), 100)
    wait(5m)
    expect numbers_of(players[3..]) == [none] and subjects_to("di", since) == ["You've paid ₱100"]
  })
}

// Di is behind Ana, Ben and Cy, and has 9 for as long as Cy doesn't wish for it.
type Event = di_pays | di_is_refunded | cy_switches | batch

test "whatever news an email gathers, it says once that its player is held, or not at all" (
  bursts: [[Event; 3]; 3],
) {
  set_time_limit(2m)
  starts_held = each(false, true)
  play(() => {
    league = new_league()
    league.set_down_payment(50)
    organizer = league.organizer
    [ana, ben] = ["ana", "ben"].map(name => league.sign_up(name, [7, 8, 9])) else never
    cy = league.sign_up("cy", if starts_held { [9, 1, 2] } else { [3, 1, 2] })
    di = player_id(league.sign_up("di", [7, 8, 9]))
    var is_held = starts_held, paid = 0, payers = [ana, ben].map(player_id)
    for burst in bursts {
      since = checkpoint()
      for event in burst {
        match event {
          :di_pays => {
            pay(organizer, di, 20)
            paid += 20
          }
          :di_is_refunded => if paid > 0 {
            refund(organizer, di, 10)
            paid -= 10
          }
          :cy_switches => {
            change_order(cy, order => {
              order.wishes = [if is_held { 3 } else { 9 }, 1, 2]
            })

            is_held = not is_held
          }
          :batch => if payers.pop() is some(payer) {
            pay(organizer, payer, 450)
            _ = league.send_batch()
          }
        }
      }

      wait(5m)
      for mail in mail_to("di", since) {
        for words in ["is held", advice_when_held(225 - paid)] {
          expect mail.split_text(words).size - 1 == if is_held { 1 } else { 0 }
        }
      }
    }
  })
}
