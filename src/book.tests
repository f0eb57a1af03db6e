import tasks
import server/scenarios { kill, start, wait }
import ./helpers {
  add_player, add_style, book_of, cancel_order, change_order, figures, in_cash, invited, joined,
  new_league, pay, player_id, player_named, refund, seen_book, seen_linking, void_entry,
}
import ./main { play }
import ./players

with scenarios

test "money stays with its player, whose paid never goes below zero" {
  play(() => {
    league = new_league()
    (organizer, ana) = (league.organizer, league.sign_up("ana", [1, 2, 3]))
    (id, warmer) = (player_id(ana), add_style(organizer, "Warmer", price: 700))
    pay(organizer, id, 200)
    pay(organizer, id, 300, method: :gcash)
    expect figures(organizer, id) == (450, 500, 0, 50)
    change_order(ana, order => { order.style_id = warmer })
    expect figures(organizer, id) == (700, 500, 200, 0)
    change_order(ana, order => { order.team_id = league.eagles })
    expect figures(organizer, id) == (700, 500, 200, 0)
    cancel_order(ana)
    expect figures(organizer, id) == (0, 500, 0, 500)

    expect refund(organizer, id, 501) fails e
      and e.message == "They have paid ₱500, and this would take that below zero."
    refund(organizer, id, 500)
    expect void_entry(organizer, id, 0) fails e and e.message.contains("below zero")
    void_entry(organizer, id, 2)
    void_entry(organizer, id, 0)
    expect void_entry(organizer, id, 0) fails e and e.message == "That entry is already void."

    kill()
    start([])
    expect figures(organizer, id) == (0, 300, 0, 300)
    entries = book_of(organizer, id).statement.entries
    expect entries.map(it => (it.details.kind, Int(it.details.amount), it.voided is not none))
      == [(:payment, 200, true), (:payment, 300, false), (:refund, 500, true)]
  })
}

test "an entry says who recorded it and who voided it, and when" {
  play(() => {
    (admin, (mae, _), id) =
      (new_league().organizer, invited("mae", :organizer), player_id(joined("ana")))
    details = EntryDetails { kind: :payment, amount: 99_999, method: :gcash, note: "ñ".repeat(100) }
    admin.send(Server.book.record(seen_book(admin, id), details))
    wait(1h)
    void_entry(mae, id, 0)
    [entry] = book_of(mae, id).statement.entries else panic("there's one entry")
    voided = entry.voided else panic("it's void")
    expect entry.details == details and (entry.recorded.by, voided.by) == ("Admin", "mae")
    expect 1h <= voided.at - entry.recorded.at < 61m
  })
}

test "recording or voiding is refused if that player's entries have changed, but not another's" {
  is_voided = each(false, true)
  play(() => {
    (organizer, ana, ben) =
      (new_league().organizer, player_id(joined("ana")), player_id(joined("ben")))
    for id in [ana, ana, ben] { pay(organizer, id, 450) }
    (shown, shown_for_ben) = (book_of(organizer, ana), seen_book(organizer, ben))
    if is_voided { void_entry(organizer, ana, 1) } else { pay(organizer, ana, 1) }

    (seen, first) = (Seen.of(shown.revision), shown.statement.entries[0].id)
    expect organizer.send(Server.book.record(seen, in_cash(5))) fails e
      and e.code == "changed_elsewhere"
    expect organizer.send(Server.book.void(seen, first)) fails e and e.code == "changed_elsewhere"
    expect organizer.send(Server.book.void(shown_for_ben, first)) fails e and e.kind is :not_found
    organizer.send(Server.book.record(shown_for_ben, in_cash(5)))
    expect figures(organizer, ana).1 == if is_voided { 450 } else { 901 }
  })
}

test "when three organizers act on one player's entries at once, just one does" {
  play(() => {
    (admin, id) = (new_league().organizer, player_id(joined("ana")))
    ((lito, _), (mae, _)) = (invited("lito", :organizer), invited("mae", :organizer))
    pay(admin, id, 450)
    shown = book_of(admin, id)
    seen = Seen.of(shown.revision)
    racing = [
      lito.new_call(Server.book.record(seen, EntryDetails { ..in_cash(400), kind: :refund })),
      mae.new_call(Server.book.record(seen, EntryDetails { ..in_cash(300), kind: :refund })),
      admin.new_call(Server.book.void(seen, shown.statement.entries[0].id)),
    ]

    worked = simulate(only: [], () => tasks.map_index(3, i => racing[i].send().status() == 200))
    expect worked.count(it => it) == 1
    expect figures(admin, id).1 == [50, 150, 0][worked.find(true) else never]
  })
}

test "an entry is recorded once, even if the server crashes or its disk fails" {
  play(() => {
    (organizer, id) = (new_league().organizer, player_id(joined("ana")))
    recording = Server.book.record(seen_book(organizer, id), in_cash(450))
    same_call = organizer.with_header("idempotency-key", "first-payment")
    _ = simulate(() => same_call.post_call(recording))
    same_call.send(recording)
    expect figures(organizer, id).1 == 450
  })
}

test "a player can't record, void or read entries here, even their own" {
  play(() => {
    (organizer, ben) = (new_league().organizer, joined("ben"))
    for id in [player_id(joined("ana")), player_id(ben)] {
      pay(organizer, id, 450)
      (seen, entry) = (seen_book(organizer, id), book_of(organizer, id).statement.entries[0])
      expect ben.send(Server.book.record(seen, in_cash(1))) fails e and e.kind is :forbidden
      expect ben.send(Server.book.void(seen, entry.id)) fails e and e.kind is :forbidden
      expect book_of(ben, id) fails e and e.kind is :forbidden
    }
  })
}

test "linking keeps both players' entries, whichever of the two has ordered" {
  is_listed_order = each(true, false)
  play(() => {
    league = new_league()
    organizer = league.organizer
    (listed, own) = (add_player(organizer, "Jun Reyes"), player_id(joined("jun")))
    kept = if is_listed_order { listed } else { own }
    league.order_for(kept, league.order("Reyes", [1, 2, 3]))
    pay(organizer, listed, 300)
    pay(organizer, own, 150)
    shown = [seen_book(organizer, listed), seen_book(organizer, own)]
    organizer.send(Server.players.link(seen_linking(organizer, "Jun Reyes", "jun")))
    expect book_of(organizer, kept).statement.entries.map(it => Int(it.details.amount))
      == [300, 150]
    expect figures(organizer, kept) == (450, 450, 0, 0)
    for seen in shown {
      expect organizer.send(Server.book.record(seen, in_cash(1))) fails _
    }
  })
}

test "a player whose only entry is void can't be removed" {
  play(() => {
    organizer = new_league().organizer
    id = add_player(organizer, "Boyet")
    pay(organizer, id, 100)
    void_entry(organizer, id, 0)
    expect organizer.send(Server.players.remove(Seen.of(player_named(organizer, "Boyet")))) fails e
      and e.message == "Boyet has entries under Payments, and so can't be removed."
  })
}
