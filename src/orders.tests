import tasks
import server/scenarios
import ../share/names { PrintedName }
import ./helpers {
  add_player, cancel_order, change_order, joined, new_league, numbers_of, place_order, player_id,
  player_named, set_old_number, waiting_order,
}
import ./main { play }
import ./players
import ./progress
import ./teams
import ./styles

with scenarios

test "a returning player who signs up last keeps their number, and the rest move down" {
  play(() => {
    league = new_league()
    (ana, ben) = (league.sign_up("ana", [23, 7, 8]), league.sign_up("ben", [7, 23, 9]))
    expect numbers_of([ana, ben]) == [23, 7]

    _ = add_player(league.organizer, "Jun Reyes", 23, "jun@example.com")
    jun = league.sign_up("jun", [23, 1, 2])
    expect numbers_of([ana, ben, jun]) == [7, 9, 23]
  })
}

test "an old number counts even if it's recorded after the order" {
  play(() => {
    league = new_league()
    (ana, ben) = (league.sign_up("ana", [0, 7, 8]), league.sign_up("ben", [0, 1, 2]))
    set_old_number(league.organizer, "ben", 0)
    expect numbers_of([ana, ben]) == [7, 0]
  })
}

test "the line goes by who ordered first, and not by who joined first" {
  play(() => {
    (league, ana) = (new_league(), joined("ana"))
    ben = league.sign_up("ben", [7, 8, 9])
    place_order(ana, league.order("ana", [7, 8, 9]))
    expect numbers_of([ana, ben]) == [8, 7]
  })
}

test "changing an order keeps its place, but changing teams or ordering again loses it" {
  play(() => {
    league = new_league()
    (ana, ben) = (league.sign_up("ana", [1, 2, 3]), league.sign_up("ben", [7, 8, 9]))
    change_order(ana, order => { order.wishes = [7, 2, 3] })
    expect numbers_of([ana, ben]) == [7, 8]

    change_order(ana, order => { order.team_id = league.eagles })
    expect numbers_of([ana, ben]) == [7, 7]
    change_order(ana, order => { order.team_id = league.tigers })
    expect numbers_of([ana, ben]) == [2, 7]

    cancel_order(ben)
    place_order(ben, league.order("ben", [7, 8, 9]))
    expect numbers_of([ana, ben]) == [7, 8]
  })
}

test "of five who order the same three numbers at once, three get one each and two are held" {
  play(() => {
    simulate(only: [], () => {
      league = new_league()
      players = ["ana", "ben", "cris", "dino", "eli"].map(name => joined(name))
      _ = tasks.map_index(players.size, i => place_order(players[i], league.order("Cruz", [
        7, 8, 9,
      ])))
      expect numbers_of(players).map(number => number else -1).sorted() == [-1, -1, 7, 8, 9]
    })
  })
}

test "a player has one order, which only they or an organizer can see or change" {
  play(() => {
    league = new_league()
    (ana, mal) = (league.sign_up("ana", [1, 2, 3]), joined("mal"))
    (placed, other) = (waiting_order(ana).placed, league.order("Loser", [4, 5, 6]))
    expect place_order(ana, other) fails e and e.message.contains("already been placed")

    change = Server.orders.change(placed.player_id, Edit.of(placed.details, other))
    expect mal.send(change) fails e and e.kind is :not_found
    expect mal.send(Server.orders.cancel(Seen.of(placed))) fails e and e.kind is :not_found
    expect mal.send(Server.progress.of_player(placed.player_id)) fails e and e.kind is :not_found
    walk_in = add_player(league.organizer, "Boyet")
    expect mal.send(Server.orders.place(walk_in, other)) fails e and e.kind is :not_found

    _ = league.organizer.send(change)
    expect numbers_of([ana]) == [4]
    expect ana.send(Server.orders.cancel(Seen.of(placed))) fails e and e.code == "changed_elsewhere"
  })
}

test "the server refuses wishes that the page would never send" {
  play(() => {
    (league, ana) = (new_league(), joined("ana"))
    var call = ana.new_call(Server.orders.place(player_id(ana), league.order("ana", [11, 22, 33])))
    expect call.body.contains("[11,22,33]")
    call.body = call.body.replace("[11,22,33]", each("[7,7,8]", "[7,8]", "[7,8,9,10]", "[7,8,100]"))
    expect call.send().status() == 400
    expect ana.send(Server.progress.mine()).stage is :not_ordered
  })
}

// U+3164 is a letter that shows nothing, and the capital of ß is SS.
test "a name is refused if it would be printed blank, or with more than 16 letters" {
  play(() => {
    (league, ana) = (new_league(), joined("ana"))
    name = PrintedName.of(each("\u{3164}", "Cruz\u{3164}", "Strauß-Weißmüler")) else never
    expect place_order(ana, league.order(name, [1, 2, 3])) fails e and e.field == "printed_name"

    place_order(ana, league.order("Strauß-Weißman", [1, 2, 3]))
    expect change_order(ana, order => { order.printed_name = name }) fails e
      and e.field == "printed_name"
    expect league.send_batch().lines[0].lettering == "STRAUSS-WEISSMAN"
  })
}

table Letter | single: Str | in_parts: Str {
  plain      | "a"         | "a"
  tilde      | "\u{f1}"    | "n\u{303}"
  capital    | "\u{c9}"    | "E\u{301}"
  two_marks  | "\u{1ec7}"  | "e\u{323}\u{302}"
  swapped    | "\u{1ec7}"  | "e\u{302}\u{323}"
  half_made  | "\u{1ec7}"  | "\u{ea}\u{323}"
  greek      | "\u{3ac}"   | "\u{3b1}\u{301}"
  kana       | "\u{304c}"  | "\u{304b}\u{3099}"
}

type NameSize = Int where 1 <= it <= 18
type SpaceCount = Int where 0 <= it <= 20

test "however a name's accents and outer spaces are sent, it's counted and saved as it's printed" (
  letters: [Letter; 18],
  size: NameSize,
  before: SpaceCount,
  after: SpaceCount,
) {
  single = letters[..size].map(letter => letter.single).join("")
  in_parts = letters[..size].map(letter => letter.in_parts).join("")
  play(() => {
    league = new_league()
    (ana, ben) = (joined("ana"), league.sign_up("ben", [7, 8, 9]))
    (order, was) = (league.order("Stand-in", [1, 2, 3]), waiting_order(ben).placed)
    placing = ana.new_call(Server.orders.place(player_id(ana), order))
    changing = ben.new_call(Server.orders.change(was.player_id, Edit.of(was.details, order)))
    for (player, call) in [(ana, placing), (ben, changing)] {
      var pasted = copy call
      pasted.body =
        call.body.replace("Stand-in", "{" ".repeat(before)}{in_parts}{" ".repeat(after)}")
      expect pasted.send().status() == if size <= 16 { 200 } else { 400 }
      if size <= 16 {
        expect waiting_order(player).placed.details.printed_name == single
      }
    }
  })
}

test "an order needs a team and a style that exist, and they stay while it does" {
  play(() => {
    (league, ana) = (new_league(), joined("ana"))
    (organizer, order) = (league.organizer, league.order("ana", [1, 2, 3]))
    expect place_order(ana, OrderDetails { ..order, team_id: "gone" }) fails e
      and e.message.contains("That team")
    expect place_order(ana, OrderDetails { ..order, style_id: "gone" }) fails e
      and e.message.contains("That style")

    _ = league.list_and_order("Boyet", order)
    tigers = copy organizer.send(Server.teams.list())[1]
    sando = copy organizer.send(Server.styles.list())[0]
    expect organizer.send(Server.teams.remove(Seen.of(tigers))) fails e
      and e.message.contains("have ordered")
    expect organizer.send(Server.styles.remove(Seen.of(sando))) fails e
      and e.message.contains("have ordered")
    expect organizer.send(Server.players.remove(Seen.of(player_named(organizer, "Boyet")))) fails e
      and e.message.contains("has ordered")
  })
}
