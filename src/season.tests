// Plays a generated season against the real server, beside a list that's kept on paper.
import calls { Edit, Seen }
import server/scenarios { kill, start }
import ../share/numbers { Number }
import ./helpers { League, new_league }
import ./main { play }
import ./numbering { Popular, Request, Signup, requests_of, settle_on_paper }
import ./orders { OrderDetails, PlacedOrder }
import ./players { add_player, set_old_number }
import ./rosters

// A player is known by a number from 0 to 5.
type Step = order(Popular, Signup) | cancel(Popular) | record(Popular, Popular?) | send | restart

data Slip { player: Int, details: OrderDetails }

// `line` is in order of signup, and `printed` has each player's number.
data Paper {
  line: List<Slip> = [],
  old_numbers: Map<Int, Number> = Map(),
  printed: Map<Int, Number> = Map(),
}

fn Paper.numbers(self) -> Map<Int, Number> {
  requests = @line.map(slip => Request {
    wishes: slip.details.wishes,
    old_number: @old_numbers.get(slip.player),
  })

  var numbers = copy @printed
  for i, given in settle_on_paper(@printed.values(), requests) {
    if given is some(number) { numbers[@line[i].player] = number }
  }

  numbers
}

fn order(edit paper: Paper, league: League, id: Text, player: Int, details: OrderDetails) {
  at = paper.line.find_where(slip => slip.player == player)
  is_new_choice = at.map(i => paper.line[i].details.wishes != details.wishes) else true
  is_allowed = not paper.printed.has(player)
    and not (is_new_choice and details.wishes.any(wish => paper.printed.values().has(wish)))
  reply = match at {
    some(i) =>
      league.organizer.post_call(Server.orders.change(id, Edit.of(paper.line[i].details, details)))
    none => league.organizer.post_call(Server.orders.place(id, details))
  }

  expect reply.status() == if is_allowed { 200 } else { 400 }
  if not is_allowed { return }
  if at is some(i) {
    paper.line[i].details = details
  } else {
    paper.line.push(Slip { player, details })
  }
}

fn take_step(edit paper: Paper, league: League, ids: [Text], step: Step) {
  match step {
    :order(player, signup) => order(
      edit paper,
      league,
      ids[player],
      player,
      league.order("Cruz", requests_of([signup])[0].wishes),
    )
    :cancel(player) => {
      slip = paper.line.remove(paper.line.find_where(it => it.player == player) else return)
      league.organizer.send(Server.orders.cancel(Seen.of(PlacedOrder {
        player_id: ids[player],
        details: slip.details,
      })))
    }
    :record(player, worn) => {
      set_old_number(league.organizer, "{player}", worn)
      if worn is some(number) {
        paper.old_numbers[player] = number
      } else {
        _ = paper.old_numbers.swap_remove(player)
      }
    }
    :send => {
      numbers = paper.numbers()
      if numbers.size == paper.printed.size { return }
      expect league.send_batch().lines.size == numbers.size - paper.printed.size
      paper.line.retain(slip => not numbers.has(slip.player))
      paper.printed = numbers
    }
    :restart => {
      kill()
      start([])
    }
  }
}

test "through any season, everyone has the number that the paper says" (steps: List<Step>)
    with scenarios {
  set_time_limit(5m)
  play(() => {
    league = new_league()
    ids = List.filled_by(6, player => add_player(league.organizer, "{player}"))
    var paper = Paper {}
    for step in steps {
      take_step(edit paper, league, ids, step)
      members = league.organizer.send(Server.rosters.of_team(league.tigers)).members
      expect members.size == paper.line.size + paper.printed.size
      expected = paper.numbers()
      for member in members {
        player = member.name.to_int() else never
        expect member.number == expected.get(player)
        expect (member.status is :printed) == paper.printed.has(player)
      }
    }
  })
}
