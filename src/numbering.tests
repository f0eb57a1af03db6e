fn newcomer(wishes: Wishes) -> Request { Request { wishes } }

fn returning(old_number: Number, wishes: Wishes) -> Request { Request { wishes, old_number } }

expect settle([7], []) == []

test "players are served in order of signup, and the fourth with the same wishes is held" {
  same = newcomer([7, 8, 9])
  expect settle([], [same, same, same, same, newcomer([9, 0, 7])]) == [7, 8, 9, none, 0]
}

test "a returning player keeps their number only if they rank it first" {
  expect settle([], [newcomer([23, 1, 2]), returning(23, [23, 3, 4])]) == [1, 23]
  expect settle([], [newcomer([23, 1, 2]), returning(23, [3, 23, 4])]) == [23, 3]
  expect settle([3], [newcomer([23, 1, 2]), returning(23, [3, 23, 4])]) == [23, 4]
}

test "of two teammates who wore the same number, the earlier keeps it and the later waits in line" {
  line = [newcomer([5, 6, 1]), returning(5, [5, 6, 2]), returning(5, [5, 6, 3])]
  expect settle([], line) == [6, 5, 3]
}

test "a printed number isn't given back to the player who wore it last season" {
  expect settle([23], [returning(23, [23, 24, 8])]) == [24]
}

// With so few numbers, most generated teams have clashes.
pub type Popular = Int where 0 <= it <= 5

pub data Signup { wishes: (Popular, Popular, Popular), old_number: Popular? }

pub fn requests_of(signups: [Signup]) -> List<Request> {
  signups.map(signup => {
    var ranked = List<Number>()
    for wish in [signup.wishes.0, signup.wishes.1, signup.wishes.2, 0, 1, 2] {
      if ranked.size < 3 and not ranked.has(wish) { ranked.push(wish) }
    }

    Request { wishes: ranked, old_number: signup.old_number }
  })
}

// This follows the brief's own words, in two rounds, as an organizer would on paper.
pub fn settle_on_paper(printed: [Number], line: [Request]) -> List<Number?> {
  var taken = Set.of(printed), given: List<Number?> = List.filled(line.size, none)
  for i, request in line {
    if request.old_number is some(worn) and worn == request.wishes[0] and not taken.has(worn) {
      given[i] = worn
      taken.add(worn)
    }
  }

  for i, request in line {
    for wish in request.wishes {
      if given[i] is none and not taken.has(wish) {
        given[i] = wish
        taken.add(wish)
      }
    }
  }

  given
}

test "it agrees with settling the numbers on paper" (sent: Popular?, signups: List<Signup>) {
  printed: List<Number> = if sent is some(number) { [number] } else { [] }
  line = requests_of(signups)
  expect settle(printed, line) == settle_on_paper(printed, line)
}

test "a newcomer at the back of the line costs nobody their number" (
  signups: List<Signup>,
  last: Signup,
) {
  line = requests_of(signups)
  latecomer = newcomer(requests_of([last])[0].wishes)
  expect settle([], line + [latecomer])[..line.size] == settle([], line)
}
