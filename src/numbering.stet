// Settles who wears which number on one team.
import ../share/numbers { Number, Wishes }

// `old_number` is what a returning player wore last season.
pub data Request { wishes: Wishes, old_number: Number? = none }

pub fn Request.asks_for_old_number(self) -> Bool {
  claim result == (@old_number is some(worn) and worn == @wishes[0])

  @old_number == some(@wishes[0])
}

// Gives the number for each request, or none for a player who is held. `line` is in order of
// signup, and `printed` has the team's numbers that have been sent to print.
pub fn settle(printed: [Number], line: [Request]) -> List<Number?> {
  claim result.size == line.size

  // No two teammates get the same number, and nobody gets one that has been printed.
  claim every i in 0..line.size {
    if result[i] is some(number) {
      not printed.has(number) and every j in 0..i { result[j] != some(number) }
    }
  }

  // Nobody gets a number that they didn't ask for.
  claim every i in 0..line.size {
    if result[i] is some(number) { line[i].wishes.has(number) }
  }

  // A returning player who ranks their old number first keeps it, wherever they are in line.
  claim every i in 0..line.size {
    if keeps_old_number(printed, line, i) { result[i] == some(line[i].wishes[0]) }
  }

  // A player only misses a wish if it's printed, kept by a returning player, or given to someone
  // who signed up earlier. So they're only held if that's true of all three.
  claim every i in 0..line.size {
    every rank in 0..3 {
      if every better in 0..=rank { result[i] != some(line[i].wishes[better]) } {
        is_gone(printed, line, result[..i], line[i].wishes[rank])
      }
    }
  }

  // A number that a returning player has ranked first never goes to someone who didn't wear it.
  claim every i in 0..line.size {
    every request in line {
      if result[i] is some(number) and wants_back(request, number) { wants_back(line[i], number) }
    }
  }

  var given = List<Number?>()
  for served, request in line {
    // A reserved number only goes to someone who wore it, so it's still there for the first of
    // them.
    invariant given.size == served
    invariant every i in 0..served {
      if given[i] is some(number) and is_reserved(line, number) { wants_back(line[i], number) }
    }

    invariant every i in 0..served {
      if keeps_old_number(printed, line, i) { given[i] == some(line[i].wishes[0]) }
    }

    given.push(serve(printed, line, given, request))
  }

  given
}

// `given` has the numbers of those who are ahead of `request` in the line.
fn serve(printed: [Number], line: [Request], given: [Number?], request: Request) -> Number? {
  favorite = request.wishes[0]
  if request.asks_for_old_number() and is_left(printed, given, favorite) { return favorite }
  for wish in request.wishes {
    if is_left(printed, given, wish) and not is_reserved(line, wish) { return wish }
  }

  none
}

fn is_left(printed: [Number], given: [Number?], number: Number) -> Bool {
  not printed.has(number) and not given.has(some(number))
}

fn is_reserved(line: [Request], number: Number) -> Bool {
  line.any(request => request.asks_for_old_number() and request.wishes[0] == number)
}

// If some requests leave the line, and the numbers that they were given are printed, the rest get
// the numbers that they had. `at` has the position in `line` of each one in `rest`.
pub proof fn printing_moves_nobody(
  printed: [Number],
  line: [Request],
  now_printed: [Number],
  rest: [Request],
  at: [Int],
) {
  require is_what_is_left(printed, line, now_printed, rest, at)
  claim every k in 0..rest.size { settle(now_printed, rest)[k] == settle(printed, line)[at[k]] }

  first_keep_numbers(printed, line, now_printed, rest, at, rest.size)
}

proof fn first_keep_numbers(
  printed: [Number],
  line: [Request],
  now_printed: [Number],
  rest: [Request],
  at: [Int],
  count: Int,
) {
  require is_what_is_left(printed, line, now_printed, rest, at), 0 <= count <= rest.size
  claim every k in 0..count { settle(now_printed, rest)[k] == settle(printed, line)[at[k]] }

  if count > 0 {
    first_keep_numbers(printed, line, now_printed, rest, at, count - 1)
    next_keeps_number(printed, line, now_printed, rest, at, count - 1)
  }
}

proof fn next_keeps_number(
  printed: [Number],
  line: [Request],
  now_printed: [Number],
  rest: [Request],
  at: [Int],
  k: Int,
) {
  require is_what_is_left(printed, line, now_printed, rest, at), 0 <= k < rest.size
  require every j in 0..k { settle(now_printed, rest)[j] == settle(printed, line)[at[j]] }
  claim settle(now_printed, rest)[k] == settle(printed, line)[at[k]]

  (was, now) = (settle(printed, line), settle(now_printed, rest))
  wearers_get_it(printed, line, line.size)
  wearers_get_it(now_printed, rest, rest.size)

  // They can't have lost the number that they had, nor have gained one that they missed.
  if was[at[k]] is some(had) {
    prove not now_printed.has(had)
    prove every j in 0..k { now[j] != some(had) }
    prove now[k] == some(had) or not is_gone(now_printed, rest, now[..k], had)
  }

  if now[k] is some(has) {
    prove not printed.has(has)
    prove every i in 0..line.size {
      if was[i] == some(has) { at.has(i) }
    }

    prove every i in 0..at[k] { was[i] != some(has) }
    prove was[at[k]] == some(has) or not is_gone(printed, line, was[..at[k]], has)
  }
}

// If two requests each rank the other's number first, they get those numbers and the rest keep
// theirs, unless one of the rest cuts in.
pub proof fn swapping_moves_just_two(
  printed: [Number],
  line: [Request],
  swapped: [Request],
  one: Int,
  other: Int,
  count: Int,
) {
  require is_clean_swap(printed, line, swapped, one, other), 0 <= count <= line.size
  claim every k in 0..count {
    settle(printed, swapped)[k] == settle(printed, line)[partner(k, one, other)]
  }

  if count > 0 {
    swapping_moves_just_two(printed, line, swapped, one, other, count - 1)
    next_gets_partners_number(printed, line, swapped, one, other, count - 1)
  }
}

proof fn next_gets_partners_number(
  printed: [Number],
  line: [Request],
  swapped: [Request],
  one: Int,
  other: Int,
  k: Int,
) {
  require is_clean_swap(printed, line, swapped, one, other), 0 <= k < line.size
  require every j in 0..k {
    settle(printed, swapped)[j] == settle(printed, line)[partner(j, one, other)]
  }

  claim settle(printed, swapped)[k] == settle(printed, line)[partner(k, one, other)]

  (was, now) = (settle(printed, line), settle(printed, swapped))
  wearers_get_it(printed, line, line.size)
  wearers_get_it(printed, swapped, swapped.size)

  // The number that they should get is still there for them, and no better one has come free.
  if was[partner(k, one, other)] is some(due) {
    prove not printed.has(due)
    prove every j in 0..k { now[j] != some(due) }
    prove now[k] == some(due) or not is_gone(printed, swapped, now[..k], due)
  }

  if k != one and k != other and now[k] is some(has) and was[one] != has and was[other] != has {
    prove not printed.has(has)
    prove every j in 0..k { was[j] != some(has) }
    prove was[k] == some(has) or not is_gone(printed, line, was[..k], has)
  }
}

// A number that someone wants back is printed, or goes to them or to someone ahead of them.
proof fn wearers_get_it(printed: [Number], line: [Request], count: Int) {
  require 0 <= count <= line.size
  claim every i in 0..count {
    if wants_back(line[i], line[i].wishes[0]) and not printed.has(line[i].wishes[0]) {
      any j in 0..=i { settle(printed, line)[j] == some(line[i].wishes[0]) }
    }
  }

  if count > 0 { wearers_get_it(printed, line, count - 1) }
}

// ## What the claims mean

pub spec fn is_what_is_left(
  printed: [Number],
  line: [Request],
  now_printed: [Number],
  rest: [Request],
  at: [Int],
) -> Bool {
  at.size == rest.size
    and (every k in 0..rest.size {
      0 <= at[k] < line.size and rest[k] == line[at[k]] and every j in 0..k { at[j] < at[k] }
    })
    and every number: Number {
      now_printed.has(number)
        == (printed.has(number)
          or any i in 0..line.size { not at.has(i) and settle(printed, line)[i] == some(number) })
    }
}

// Just two requests have changed, and each now ranks the other's number first. Nobody else is given
// either number in place of a worse one.
pub spec fn is_clean_swap(
  printed: [Number],
  line: [Request],
  swapped: [Request],
  one: Int,
  other: Int,
) -> Bool {
  swapped.size == line.size
    and 0 <= one < line.size
    and 0 <= other < line.size
    and one != other
    and settle(printed, line)[one] == some(swapped[other].wishes[0])
    and settle(printed, line)[other] == some(swapped[one].wishes[0])
    and every k in 0..line.size {
      if k != one and k != other {
        swapped[k] == line[k]
          and if settle(printed, swapped)[k] is some(number)
              and (number == swapped[one].wishes[0] or number == swapped[other].wishes[0]) {
                not line[k].would_rather_have(number, settle(printed, line)[k])
              }
      }
    }
}

pub spec fn partner(k: Int, one: Int, other: Int) -> Int {
  if k == one { other } else if k == other { one } else { k }
}

// They ranked `number` above the one that they were given, or else they ranked it and are held.
pub spec fn Request.would_rather_have(self, number: Number, given: Number?) -> Bool {
  any rank in 0..3 {
    @wishes[rank] == number and every better in 0..=rank { given != @wishes[better] }
  }
}

// If two teammates have the same right to a number, the one who signed up first keeps it.
spec fn keeps_old_number(printed: [Number], line: [Request], i: Int) -> Bool {
  0 <= i < line.size
    and wants_back(line[i], line[i].wishes[0])
    and not printed.has(line[i].wishes[0])
    and every j in 0..i { not wants_back(line[j], line[i].wishes[0]) }
}

spec fn wants_back(request: Request, number: Number) -> Bool {
  request.old_number == some(number) and request.wishes[0] == number
}

spec fn is_gone(printed: [Number], line: [Request], earlier: [Number?], number: Number) -> Bool {
  printed.has(number)
    or earlier.has(some(number))
    or any request in line { wants_back(request, number) }
}
