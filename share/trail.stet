// Following a tip back through all that led to it.

// How many tips one can build on.
pub const max_parents = 3

pub fn are_different(numbers: [Int]) -> Bool {
  // A rule and a mutation both call this, so only this claim would notice a mistake in it.
  claim result == every i in 0..numbers.size {
    every j in 0..i { numbers[i] != numbers[j] }
  }

  for i, number in numbers {
    if numbers[..i].has(number) { return false }
  }

  true
}

// Returns the numbers of `last`, the credited tips and all that they build on. They're in order,
// but with `last` at the end. `parents` says what each of a poster's tips builds on, beginning with
// tip 1.
pub fn trail_to(last: Int, credits: [Int], parents: [List<Int>]) -> List<Int> {
  require 1 <= last <= parents.size
  require credits.all(credit => 1 <= credit <= parents.size)

  // It has each tip once, and ends with `last`.
  claim every number in result { 1 <= number <= parents.size }
  claim result.size > 0 and result[result.size - 1] == last
  claim every i in 0..result.size - 1 {
    result[i] != last and every j in 0..i { result[j] < result[i] }
  }

  // It has the credited tips and all that its tips build on, and nothing else.
  claim every credit in credits { result.has(credit) }
  claim every number in result {
    every parent in parents[number - 1] { result.has(parent) }
  }

  claim every number in result {
    number == last
      or credits.has(number)
      or any later in result { later > number and parents[later - 1].has(number) }
  }

  // So it has no tip that's newer than both `last` and every credited tip.
  claim every number in result {
    number <= last or any credit in credits { number <= credit }
  }

  is_on_trail = reached_from(last, credits, parents)
  var trail = List<Int>()
  for number in 1..=parents.size {
    invariant every other: Int {
      trail.has(other) == (1 <= other < number and other != last and is_on_trail[other - 1])
    }

    if is_on_trail[number - 1] and number != last { trail.push(number) }
  }

  trail.push(last)
  trail
}

// Says of each tip whether it's `last`, is credited, or lies behind one of those. There can be
// billions of ways back to a tip, so this goes through the tips just once, newest first.
fn reached_from(last: Int, credits: [Int], parents: [List<Int>]) -> List<Bool> {
  claim result.size == parents.size
  claim every i in 0..result.size {
    if i + 1 == last or credits.has(i + 1) { result[i] }
  }

  claim is_closed_from(0, result, parents)
  claim is_needed(result, last, credits, parents)

  var is_reached = List.filled_by(parents.size, i => i + 1 == last or credits.has(i + 1))
  for i in reverse 0..parents.size {
    invariant is_closed_from(i + 1, is_reached, parents)
    invariant is_needed(is_reached, last, credits, parents)

    if not is_reached[i] { continue }
    for done, parent in parents[i] {
      invariant is_closed_from(i + 1, is_reached, parents) and is_reached[i]
      invariant is_needed(is_reached, last, credits, parents)
      invariant every earlier in parents[i][..done] {
        1 <= earlier <= i and is_reached[earlier - 1]
      }

      if not (1 <= parent <= i) { panic("a tip can only build on earlier ones") }
      is_reached[parent - 1] = true
    }
  }

  is_reached
}

// From index `start` on, all that a reached tip builds on has been reached too.
spec fn is_closed_from(start: Int, is_reached: [Bool], parents: [List<Int>]) -> Bool {
  is_reached.size == parents.size and every i in start..parents.size {
    if is_reached[i] {
      every parent in parents[i] { 1 <= parent <= i and is_reached[parent - 1] }
    }
  }
}

// No tip has been reached without a reason.
spec fn is_needed(is_reached: [Bool], last: Int, credits: [Int], parents: [List<Int>]) -> Bool {
  is_reached.size == parents.size and every i in 0..parents.size {
    not is_reached[i]
      or i + 1 == last
      or credits.has(i + 1)
      or any later in i + 1..parents.size { is_reached[later] and parents[later].has(i + 1) }
  }
}

test "a trail leaves out side branches, other trails and what came after" {
  parents: List<List<Int>> = [[], [], [1], [1], [4], [5]]
  expect trail_to(5, [], parents) == [1, 4, 5]
  expect trail_to(2, [], parents) == [2]
}

test "a trail has each tip once, however many ways lead to it" {
  parents: List<List<Int>> = [[], [1], [1], [], [4, 2, 3], [1, 3]]
  expect trail_to(5, [], parents) == [1, 2, 3, 4, 5]
  expect trail_to(6, [], parents) == [1, 3, 6]
}

test "a credited tip brings all that it builds on, and the winner stays last" {
  parents: List<List<Int>> = [[], [1], [], [3], [], [1]]
  expect trail_to(2, [6, 4], parents) == [1, 3, 4, 6, 2]
}
