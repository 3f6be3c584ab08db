// Following a tip back to where its trail began.

// Returns the numbers of the tips from the start of a trail to `last`. `parents` says what each of
// a poster's tips builds on, beginning with tip 1.
pub fn trail_to(last: Int, parents: [Int?]) -> List<Int> {
  require 1 <= last <= parents.size

  // It begins with a fresh tip and ends with `last`, and each tip builds on the one before it.
  claim every number in result { 1 <= number <= parents.size }
  claim result.size > 0 and parents[result[0] - 1] is none and result[result.size - 1] == last
  claim every i in 1..result.size { parents[result[i] - 1] == result[i - 1] }

  var backwards: List<Int> = [last]
  var number = last
  while parents[number - 1] is some(parent) {
    invariant backwards.size > 0
      and backwards[0] == last
      and backwards[backwards.size - 1] == number
    invariant every i in 1..backwards.size { parents[backwards[i - 1] - 1] == backwards[i] }

    if not (1 <= parent < number) { panic("a tip can only build on an earlier one") }
    backwards.push(parent)
    number = parent
  }

  backwards.reversed()
}

test "a trail leaves out side branches, other trails and what came after" {
  parents: List<Int?> = [none, none, 1, 1, 4, 5]
  expect trail_to(5, parents) == [1, 4, 5]
  expect trail_to(2, parents) == [2]
}
