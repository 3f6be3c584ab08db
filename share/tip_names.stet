// How the page and the server's refusals name some of a poster's tips.

pub fn tip_names(numbers: [Int]) -> Text {
  require not numbers.is_empty()

  names = numbers.sorted().map(number => Text("{number}"))
  last = names.size - 1
  if last == 0 { "tip {names[0]}" } else { "tips {names[..last].join(", ")} and {names[last]}" }
}

expect tip_names([4]) == "tip 4"
expect tip_names([10, 2]) == "tips 2 and 10"
expect tip_names([4, 2, 3]) == "tips 2, 3 and 4"
