fn shares_of(reward: Reward, tipsters: [Text]) -> List<Text> {
  split(reward, tipsters).map(share => "{share.person_id} {share.amount}")
}

test "a lone tipster gets the whole reward, however many tips they gave" {
  expect shares_of(10.01, ["bo"]) == ["bo 10.01"]
  expect shares_of(10.01, ["bo", "bo"]) == ["bo 10.01"]
}

test "every leftover cent goes to the last tipster" {
  expect shares_of(20.00, ["bo", "cy", "di"]) == ["bo 6.66", "cy 6.66", "di 6.68"]
}

test "someone who begins and ends a trail gets one share, with the leftover cents" {
  expect shares_of(10.00, ["bo", "cy", "di", "bo"]) == ["bo 3.34", "cy 3.33", "di 3.33"]
}

test "with more people than cents, it's all left over" {
  shares = split(1.00, List.filled_by(101, i => Text("person {i}")))
  expect shares.count(share => share.amount == 0) == 100 and shares[100].amount == 1.00
}
