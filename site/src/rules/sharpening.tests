test "gentle flicks are free, and the price climbs ever faster after that" {
  expect [cost(1), cost(30), cost(31)] == [0, 0, 1]
  expect [cost(40), cost(60), cost(80), cost(100)] == [4, 12, 25, 40]
}

test "a pencil can flick as hard as it can pay for" {
  expect strength_limit(150) == 100
  expect strength_limit(70) == 100
  expect strength_limit(69) == 98
  expect strength_limit(42) == 60
  expect strength_limit(30) == 30
}
