fn costs(strength: Strength) -> List<Int> { Grade.all.map(grade => cost(grade, strength)) }

fn limits(length: Length) -> List<Int> {
  Grade.all.map(grade => Int(strength_limit(grade, length)))
}

test "gentle flicks are free, and the price climbs ever faster after that" {
  expect [costs(1), costs(30), costs(31)] == [[0, 0, 0], [0, 0, 0], [2, 1, 1]]
  expect [costs(40), costs(60), costs(80), costs(100)]
    == [[5, 4, 3], [15, 12, 9], [32, 25, 19], [50, 40, 30]]
}

test "a 2B's quarter is of the HB's whole price" {
  expect costs(50) == [10, 8, 6] and costs(90) == [40, 32, 24]
}

test "where a quarter isn't whole, a 2B's price is rounded up, and a 2H's either way" {
  expect costs(37) == [4, 3, 2] and costs(39) == [4, 3, 3]
}

test "a pencil can flick as hard as it can pay for" {
  expect limits(150) == [100, 100, 100]
  expect limits(80) == [100, 100, 100]
  expect limits(79) == [98, 100, 100]
  expect limits(70) == [90, 100, 100]
  expect limits(69) == [89, 98, 100]
  expect limits(60) == [79, 87, 100]
  expect limits(59) == [78, 86, 98]
  expect limits(42) == [54, 60, 67]
  expect limits(31) == [30, 33, 34]
  expect limits(30) == [30, 30, 30]
}
