import ./rules/layout { starting_pencils }

test "if the last two pencils go over together, both are named and it's a draw" {
  var before = starting_pencils()
  for id in [0, 2, 3, 4] { before[id].motion.center.x = 400.0 }
  var after = copy before
  for id in [1, 5] { after[id].motion.center.x = 400.0 }
  after[5].length = 125
  expect report(before, after) == "Blue 2H paid 25 mm. Red HB and Blue 2H fell off!"
  expect verdict(after) == "It’s a draw" and reason(after) == "Every pencil is on the floor."
}
