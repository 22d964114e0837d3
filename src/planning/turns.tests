test "each cutter goes to the earliest need that has none, and several may span days" {
  var turns = Turns([0, 2, 0, 1, 2])
  expect turns.give(1) == 1
  expect turns.give(3) == 1
  expect turns.give(1) == 4
}
