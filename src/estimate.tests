fn after(bits: [Bool]) -> Chance {
  var estimate = Estimate.new()
  for bit in bits { estimate.learn(bit) }
  estimate.chance()
}

test "an estimate starts even, and follows the share of true bits" {
  expect after([]) == 32768
  expect 16_000 < after([true, false, false, false].repeat(500)) < 16_700
}

test "a long run brings it to certainty, and it can come back" {
  expect after(List.filled(5000, true)) == 65535
  expect after(List.filled(5000, true) + List.filled(20_000, false)) == 0
}
