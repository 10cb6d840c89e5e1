fn after(bits: [Bool]) -> Chance {
  var estimate = Estimate.new()
  for bit in bits { estimate.learn(bit) }
  estimate.chance()
}

test "an estimate starts even, and follows the share of true bits" {
  expect after([]) == 32768
  expect 16_000 < after([true, false, false, false].repeat(500)) < 16_700
}

test "a long run brings it to certainty, and it can come back" {
  expect after(List.filled(5000, true)) == 65535
  expect after(List.filled(5000, true) + List.filled(20_000, false)) == 0
}

test "one multiplication moves the chance and counts the bit" (low_bits: u32, bit: Bool) {
  for chance in [0, 1, certain - 1, certain, Int(low_bits) % certain] {
    for seen in 0..=127 {
      var estimate = Estimate { state: u32((seen << 25) + chance) }
      estimate.learn(bit)
      moved = chance + (certain * Int(bit) - chance) * (131_072 / (2 * seen + 3)) / 65536
      expect estimate.state == (min(seen + 1, 127) << 25) + moved
    }
  }
}
