fn encoded(steps: [(Chance, Bool)]) -> List<u8> {
  var encoder = Encoder.new()
  for (chance, bit) in steps { _ = encoder.code(chance, bit) }
  encoder.finish()
}

fn expect_round_trip(steps: [(Chance, Bool)]) {
  bytes = encoded(steps)
  var decoder = Decoder.new(bytes)
  for (chance, bit) in steps { expect decoder.code(chance, not bit) == bit }
  expect decoder.bytes_unseen() == -lookahead
}

test "decoding undoes encoding, and uses every byte" (steps: List<(Chance, Bool)>) {
  expect_round_trip(steps)
}

test "bits that were thought impossible still come back" {
  expect_round_trip(List.filled_by(200, i => (if i % 3 == 0 { u16(0) } else { 65535 }, i % 3 == 0)))
}

// With no carries, an interval that keeps straddling the middle shrinks to two values.
test "an interval that can't settle a byte still codes" {
  var encoder = Encoder.new(), steps = List<(Chance, Bool)>(), narrowest = u32.max_value()
  for _ in 0..100 {
    bit = encoder.interval.split(20_000) >= 0x8000_0000
    steps.push((20_000, encoder.code(20_000, bit)))
    narrowest = min(narrowest, encoder.interval.high - encoder.interval.low)
  }

  expect narrowest == 1
  expect_round_trip(steps)
}

test "a bit costs what its chance says" {
  expect encoded(List.filled(800, (u16(32768), true))).size == 101
  expect encoded(List.filled(100_000, (u16(65535), true))).size == 1
}

test "a decoder notices that it has run out" {
  var decoder = Decoder.new([1, 2])
  for _ in 0..24 { _ = decoder.code(32768, false) }
  expect decoder.bytes_unseen() < -lookahead
}

test "the running cost is the sum of each bit's logarithm" (chances: List<u8>) {
  var encoder = Encoder.new(), exact = 0.0
  for chance in chances {
    _ = encoder.code(128 * u16(chance) + 16_384, true)
    exact -= ((128.0 * F64(chance) + 16_384.0) / 65_536.0).log2()
  }

  expect (F64(encoder.cost()) / F64(cost_of_bit) - exact).abs() < 0.05
}
