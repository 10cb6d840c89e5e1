import random
import ./arithmetic { Encoder }

test "the two tables undo each other" {
  for chance in 2048..63_488 by 97 {
    back = chance_by_odds[odds_by_chance[chance >> 4] + max_odds]
    expect (back - chance).abs() < 64
  }
}

test "one good input among bad ones is enough" {
  var mixer = Mixer.new(), encoder = Encoder.new(), rng = random.new(1)
  for _ in 0..8000 {
    bit = rng.below(2) == 1
    good: Chance = if bit { 60_000 } else { 5000 }
    var inputs: [Odds; input_count] = [0; input_count]
    for i, chance in [u16(rng.below(65536)), good, 32768, 65535] {
      inputs[i] = i32(odds_by_chance[chance >> 4])
    }

    blend = mixer.blend(inputs)
    mixer.learn(inputs, blend, encoder.code(blend, bit))
  }

  // With no help, these bits would take 1,000 bytes.
  expect encoder.finish().size < 50
}
