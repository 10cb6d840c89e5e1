// Blends several chances for one bit into one, and learns which of them to trust.
//
// This is logistic mixing: a weighted sum of the chances' log odds. It's all in integers, so every
// machine gets the same chance.
import ./arithmetic { Chance }
import ./estimate { Estimate }

pub const input_count = 4

// Log odds are in 256ths. At this limit a chance is as near to certain as it can be.
const max_odds = 12 * 256

// Weights are in 65,536ths. The limit stops a long, one-sided run from winding one up forever.
const max_weight = 1 << 19
const first_weight = 20_000

// A larger shift makes the weights learn more slowly.
const learning_shift = 15

type Odds = i32 where -max_odds <= it <= max_odds
type ShortOdds = i16 where -max_odds <= it <= max_odds
type Weight = i32 where -max_weight <= it <= max_weight

// The log odds of a chance, by its top 12 bits.
const odds_by_chance = all_odds()
const chance_by_odds = all_chances()

fn all_odds() -> [ShortOdds; 4096] {
  var all: [ShortOdds; 4096] = [0; 4096]
  for top_bits, edit odds in all {
    chance = (F64(top_bits) + 0.5) / 4096.0
    odds = i16((256.0 * (chance / (1.0 - chance)).ln()).round().to_int_clamped(-max_odds, max_odds))
  }

  all
}

fn all_chances() -> [Chance; 2 * max_odds + 1] {
  var all = [u16(0); 2 * max_odds + 1]
  for at, edit chance in all {
    odds = F64(at - max_odds) / 256.0
    chance = u16((65536.0 / (1.0 + (-odds).exp())).to_int_clamped(1, 65535))
  }

  all
}

pub type Mixer { weights: [Weight; input_count] }

pub inline fn Mixer.new() -> Mixer { Mixer { weights: [first_weight; input_count] } }

pub inline fn odds_of(estimate: Estimate) -> Odds { i32(odds_by_chance[estimate.rough_chance()]) }

inline fn Mixer.term(self, inputs: [Odds; input_count], i: Size) -> Int {
  (Int(@weights[i]) * inputs[i]) >> 8
}

// Each blend waits for the last one's lesson, and scalar multiplications make that wait shorter.
pub inline fn Mixer.blend(self, inputs: [Odds; input_count]) -> Chance {
  odds = ((@term(inputs, 0) + @term(inputs, 1)) + (@term(inputs, 2) + @term(inputs, 3))) >> 8
  if -max_odds <= odds <= max_odds { return chance_by_odds[odds + max_odds] }
  chance_by_odds[if odds < 0 { 0 } else { 2 * max_odds }]
}

pub inline fn Mixer.learn(edit self, inputs: [Odds; input_count], blend: Chance, bit: Bool) {
  miss = i32((Int(bit) << 16) - blend)
  for i in 0..input_count {
    nudge = (miss * inputs[i] + (1 << (learning_shift - 1))) >> learning_shift
    @weights[i] = (@weights[i] + nudge).clamp(-max_weight, max_weight)
  }
}
