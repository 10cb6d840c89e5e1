// Blends several chances for one bit into one, and learns which of them to trust.
//
// This is logistic mixing: a weighted sum of the chances' log odds. It's all in integers, so every
// machine gets the same chance.
import ./arithmetic { Chance, Coder }

pub const input_count = 4

// Log odds are in 256ths. At this limit a chance is as near to certain as it can be.
const max_odds = 12 * 256

// Weights are in 65,536ths. The limit stops a long, one-sided run from winding one up forever.
const max_weight = 1 << 19
const first_weight = 20_000

// A larger shift makes the weights learn more slowly.
const learning_shift = 15

type Odds = i16 where -max_odds <= it <= max_odds
type Weight = i32 where -max_weight <= it <= max_weight

// The log odds of a chance, by its top 12 bits.
const odds_by_chance: List<Odds> = List.filled_by(4096, top_bits => {
  chance = (F64(top_bits) + 0.5) / 4096.0
  i16((256.0 * (chance / (1.0 - chance)).ln()).round().to_int_clamped(-max_odds, max_odds))
})

const chance_by_odds: List<Chance> = List.filled_by(2 * max_odds + 1, at => {
  odds = F64(at - max_odds) / 256.0
  u16((65536.0 / (1.0 + (-odds).exp())).to_int_clamped(1, 65535))
})

pub type Mixer { weights: [Weight; input_count] }

pub fn Mixer.new() -> Mixer { Mixer { weights: [first_weight; input_count] } }

// Codes a bit by a blend of the chances, and learns from it.
pub inline fn Mixer.code(
  edit self,
  edit coder: any Coder,
  chances: [Chance; input_count],
  bit: Bool,
) -> Bool {
  var inputs: [Odds; input_count] = [0; input_count], sum = i32(0)
  for i in 0..input_count {
    inputs[i] = odds_by_chance[chances[i] >> 4]
    sum += (@weights[i] * i32(inputs[i])) >> 8
  }

  blend = chance_by_odds[(sum >> 8).clamp(-max_odds, max_odds) + max_odds]
  coded = coder.code(blend, bit)

  miss = i32((Int(coded) << 16) - blend)
  for i in 0..input_count {
    nudge = (miss * i32(inputs[i]) + (1 << (learning_shift - 1))) >> learning_shift
    @weights[i] = (@weights[i] + nudge).clamp(-max_weight, max_weight)
  }

  coded
}
