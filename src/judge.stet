// Judges how likely a candidate is to be the pixel's color, given that the ones before it weren't.
import ./arithmetic { Coder }
import ./estimate { Estimate }
import ./history { Stance, stance_count }
import ./mixer { Mixer, odds_of }
import ./neighborhood { Votes, pattern_count, voter_count }

// Ranks past the first few are rare, so they share what's learned.
const rank_classes = 4
pub const last_rank_class = rank_classes - 1

pub type RankClass = Int where 0 <= it <= last_rank_class

// There's a mixer for each class of rank, and for how often the neighborhood has been seen.
const familiarities = 4
const mixer_count = rank_classes * familiarities

// The hashed kinds of evidence each have a table of estimates of this size.
const table_bits = 16

// What a neighborhood says about a candidate. `by_whole` and `by_core` are hashes of the two.
pub data Evidence { pattern: u8, votes: Votes, by_whole: u16, by_core: u16 }

inline fn Evidence.by_pattern(self) -> Size { (Int(@pattern) << voter_count) + @votes }

// The key is a neighborhood's, extended by the candidate.
pub inline fn context_of(key: u64) -> u16 { u16(key >> (64 - table_bits)) }

pub type Judge {
  mixers: [Mixer; mixer_count],
  by_history: [Estimate; rank_classes * stance_count * stance_count],
  by_pattern: [[Estimate; pattern_count << voter_count]; rank_classes],
  by_whole: [Estimate; 1 << table_bits],
  by_core: [Estimate; 1 << table_bits],
}

pub inline fn Judge.new() -> Judge {
  Judge {
    mixers: [Mixer.new(); mixer_count],
    by_history: [Estimate.new(); rank_classes * stance_count * stance_count],
    by_pattern: [[Estimate.new(); pattern_count << voter_count]; rank_classes],
    by_whole: [Estimate.new(); 1 << table_bits],
    by_core: [Estimate.new(); 1 << table_bits],
  }
}

type Familiarity = u8 where it < familiarities
const familiarity_by_stance: [Familiarity; stance_count] = all_familiarities()

fn all_familiarities() -> [Familiarity; stance_count] {
  var all: [Familiarity; stance_count] = [0; stance_count]
  for stance in 3..stance_count { all[stance] = u8((stance / 3).bit_width() - 1) }
  all
}

// Starts to fetch the estimates for a first candidate.
pub inline fn Judge.prefetch(self, evidence: Evidence) {
  @by_whole.prefetch(evidence.by_whole)
  @by_core.prefetch(evidence.by_core)
  @by_pattern[0].prefetch(evidence.by_pattern())
}

// Codes whether a candidate is right, and learns from it.
pub inline fn Judge.code(
  edit self,
  edit coder: any Coder,
  evidence: Evidence,
  stances: (Stance, Stance),
  class: RankClass,
  is_right: Bool,
) -> Bool {
  (whole_stance, core_stance) = stances
  edit by_whole = @by_whole[evidence.by_whole]
  edit by_core = @by_core[evidence.by_core]
  edit by_pattern = @by_pattern[class][evidence.by_pattern()]
  edit by_history = @by_history[(class * stance_count + whole_stance) * stance_count + core_stance]
  edit mixer = @mixers[familiarities * class + familiarity_by_stance[whole_stance]]
  inputs = [odds_of(by_pattern), odds_of(by_history), odds_of(by_whole), odds_of(by_core)]
  blend = mixer.blend(inputs)

  // With a branch for each outcome, the processor can learn before the bit has been decoded.
  if coder.code(blend, is_right) {
    by_pattern.learn(true)
    by_history.learn(true)
    by_whole.learn(true)
    by_core.learn(true)
    mixer.learn(inputs, blend, true)
    true
  } else {
    by_pattern.learn(false)
    by_history.learn(false)
    by_whole.learn(false)
    by_core.learn(false)
    mixer.learn(inputs, blend, false)
    false
  }
}
