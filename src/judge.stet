// Judges how likely a candidate is to be the pixel's color, given that the ones before it weren't.
import ./arithmetic { Coder }
import ./estimate { Estimate }
import ./history { Followers, extend_key, stance_count }
import ./mixer { Mixer, input_count }
import ./neighborhood { Neighborhood, pattern_count, voter_count }
import ./numbers { Unsigned }

// Ranks past the first few are rare, so they share what's learned.
const rank_classes = 4

// There's a mixer for each class of rank, and for how often the neighborhood has been seen.
const familiarities = 4
const mixer_count = rank_classes * familiarities

// Each kind of evidence has a table of estimates of this size.
const table_bits = 16

// Each kind of evidence picks one estimate from its table.
pub type Evidence { contexts: [u16; input_count], mixer: Size } where mixer < mixer_count

pub inline fn evidence<N: Unsigned, n>(
  around: Neighborhood<N, n>,
  whole: Followers<N>,
  core: Followers<N>,
  candidate: N,
  rank: Size,
) -> Evidence {
  class = min(rank, rank_classes - 1)
  by_pattern =
    ((class * pattern_count + around.pattern) << voter_count) + around.votes_for(candidate)
  by_history =
    (class * stance_count + whole.stance(candidate)) * stance_count + core.stance(candidate)
  by_whole = extend_key(around.whole_key, candidate.widened()) >> (64 - table_bits)
  by_core = extend_key(around.core_key, candidate.widened()) >> (64 - table_bits)
  Evidence {
    contexts: [u16(by_pattern), u16(by_history), u16(by_whole), u16(by_core)],
    mixer: familiarities * class + max(whole.record.bit_width() - 1, 0),
  }
}

// Where the estimate for one kind of evidence is. The tables are stored back to back.
inline fn Evidence.place(self, kind: Size) -> Size { (kind << table_bits) + @contexts[kind] }

pub type Judge { estimates: List<Estimate>, mixers: [Mixer; mixer_count] }
  where estimates.size == input_count << table_bits

pub fn Judge.new() -> Judge {
  Judge {
    estimates: List.filled(input_count << table_bits, Estimate.new()),
    mixers: [Mixer.new(); mixer_count],
  }
}

// Codes whether a candidate is right, and learns from it.
pub inline fn Judge.code(
  edit self,
  edit coder: any Coder,
  evidence: Evidence,
  is_right: Bool,
) -> Bool {
  var chances = [u16(0); input_count]
  for kind in 0..input_count { chances[kind] = @estimates[evidence.place(kind)].chance() }
  coded = @mixers[evidence.mixer].code(edit coder, chances, is_right)
  for kind in 0..input_count { @estimates[evidence.place(kind)].learn(coded) }
  coded
}
