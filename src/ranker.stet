// Ranks a pixel's likely colors, and codes the rank of the color that it has.
//
// A rank is coded in unary: each candidate in turn gets a bit that says whether it's the one.
import ./arithmetic { Coder }
import ./candidates { Candidates }
import ./escape { Escape }
import ./estimate { Estimate }
import ./history { Followers, History }
import ./judge { Judge }
import ./neighborhood { Neighborhood, pattern_count }
import ./numbers { Unsigned }

// How many candidates the two histories propose, ahead of the neighbors.
const recalled_count = 4

// A color that has followed a neighborhood this many times in a row needs no second opinion.
const sure_streak = 32

// A ranker is for neighborhoods of n pixels.
pub type Ranker<N: Unsigned, n> {
  // For each pattern of equalities, the order in which the neighbors are proposed.
  orders: List<[u8; n]>,
  whole_history: History<N>,
  core_history: History<N>,
  judge: Judge,
  by_streak: [Estimate; 9],  // Indexed by the streak's width in bits.
} where orders.size == pattern_count
  claim every order in @orders { order.all(neighbor => neighbor < n) }

pub fn Ranker.new<N: Unsigned, n>() -> Ranker<N, n> {
  var first_order = [u8(0); n]
  for i in 0..n { first_order[i] = u8(i) }
  Ranker {
    orders: List.filled(pattern_count, first_order),
    whole_history: History.new(),
    core_history: History.new(),
    judge: Judge.new(),
    by_streak: [Estimate.new(); 9],
  }
}

// Codes one pixel and returns its color. A decoder ignores `color`. If the caller has already
// tried a color and found it wrong, that's `ruled_out`, and it has rank 0.
pub inline fn Ranker.code(
  edit self,
  edit coder: any Coder,
  edit escape: Escape,
  around: Neighborhood<N, n>,
  ruled_out: N?,
  color: N,
) -> N {
  whole = @whole_history.followers(around.whole_key)
  var first = ruled_out
  if first is none and whole.streak >= sure_streak {
    if @by_streak[whole.streak.bit_width()].code(edit coder, color == whole.latest) {
      @whole_history.learn(around.whole_key, whole.latest)
      return whole.latest
    }

    first = whole.latest
  }

  coded = @code_rank(edit coder, around, whole, first, color)
    else N.narrowed(escape.code(edit coder, color.widened()))
  @whole_history.learn(around.whole_key, coded)
  @core_history.learn(around.core_key, coded)
  coded
}

// Returns the pixel's color, or none if it wasn't a candidate.
inline fn Ranker.code_rank(
  edit self,
  edit coder: any Coder,
  around: Neighborhood<N, n>,
  whole: Followers<N>,
  ruled_out: N?,
  color: N,
) -> N? {
  core = @core_history.followers(around.core_key)
  var candidates = Candidates.new()
  if ruled_out is some(first) { _ = candidates.add(first.widened()) }
  for turn in 0..recalled_count + n {
    invariant candidates.size <= turn + 1

    place = turn - recalled_count
    candidate = if place < 0 {
      recalled(whole, core, turn) else continue
    } else {
      around.colors[@orders[around.pattern][place]]
    }

    rank = candidates.size
    if not candidates.add(candidate.widened()) { continue }
    evidence = judge.evidence(around, whole, core, candidate, rank)
    if @judge.code(edit coder, evidence, candidate == color) {
      // A neighbor that was right moves up a place for this pattern.
      if place > 0 { @orders[around.pattern].swap(place - 1, place) }
      return candidate
    }
  }

  none
}

// What followed this very neighborhood comes first, and then what followed its core.
inline fn recalled<N: Unsigned>(whole: Followers<N>, core: Followers<N>, turn: Size) -> N? {
  source = if turn < 2 { whole } else { core }
  if source.record == 0 { return none }
  if turn % 2 == 0 { source.latest } else { source.earlier }
}
