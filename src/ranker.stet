// Ranks a pixel's likely colors, and codes the rank of the color that it has.
//
// A rank is coded in unary: each candidate in turn gets a bit that says whether it's the one.
// Nearly every pixel has its first candidate, so that one is found without building the list.
//
// src/proofs/arithmetic.stet says what the claims with a `mark` are for.
part proofs/ranker

import ./arithmetic { Coder, Decoder, agree, are_comparable }
import ./candidates { Candidates, Turn, capacity }
import ./escape { Escape }
import ./estimate { Estimate }
import ./history { Followers, History, longest_streak }
import ./judge { Evidence, Judge, RankClass, last_rank_class }
import ./neighborhood { Patch, Place, SpanSize, narrow_size, pattern_count, reach }
import ./numbers { Unsigned }
import ./offers { Offers }
import ./outlook { Outlook }
import ./regions { region_side }

// How many candidates the two histories propose, ahead of the neighbors.
const recalled_count = 4

// A color that has followed a neighborhood this many times in a row needs no second opinion.
const sure_streak = 32

// Each of the first colors has its own estimates of whether a flat area goes on. The rest share.
pub const flat_classes = 256

pub inline fn flat_class(color: any Unsigned) -> Size {
  min(Int(color.widened()), flat_classes - 1)
}

// A ranker is for neighborhoods of n pixels. It's one block, so one register reaches all of it.
pub type Ranker<N: Unsigned, n> {
  pub patch: Patch<N>,  // The span to code.
  offers: Offers<N>,
  outlook: Outlook,
  was_judging: Bool,         // Whether the last span needed the judge.
  by_streak: [Estimate; 9],  // Indexed by the streak's width in bits.
  flat_pixels: [Estimate; flat_classes],
  // For each pattern of equalities, the order of the proposals. The recalled ones stay first.
  orders: [[Turn; capacity]; pattern_count],
  judge: Judge,
  whole_history: History<N>,
  core_history: History<N>,
}

pub fn Ranker.new<N: Unsigned, n>() -> Box<Ranker<N, n>> {
  Box.of(Ranker {
    patch: Patch {},
    offers: Offers.new(),
    outlook: Outlook {},
    was_judging: false,
    by_streak: [Estimate.new(); 9],
    flat_pixels: [Estimate.new(); flat_classes],
    orders: [[0, 1, 2, 3, 4, 5, 6, 7, 8, 9, 10, 11, 12, 13, 14, 15]; pattern_count],
    judge: Judge.new(),
    whole_history: History.new(),
    core_history: History.new(),
  })
}

// Codes the first `size` pixels of the patch's span, and leaves their colors there. `looks_ahead`
// only affects the speed. It pays if the colors that are there now are mostly right.
pub simd fn Ranker.code_span(
  edit self,
  edit coder: any Coder,
  edit escape: Escape<N>,
  size: SpanSize,
  looks_ahead: Bool,
) {
  // No color appears twice in a pixel's candidate list.
  claim @offers.are_distinct()

  // Neither an estimate nor the judge is asked about a candidate off that record.
  claim never uses Estimate.code except [Offers.by_estimate, Escape.code]
  claim never uses Judge.code except [Offers.by_judge]
  claim Offers.new.calls.size == 1

  claim coder.bytes_unseen() <= (old self).mark(old coder, (old escape, size, looks_ahead))
  claim terminates

  @offers = Offers.new()
  if looks_ahead { @look_ahead() } else if n != narrow_size { @outlook.start_wide(@patch) }
  @code_pixels(edit coder, edit escape, size, if looks_ahead { 0 } else { region_side })
}

// The outlook holds for a pixel if all the pixels within its reach were as expected.
inline fn Ranker.code_pixels(
  edit self,
  edit coder: any Coder,
  edit escape: Escape<N>,
  size: SpanSize,
  first_foreseen: Int,
) {
  spec outcome = (old self).pixels_from(old coder, old escape, 0, size, first_foreseen)
  claim outcome == some((coder, (self, escape)))
  claim if (old @offers).are_before(0) { @offers.are_distinct() }

  var foreseen_from = first_foreseen, x: SpanSize = 0
  while x < size {
    invariant if (old @offers).are_before(0) { @offers.are_before(x) }
    invariant @pixels_from(coder, escape, x, size, foreseen_from) == outcome
    decreases size - x

    x = @code_from(edit coder, edit escape, x, size, edit foreseen_from)
  }
}

// Codes one pixel, or a flat run and the pixel that breaks it. Returns where to go on from.
inline fn Ranker.code_from(
  edit self,
  edit coder: any Coder,
  edit escape: Escape<N>,
  from: Place,
  size: SpanSize,
  edit foreseen_from: Int,
) -> SpanSize {
  claim if from < size { result > from }
  claim coder.bytes_unseen()
    <= (old self).mark(old coder, (old escape, from, size, old foreseen_from))
  claim if (old @offers).are_before(from) { @offers.are_before(result) }

  if n == narrow_size and @patch.is_flat(from) {
    (flat, end) = (@patch.n(from), min(from + @patch.flat_run(from), size))
    x = @code_flat_run(edit coder, flat, from, end, edit foreseen_from)
    if x >= end { return x }
    @outlook.revise_whole<N, n>(@patch, x)
    @outlook.revise_core<N, n>(@patch, x)
    @settle(x, @code_later_rank(edit coder, edit escape, x, flat), edit foreseen_from)
    return x + 1
  }

  is_foreseen = from >= foreseen_from
  if not is_foreseen { @outlook.revise_whole<N, n>(@patch, from) }
  @settle(from, @code_pixel(edit coder, edit escape, from, is_foreseen), edit foreseen_from)
  from + 1
}

// Works out the outlook, and starts to fetch what the span will look up.
inline fn Ranker.look_ahead(edit self) {
  @outlook.work_out<N, n>(@patch)
  for x in 0..region_side { @whole_history.prefetch(@outlook.whole_keys[x]) }
  if replace(edit @was_judging, false) {
    for x in 0..region_side {
      @core_history.prefetch(@outlook.core_keys[x])
      @judge.prefetch(@outlook.evidence(x))
    }
  }
}

// Gives a pixel its color. If another was expected, the next few pixels weren't foreseen.
inline fn Ranker.settle(edit self, x: Place, color: N, edit foreseen_from: Int) {
  if color != @patch.at(x) {
    @patch.set(x, color)
    foreseen_from = max(foreseen_from, x + reach + 1)
  }
}

// Codes the pixels from `from` for as long as they continue a flat area, and returns where it ends.
inline fn Ranker.code_flat_run(
  edit self,
  edit coder: any Coder,
  flat: N,
  from: Place,
  to: SpanSize,
  edit foreseen_from: Int,
) -> SpanSize {
  claim coder.bytes_unseen() <= (old self).mark(old coder, (flat, from, to, old foreseen_from))
  claim result >= from
  claim if (old @offers).are_before(from) {
    if result < to { @offers.end_with(result, flat) } else { @offers.are_before(result) }
  }

  var estimate = @flat_pixels[flat_class(flat)], x: SpanSize = from
  while x < to and @offers.by_estimate(@patch, x, flat, edit coder, edit estimate) {
    invariant if (old @offers).are_before(from) { @offers.are_before(x) }

    @settle(x, flat, edit foreseen_from)
    x += 1
  }

  @flat_pixels[flat_class(flat)] = estimate
  x
}

// Codes a pixel whose neighborhood isn't flat, and returns its color.
inline fn Ranker.code_pixel(
  edit self,
  edit coder: any Coder,
  edit escape: Escape<N>,
  x: Place,
  is_foreseen: Bool,
) -> N {
  claim coder.bytes_unseen() <= (old self).mark(old coder, (old escape, x, is_foreseen))
  claim if (old @offers).are_before(x) { @offers.are_before(x + 1) }

  whole_key = @outlook.whole_keys[x]
  whole = @whole_history.followers(whole_key)
  if whole.has_streak(sure_streak) {
    if whole.has_streak(longest_streak) {
      edit estimate = @by_streak[longest_streak.bit_width()]
      if @offers.by_estimate(@patch, x, whole.latest, edit coder, edit estimate) {
        return whole.latest
      }
    } else {
      edit estimate = @by_streak[whole.long_streak().bit_width()]
      if @offers.by_estimate(@patch, x, whole.latest, edit coder, edit estimate) {
        @whole_history.put(whole_key, whole.confirmed())
        return whole.latest
      }
    }

    @outlook.revise_core<N, n>(@patch, x)
    return @code_later_rank(edit coder, edit escape, x, whole.latest)
  }

  @was_judging = true
  if not is_foreseen { @outlook.revise_core<N, n>(@patch, x) }
  core_key = @outlook.core_keys[x]
  core = @core_history.followers(core_key)
  if whole.record | core.record == 0 { return @code_later_rank(edit coder, edit escape, x, none) }

  first = if whole.record != 0 { whole.latest } else { core.latest }
  if not is_foreseen or first != @patch.at(x) { @outlook.revise_color<N, n>(@patch, x, first) }
  stances = (whole.stance_on_latest(), core.stance(first))
  evidence = @outlook.evidence(x)
  if not @offers.by_judge(@patch, x, first, edit coder, edit @judge, evidence, stances, 0) {
    return @code_later_rank(edit coder, edit escape, x, first)
  }

  earlier = if whole.record != 0 { whole.earlier } else { first }
  @whole_history.put(whole_key, Followers { ..whole.confirmed(), latest: first, earlier })
  @core_history.put(core_key, core.after(first))
  first
}

// Codes a pixel whose first candidate was `ruled_out`, or that the histories know nothing about.
simd fn Ranker.code_later_rank(
  edit self,
  edit coder: any Coder,
  edit escape: Escape<N>,
  x: Place,
  ruled_out: N?,
) -> N {
  claim coder.bytes_unseen() <= (old self).mark(old coder, (old escape, x, ruled_out))
  claim if (old @offers).end_with(x, ruled_out) { @offers.are_before(x + 1) }

  (whole_key, core_key) = (@outlook.whole_keys[x], @outlook.core_keys[x])
  (whole, core) = (@whole_history.followers(whole_key), @core_history.followers(core_key))
  all = @candidates_at(x, whole, core)
  color = @offer_candidates(edit coder, x, all, whole, core, ruled_out)
    else escape.code(edit coder, @patch.at(x))
  @whole_history.put(whole_key, whole.after(color))
  @core_history.put(core_key, core.after(color))
  color
}

// Offers the candidates in turn, and returns the one that's right.
inline fn Ranker.offer_candidates(
  edit self,
  edit coder: any Coder,
  x: Place,
  all: Candidates<N>,
  whole: Followers<N>,
  core: Followers<N>,
  ruled_out: N?,
) -> N? {
  claim coder.bytes_unseen() <= (old self).mark(old coder, (x, all, whole, core, ruled_out))
  claim if (old @offers).end_with(x, ruled_out) { @offers.are_before(x + 1) }

  var candidates = copy all, class: RankClass = 0
  if ruled_out is some(first) {
    candidates.strike(first)
    class = 1
  }

  var found: N? = none
  while found is none and candidates.next() is some((candidate, turn)) {
    invariant if (old @offers).end_with(x, ruled_out) {
      @offers.are_before(x + 1)
        and every offer in @offers.made { offer.0 < x or not candidates.has(offer.1) }
    }

    decreases candidates.open

    @outlook.revise_color<N, n>(@patch, x, candidate)
    stances = (whole.stance(candidate), core.stance(candidate))
    evidence = @outlook.evidence(x)
    if @offers.by_judge(@patch, x, candidate, edit coder, edit @judge, evidence, stances, class) {
      // A neighbor that was right moves up a place for this pattern.
      @orders[@outlook.patterns[x]].swap(turn - Int(turn > recalled_count), turn)
      found = candidate
    }

    class = min(class + 1, last_rank_class)
  }

  found
}

// What followed this very neighborhood comes first, then what followed its core, and then the
// neighbors.
inline fn Ranker.candidates_at(
  self,
  x: Place,
  whole: Followers<N>,
  core: Followers<N>,
) -> Candidates<N> {
  unordered = @patch.neighbors_after(n, x, [whole.latest, whole.earlier, core.latest, core.earlier])
  order = @orders[@outlook.patterns[x]]
  var proposals: [N; capacity] = [0; capacity]
  for turn in 0..capacity { proposals[turn] = unordered[order[turn]] }

  recalled = 0b0011 * Int(whole.record != 0) + 0b1100 * Int(core.record != 0)
  Candidates.new(proposals, u16(recalled + (((1 << n) - 1) << recalled_count)))
}
