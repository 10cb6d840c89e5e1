// What a span's pixels will look up, if they have the colors that are expected.
//
// An encoder knows the colors, and a decoder can often guess them. Either can then hash the whole
// span with vectors, and fetch from the tables ahead of time. A pixel that turns out differently,
// or comes just after one that did, has its entries revised.
import ./history { extend_key }
import ./judge { Evidence, context_of }
import ./neighborhood { Patch, Place, Votes, narrow_size, patch_width, reach }
import ./numbers { Unsigned }
import ./regions { region_side }

pub data Outlook {
  // The first two stages of a wide key.
  far_keys: [u64; region_side + 2] = [0; region_side + 2],
  middle_keys: [u64; region_side + 1] = [0; region_side + 1],
  // These are about the neighborhood.
  whole_keys: [u64; region_side] = [0; region_side],
  core_keys: [u64; region_side] = [0; region_side],
  patterns: [u8; region_side] = [0; region_side],
  // These are about the pixel's own color too.
  votes: [Votes; region_side] = [0; region_side],
  by_whole: [u16; region_side] = [0; region_side],
  by_core: [u16; region_side] = [0; region_side],
}

pub inline fn Outlook.evidence(self, x: Place) -> Evidence {
  Evidence { pattern: @patterns[x], votes: @votes[x], by_whole: @by_whole[x], by_core: @by_core[x] }
}

pub inline fn Outlook.revise_whole<N: Unsigned, n>(edit self, patch: Patch<N>, x: Place) {
  if n == narrow_size {
    @whole_keys[x] = patch.narrow_key(x)
  } else {
    // Three short chains of multiplications run side by side, where one long one would stall.
    @whole_keys[x] = patch.wide_key(x, @middle_keys[x])
    @middle_keys[x + 1] = patch.middle_key(x + 1, @far_keys[x + 1])
    @far_keys[x + 2] = patch.far_key(x + 2)
  }
}

// Gets ready to revise a wide span from its first pixel, with nothing worked out.
pub inline fn Outlook.start_wide<N: Unsigned>(edit self, patch: Patch<N>) {
  @middle_keys[0] = patch.middle_key(0, patch.far_key(0))
  @far_keys[1] = patch.far_key(1)
}

pub inline fn Outlook.revise_core<N: Unsigned, n>(edit self, patch: Patch<N>, x: Place) {
  @core_keys[x] = patch.core_key(n, x)
  @patterns[x] = patch.pattern(n, x)
}

// The pixel's keys have to be right already.
pub inline fn Outlook.revise_color<N: Unsigned, n>(edit self, patch: Patch<N>, x: Place, color: N) {
  @votes[x] = patch.votes_for(n, x, color)
  @by_whole[x] = context_of(extend_key(@whole_keys[x], color.widened()))
  @by_core[x] = context_of(extend_key(@core_keys[x], color.widened()))
}

// Does what the three revisions do, for every pixel of the span. The patch's keys are spelled out
// again here, a step at a time, since that's what gets vectorized.
pub simd fn Outlook.work_out<N: Unsigned, n>(edit self, patch: Patch<N>) {
  var whole = [u64(0); region_side], core = [u64(0); region_side]
  extend(edit core, patch.row, -1)
  extend(edit core, patch.up1, 0)
  if n == narrow_size {
    whole = copy core
    extend(edit whole, patch.up1, 1)
    extend(edit whole, patch.up1, -1)
    extend(edit whole, patch.row, -2)
    extend(edit whole, patch.up2, 0)
  } else {
    extend(edit whole, patch.row, -4)
    extend(edit whole, patch.up4, 0)
    extend(edit whole, patch.up2, -2)
    extend(edit whole, patch.up2, 2)
    store(whole, edit @far_keys)
    extend(edit whole, patch.row, -2)
    extend(edit whole, patch.up2, 0)
    extend(edit whole, patch.up1, -1)
    extend(edit whole, patch.up1, 1)
    store(whole, edit @middle_keys)
    extend(edit whole, patch.row, -1)
    extend(edit whole, patch.up1, 0)
    for x in 0..region_side { core[x] = extend_key(core[x], patch.phase(x)) }
  }

  store(whole, edit @whole_keys)
  store(core, edit @core_keys)

  extend(edit whole, patch.row, 0)
  extend(edit core, patch.row, 0)
  for x in 0..region_side { @by_whole[x] = context_of(whole[x]) }
  for x in 0..region_side { @by_core[x] = context_of(core[x]) }

  var patterns = [u8(0); region_side], votes: [Votes; region_side] = [0; region_side]
  for x in 0..region_side { patterns[x] = patch.pattern(n, x) }
  for x in 0..region_side { votes[x] = patch.votes_for(n, x, patch.at(x)) }
  (@patterns, @votes) = (patterns, votes)
}

// Extends each pixel's key by the color that's `right` places from it, in a row of the patch.
inline fn extend<N: Unsigned>(edit keys: [u64; region_side], row: [N; patch_width], right: Int) {
  require -reach <= right <= reach

  for x in 0..region_side {
    keys[x] = extend_key(keys[x], row[reach + x + right].widened())
  }
}

inline fn store(keys: [u64; region_side], edit to: [u64]) {
  require to.size >= region_side

  for x in 0..region_side { to[x] = keys[x] }
}
