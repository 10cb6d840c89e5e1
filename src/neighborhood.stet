// The pixels near the one being coded, and the pattern of equalities among them.
//
// Neighbors are named by the compass: `w` is to the left, `n` is above, and `nn` is two above.
// A neighborhood is named by its size, which is either `narrow_size` or `wide_size`.
import masks
import ./history { extend_key }
import ./numbers { Unsigned }
import ./regions { period, region_side }

pub const narrow_size = 6
pub const wide_size = 12
pub const pattern_count = 256
pub const voter_count = 6

// How far a neighbor can be, up or to either side.
pub const reach = period

// A span is the part of a row that's in one region.
pub type Span<N> = [N; region_side]
pub type SpanSize = Int where 0 <= it <= region_side
pub type Place = Int where 0 <= it < region_side
type PlaceOrAhead = Int where 0 <= it < region_side + 2

pub type Phase = Int where 0 <= it < period
pub type Votes = u8 where it < 1 << voter_count

pub const patch_width = 2 * region_side

// A copy of a span and all its neighbors. Each row starts `reach` pixels before the span. With one
// small block of a fixed size, the hot loop needs no bounds checks, and no register for each row.
pub data Patch<N: Unsigned> {
  row: [N; patch_width] = [0; patch_width],
  up1: [N; patch_width] = [0; patch_width],
  up2: [N; patch_width] = [0; patch_width],
  up4: [N; patch_width] = [0; patch_width],
  row_phase: Phase = 0,
  // `compare_above` sets these.
  patterns_above: [u8; region_side] = [0; region_side],
  flat_above: u16 = 0,  // A bit for each pixel whose neighbors above all have one color.
}

pub inline fn Patch.at(self, x: Place) -> N { @row[reach + x] }

pub inline fn Patch.set(edit self, x: Place, color: N) { @row[reach + x] = color }

pub inline fn Patch.span(self) -> Span<N> {
  var span: Span<N> = [0; region_side]
  span.copy_from(@row[reach..reach + region_side])
  span
}

pub inline fn Patch.set_span(edit self, span: [N]) {
  require span.size == region_side

  @row[reach..reach + region_side].copy_from(span)
}

inline fn Patch.w(self, x: PlaceOrAhead) -> N { @row[reach + x - 1] }
inline fn Patch.ww(self, x: PlaceOrAhead) -> N { @row[reach + x - 2] }
inline fn Patch.w4(self, x: PlaceOrAhead) -> N { @row[reach + x - 4] }
inline fn Patch.nw(self, x: PlaceOrAhead) -> N { @up1[reach + x - 1] }
pub inline fn Patch.n(self, x: PlaceOrAhead) -> N { @up1[reach + x] }
inline fn Patch.ne(self, x: PlaceOrAhead) -> N { @up1[reach + x + 1] }
inline fn Patch.nnww(self, x: PlaceOrAhead) -> N { @up2[reach + x - 2] }
inline fn Patch.nn(self, x: PlaceOrAhead) -> N { @up2[reach + x] }
inline fn Patch.nnee(self, x: PlaceOrAhead) -> N { @up2[reach + x + 2] }
inline fn Patch.nw4(self, x: PlaceOrAhead) -> N { @up4[reach + x - 4] }
inline fn Patch.n4(self, x: PlaceOrAhead) -> N { @up4[reach + x] }
inline fn Patch.ne4(self, x: PlaceOrAhead) -> N { @up4[reach + x + 4] }

// Four other colors, and then a pixel's neighbors. Zeros fill out a narrow neighborhood.
//
// In checkered shading the nearest pixels are the least like this one. So the wide neighborhood
// adds the ones that are half a period and a whole period away, and puts them first.
pub inline fn Patch.neighbors_after(self, size: Size, x: Place, others: [N; 4]) -> [N; 16] {
  [a, b, c, d] = others
  (w, ww, nw, n, ne, nn) = (@w(x), @ww(x), @nw(x), @n(x), @ne(x), @nn(x))
  if size == narrow_size {
    [a, b, c, d, w, n, ne, nw, ww, nn, 0, 0, 0, 0, 0, 0]
  } else {
    [a, b, c, d, @w4(x), @n4(x), @nnww(x), @nnee(x), ww, nn, nw, ne, w, n, @nw4(x), @ne4(x)]
  }
}

// Works out the half of each pixel's pattern that only depends on the rows above.
pub inline fn Patch.compare_above(edit self, size: Size) {
  var found = [u8(0); region_side]
  for x in 0..region_side {
    found[x] = flag(@nw(x) == @ne(x), 16)
      | if size == narrow_size {
        flag(@n(x) == @nw(x), 32) | flag(@n(x) == @ne(x), 64) | flag(@n(x) == @nn(x), 128)
      } else {
        flag(@n4(x) == @nw4(x), 32) | flag(@n4(x) == @ne4(x), 64) | flag(@nnww(x) == @nnee(x), 128)
      }
  }

  @patterns_above = found
  @flat_above = if size == narrow_size { masks.bitmask_x16(x => found[x] == 0xf0) } else { 0 }
}

// Each bit says whether one pair of neighbors is equal.
pub inline fn Patch.pattern(self, size: Size, x: Place) -> u8 {
  @patterns_above[x]
    | flag(@w(x) == @n(x), 1)
    | if size == narrow_size {
      flag(@w(x) == @nw(x), 2) | flag(@w(x) == @ne(x), 4) | flag(@w(x) == @ww(x), 8)
    } else {
      flag(@w4(x) == @n4(x), 2) | flag(@w4(x) == @nw4(x), 4) | flag(@ww(x) == @nn(x), 8)
    }
}

// Each bit says whether one of the first few neighbors has this color.
pub inline fn Patch.votes_for(self, size: Size, x: Place, color: N) -> Votes {
  (a, b, c, d) = if size == narrow_size {
    (@w(x), @n(x), @ne(x), @nw(x))
  } else {
    (@w4(x), @n4(x), @nnww(x), @nnee(x))
  }

  flag(a == color, 1)
    | flag(b == color, 2)
    | flag(c == color, 4)
    | flag(d == color, 8)
    | flag(@ww(x) == color, 16)
    | flag(@nn(x) == color, 32)
}

inline fn flag(is_set: Bool, bit: u8) -> u8 {
  if is_set { bit } else { 0 }
}

// Whether a pixel's narrow neighborhood has only one color.
pub inline fn Patch.is_flat(self, x: Place) -> Bool {
  (@flat_above >> x) & 1 == 1 and @w(x) == @n(x) and @w(x) == @ww(x)
}

// How many pixels in a row, from this one on, are flat above.
pub inline fn Patch.flat_run(self, x: Place) -> Size {
  claim if @is_flat(x) { result > 0 }

  (~(u32(@flat_above) >> x)).trailing_zeros()
}

// Whether so many of a span's pixels have to be ranked that it pays to hash them all at once.
pub inline fn Patch.is_busy(self, span_size: SpanSize) -> Bool {
  span_size - @flat_above.count_ones() > region_side / 2
}

// A hash of the narrow neighborhood's colors.
pub inline fn Patch.narrow_key(self, x: Place) -> u64 {
  extend_twice(extend_twice(extend_twice(0, @w(x), @n(x)), @ne(x), @nw(x)), @ww(x), @nn(x))
}

// The wide neighborhood is hashed in three stages, from the farthest colors in. The first can run
// two pixels ahead of the coder, and the second one ahead.
pub inline fn Patch.far_key(self, x: PlaceOrAhead) -> u64 {
  extend_twice(extend_twice(0, @w4(x), @n4(x)), @nnww(x), @nnee(x))
}

pub inline fn Patch.middle_key(self, x: PlaceOrAhead, far_key: u64) -> u64 {
  extend_twice(extend_twice(far_key, @ww(x), @nn(x)), @nw(x), @ne(x))
}

pub inline fn Patch.wide_key(self, x: Place, middle_key: u64) -> u64 {
  extend_twice(middle_key, @w(x), @n(x))
}

// A hash of the few that matter most, for when the whole hasn't been seen before.
pub inline fn Patch.core_key(self, size: Size, x: Place) -> u64 {
  key = extend_twice(0, @w(x), @n(x))
  if size == narrow_size { key } else { extend_key(key, @phase(x)) }
}

// A pixel's place in the dither's cell decides how soon it changes as the shade does.
pub inline fn Patch.phase(self, x: Place) -> u32 { u32(@row_phase * period + x % period) }

inline fn extend_twice<N: Unsigned>(key: u64, first: N, second: N) -> u64 {
  extend_key(extend_key(key, first.widened()), second.widened())
}
