// The pixels near the one being coded, and the pattern of equalities among them.
//
// Neighbors are named by the compass: `w` is to the left, `n` is above, and `nn` is two above.
import ./history { key_of }
import ./numbers { Unsigned }
import ./picture { Side }
import ./regions { period }

// How far a neighbor can be, up or to either side.
const reach = period

type Phase = Int where 0 <= it < period

// The row being coded and the rows just above it. It's all of a picture that a decoder holds.
// Each row has a margin on both sides, and anything outside the picture counts as color 0.
pub type Window<N: Unsigned> {
  pub readonly width: Side,
  row_phase: Phase,  // How many rows have been started, modulo the period.
  rows: [List<N>; reach + 1],
} where rows.all(row => row.size == width + 2 * reach)

pub fn Window.new<N: Unsigned>(width: Side) -> Window<N> {
  Window { width, row_phase: 0, rows: [List.filled(width + 2 * reach, N.narrowed(0)); reach + 1] }
}

// Moves down a row. The new row has stale colors until they're set.
// allow(slow-guard): it checks the sizes of five rows, once for each row of the picture.
pub fn Window.advance(edit self) {
  @rows.rotate_right(1)
  @row_phase = (@row_phase + 1) % period
}

pub fn Window.row(self) -> [N] { @rows[0][reach..reach + @width] }

pub fn Window.set_row(edit self, colors: [N]) { @rows[0][reach..reach + @width].copy_from(colors) }

pub inline fn Window.set(edit self, x: Size, color: N) { @rows[0][x + reach] = color }

pub inline fn Window.at(self, x: Int, up: Size) -> N { @rows[up][x + reach] }

pub const pattern_count = 256

pub data Neighborhood<N: Unsigned, n> {
  colors: [N; n],
  pattern: u8,  // Each bit says whether one pair of neighbors is equal.
  whole_key: u64,  // A hash of all the colors.
  core_key: u64,  // A hash of the few that matter most, for when the whole hasn't been seen before.
}

pub const voter_count = 6

// Each bit says whether one of the first few neighbors has this color.
pub inline fn Neighborhood.votes_for(self, color: N) -> Size {
  claim result < 1 << voter_count

  var votes = 0
  for i in 0..voter_count { votes += Int(@colors[i] == color) << i }
  votes
}

pub const narrow_size = 6

pub inline fn Window.narrow(self, x: Size) -> Neighborhood<N, narrow_size> {
  (w, ww) = (@at(x - 1, 0), @at(x - 2, 0))
  (nw, n, ne, nn) = (@at(x - 1, 1), @at(x, 1), @at(x + 1, 1), @at(x, 2))
  Neighborhood {
    colors: [w, n, ne, nw, ww, nn],
    pattern: bits([w == n, w == nw, w == ne, n == nw, n == ne, nw == ne, w == ww, n == nn]),
    whole_key: key_of([w, n, ne, nw, ww, nn]),
    core_key: key_of([w, n]),
  }
}

pub const wide_size = 12

// In checkered shading the nearest pixels are the least like this one. So this neighborhood adds
// the ones that are half a period and a whole period away, and puts them first.
pub inline fn Window.wide(self, x: Size) -> Neighborhood<N, wide_size> {
  (w, ww, w4) = (@at(x - 1, 0), @at(x - 2, 0), @at(x - period, 0))
  (nw, n, ne) = (@at(x - 1, 1), @at(x, 1), @at(x + 1, 1))
  (nnww, nn, nnee) = (@at(x - 2, 2), @at(x, 2), @at(x + 2, 2))
  (nw4, n4, ne4) = (@at(x - period, period), @at(x, period), @at(x + period, period))

  // A pixel's place in the dither's cell decides how soon it changes as the shade does.
  phase = N.narrowed(u32(@row_phase * period + x % period))
  Neighborhood {
    colors: [w4, n4, nnww, nnee, ww, nn, nw, ne, w, n, nw4, ne4],
    pattern: bits([
      w4 == n4,
      w4 == nw4,
      n4 == nw4,
      n4 == ne4,
      nnww == nnee,
      ww == nn,
      nw == ne,
      w == n,
    ]),
    whole_key: key_of([w4, n4, nnww, nnee, ww, nn, nw, ne, w, n]),
    core_key: key_of([w, n, phase]),
  }
}

// Whether every pixel that's known in the narrow neighborhoods of `from..to` has one color.
pub inline fn Window.is_flat(self, from: Size, to: Size) -> Bool {
  color = @at(from - 1, 0)
  @at(from - 2, 0) == color
    and is_all(@rows[1][from + reach - 1..to + reach + 1], color)
    and is_all(@rows[2][from + reach..to + reach], color)
}

// Whether the pixels `from..to` of the current row all have this color.
pub inline fn Window.is_filled(self, from: Size, to: Size, color: N) -> Bool {
  is_all(@rows[0][from + reach..to + reach], color)
}

pub inline fn Window.fill(edit self, from: Size, to: Size, color: N) {
  @rows[0][from + reach..to + reach].fill(color)
}

// This has no early exit, so that it can be vectorized.
inline fn is_all<N: Unsigned>(colors: [N], color: N) -> Bool {
  var differences = false
  for each in colors { differences |= each != color }
  not differences
}

inline fn bits(flags: [Bool; 8]) -> u8 {
  var packed = u8(0)
  for i in 0..8 { packed |= u8(Int(flags[i]) << i) }
  packed
}
