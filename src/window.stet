// The row being coded and the rows just above it. It's all of a picture that a decoder holds.
import masks
import ./cursor { Cursor }
import ./grid { Grid }
import ./neighborhood { Patch, Phase, Span, SpanSize, patch_width, reach, wide_size }
import ./numbers { Unsigned }
import ./picture { Side }
import ./regions { period, region_side }

// Each row has a margin on both sides, and anything outside the picture counts as color 0.
pub type Window<N: Unsigned> {
  pub readonly width: Side,
  row_phase: Phase,  // How many rows have been started, modulo the period.
  rows: [List<N>; reach + 1],
}
  claim every row in @rows { row.size == @width + patch_width }

pub fn Window.new<N: Unsigned>(width: Side) -> Window<N> {
  // Unlike a copy, a new list of zeros takes no memory until it's used.
  var rows = [List<N>(); reach + 1]
  for edit row in rows { row = List.filled(width + patch_width, N.narrowed(0)) }
  Window { width, row_phase: 0, rows }
}

// Moves down a row. The new row has stale colors until they're set.
pub fn Window.advance(edit self) {
  @rows[0][reach + @width..reach + @width + reach].fill(0)
  for up in reverse 0..reach { @rows.swap(up, up + 1) }
  @row_phase = (@row_phase + 1) % period
}

pub fn Window.row(self) -> [N] { @rows[0][reach..reach + @width] }

// Moves down to the next row that the cursor reads.
pub inline fn Window.load_row(edit self, grid: Grid, edit cursor: Cursor<N>) {
  @advance()
  cursor.read(grid, @width, edit @rows[0][reach..])
}

pub inline fn Window.span_size(self, column: Size) -> SpanSize {
  min(region_side, @width - column * region_side)
}

// A span of the row that's `up` rows back, with what's on each side of it.
pub inline fn Window.around(self, column: Size, up: Size) -> [N] {
  @rows[up][column * region_side..column * region_side + patch_width]
}

// The color just before a span.
pub inline fn Window.before(self, column: Size) -> N { @around(column, 0)[reach - 1] }

// Copies out a span and its surroundings, for neighborhoods of this size.
pub inline fn Window.cut(self, column: Size, size: Size, edit patch: Patch<N>) {
  patch.row.copy_from(@around(column, 0))
  patch.up1.copy_from(@around(column, 1))
  patch.up2.copy_from(@around(column, 2))
  if size == wide_size { patch.up4.copy_from(@around(column, 4)) }
  patch.row_phase = @row_phase
  patch.compare_above(size)
}

// A span that's cut short spills into the margin, which `advance` clears.
pub inline fn Window.set_span(edit self, column: Size, span: Span<N>) {
  from = reach + column * region_side
  @rows[0][from..from + region_side].copy_from(span)
}

// Whether every pixel that's known in the narrow neighborhoods of a span has one color.
pub inline fn Window.is_flat(self, column: Size) -> Bool {
  color = @around(column, 1)[reach]
  @is_flat_above(column, color)
    and @before(column) == color
    and @around(column, 0)[reach - 2] == color
}

pub inline fn Window.is_flat_above(self, column: Size, color: N) -> Bool {
  (up1, up2) = (@around(column, 1), @around(column, 2))
  same = masks.bitmask_x16(x => {
    at = reach + x
    (up1[at - 1] == color) & (up1[at] == color) & (up1[at + 1] == color) & (up2[at] == color)
  })

  @covers(same, column)
}

// Whether all of a span's pixels have this color.
pub inline fn Window.is_filled(self, column: Size, color: N) -> Bool {
  row = @around(column, 0)
  @covers(masks.bitmask_x16(x => row[reach + x] == color), column)
}

// Whether the mask has a bit for each of the span's pixels.
inline fn Window.covers(self, mask: u16, column: Size) -> Bool {
  mask == 0xffff or (~mask).trailing_zeros() >= @span_size(column)
}
