// Codes a picture's palette numbers row by row, learning as it goes.
part proofs/model

import ./arithmetic { Coder, Cost, Decoder, agree, are_comparable }
import ./escape { Escape }
import ./estimate { Estimate }
import ./cursor { Cursor }
import ./grid { Grid }
import ./guesser { Guesser }
import ./neighborhood { narrow_size, wide_size }
import ./numbers { Unsigned }
import ./palette { ColorCount }
import ./picture { Side }
import ./ranker { Ranker, flat_class, flat_classes }
import ./regions { region_side }
import ./window { Window }

pub type Model<N: Unsigned> {
  window: Window<N>,
  // Which of the regions that the current row crosses use the wide neighborhood.
  pub readonly is_wide: List<Bool>,
  wide_flags: [Estimate; 4],
  flat_spans: [Estimate; flat_classes],
  narrow: Box<Ranker<N, narrow_size>>,
  wide: Box<Ranker<N, wide_size>>?,  // Like the guesser, it's made when it's first needed.
  escape: Escape<N>,
  guesser: Box<Guesser<N>>?,
} where is_wide.size == regions.count_along(window.width)

pub fn Model.new<N: Unsigned>(width: Side, color_count: ColorCount) -> Model<N> {
  proved require color_count <= 1 << N.bits

  Model {
    window: Window.new(width),
    is_wide: List.filled(regions.count_along(width), false),
    wide_flags: [Estimate.new(); 4],
    flat_spans: [Estimate.new(); flat_classes],
    narrow: Ranker.new(),
    wide: none,
    escape: Escape.new(color_count),
    guesser: none,
  }
}

// Codes which regions are wide, before the first row that crosses them. A decoder passes none.
pub fn Model.code_regions<N: Unsigned, C: Coder>(edit self, edit coder: C, is_wide: [Bool]?) {
  require is_wide is none or is_wide?.size == @is_wide.size
  claim coder.bytes_unseen() <= (old coder).bytes_unseen()
  claim not C.is_encoder or is_wide is none or is_wide == @is_wide

  var left = false
  for column, edit flag in @is_wide {
    // Until it's overwritten, the flag is that of the region above.
    context = 2 * Int(left) + Int(flag)
    flag = @wide_flags[context].code(edit coder, is_wide is some(known) and known[column])
    left = flag
  }
}

// An encoder starts each row by loading its colors.
pub inline fn Model.load_row(edit self, grid: Grid, edit cursor: Cursor<N>) {
  @window.load_row(grid, edit cursor)
}

// A decoder starts each row with no colors.
pub inline fn Model.start_row(edit self) { @window.advance() }

// The current row, as far as it has been coded.
pub fn Model.row(self) -> [N] { @window.row() }

// Codes the current row. An encoder adds what each span costs to its column in `costs`.
pub simd fn Model.code_row(edit self, edit coder: any Coder, edit costs: [Cost]) {
  claim coder.bytes_unseen() <= (old coder).bytes_unseen()
  claim terminates

  var column: Size = 0
  while column < @is_wide.size {
    decreases @is_wide.size - column

    if @is_wide[column] {
      edit wide = made(edit @wide, () => Ranker.new<N, wide_size>())
      code_span(edit wide.value, edit @window, edit @guesser, edit coder, edit @escape, column)
    } else {
      if @window.is_flat(column) {
        (stop, is_broken) = @code_flat_spans(edit coder, column, edit costs)
        column = stop
        if not is_broken { continue }
      }

      code_span(edit @narrow.value, edit @window, edit @guesser, edit coder, edit @escape, column)
    }

    coder.charge(edit costs, column)
    column += 1
  }
}

// Most of a diagram is flat, and a flat neighborhood's first candidate is its one color. So where
// a whole span's surroundings are flat, a single bit says that all its pixels have rank 0.
//
// This codes such spans from `first` on. It returns the column where they stop, and whether that's
// because a span's bit was false.
simd fn Model.code_flat_spans<N: Unsigned, C: Coder>(
  edit self,
  edit coder: C,
  first: Size,
  edit costs: [Cost],
) -> (Size, Bool) {
  require first < @is_wide.size
  claim coder.bytes_unseen() <= (old self).mark(old coder, (first, old costs))
  claim first <= result.0 <= @is_wide.size
  claim if result.1 { @is_wide.get(result.0) == false }
  claim if not @is_wide[first] and (old @window).is_flat(first) { result != (first, false) }

  flat = @window.before(first)
  edit estimate = @flat_spans[flat_class(flat)]
  for column in first..@is_wide.size {
    if @is_wide[column] or not @window.is_flat_above(column, flat) { return (column, false) }
    is_filled = estimate.code(edit coder, C.is_encoder and @window.is_filled(column, flat))
    if not is_filled { return (column, true) }
    if not C.is_encoder { @window.set_span(column, [flat; region_side]) }
    coder.charge(edit costs, column)
  }

  (@is_wide.size, false)
}

inline fn code_span<N: Unsigned, n, C: Coder>(
  edit ranker: Ranker<N, n>,
  edit window: Window<N>,
  edit guesses: Box<Guesser<N>>?,
  edit coder: C,
  edit escape: Escape<N>,
  column: Size,
) {
  claim coder.bytes_unseen()
    <= span_mark(old ranker, old coder, (old window, old guesses, old escape, column))

  size = window.span_size(column)
  window.cut(column, n, edit ranker.patch)
  is_busy = ranker.patch.is_busy(size)
  if C.is_encoder {
    return ranker.code_span(edit coder, edit escape, size, is_busy)
  }

  if is_busy {
    edit known = made(edit guesses, () => Guesser.new<N>())
    key = guesser.key_of(ranker.patch)
    is_likely = known.guess(key, n == wide_size, edit ranker.patch)
    ranker.code_span(edit coder, edit escape, size, is_likely)
    known.learn(key, ranker.patch.span())
  } else {
    ranker.code_span(edit coder, edit escape, size, false)
  }

  window.set_span(column, ranker.patch.span())
}

inline fn made<T: Owned>(edit slot: T?, make: fn() -> T) -> edit T {
  if slot is none { slot = make() }
  edit value = slot else panic("it was just made")
  value
}
