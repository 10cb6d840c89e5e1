// Codes a picture's palette numbers row by row, learning as it goes.
import ./arithmetic { Coder }
import ./escape { Escape }
import ./estimate { Estimate }
import ./neighborhood { Window, narrow_size, wide_size }
import ./numbers { Unsigned }
import ./palette { ColorCount }
import ./picture { Side }
import ./ranker { Ranker }
import ./regions { region_side }

// Each of the first colors has its own estimates of whether a flat area goes on. The rest share.
const flat_classes = 256

pub type Model<N: Unsigned> {
  window: Window<N>,
  // Which of the regions that the current row crosses use the wide neighborhood.
  pub readonly is_wide: List<Bool>,
  wide_flags: [Estimate; 4],
  flat_spans: [Estimate; flat_classes],
  flat_pixels: [Estimate; flat_classes],
  narrow: Ranker<N, narrow_size>,
  wide: Ranker<N, wide_size>,
  escape: Escape,
} where is_wide.size == regions.count_along(window.width)

pub fn Model.new<N: Unsigned>(width: Side, color_count: ColorCount) -> Model<N> {
  Model {
    window: Window.new(width),
    is_wide: List.filled(regions.count_along(width), false),
    wide_flags: [Estimate.new(); 4],
    flat_spans: [Estimate.new(); flat_classes],
    flat_pixels: [Estimate.new(); flat_classes],
    narrow: Ranker.new(),
    wide: Ranker.new(),
    escape: Escape.new(color_count),
  }
}

// Codes which regions are wide, before the first row that crosses them. A decoder passes none.
pub fn Model.code_regions(edit self, edit coder: any Coder, is_wide: [Bool]?) {
  var left = false
  for column, edit flag in @is_wide {
    // Until it's overwritten, the flag is that of the region above.
    context = 2 * Int(left) + Int(flag)
    flag = @wide_flags[context].code(edit coder, is_wide is some(known) and known[column])
    left = flag
  }
}

// Moves to the next row. An encoder passes the row's colors, and a decoder has none yet.
pub fn Model.start_row(edit self, colors: [N]?) {
  @window.advance()
  if colors is some(known) { @window.set_row(known) }
}

// The current row, as far as it has been coded.
pub fn Model.row(self) -> [N] { @window.row() }

// Codes the part of the current row that's in this column of regions.
pub inline fn Model.code_span(edit self, edit coder: any Coder, column: Size) {
  from = column * region_side
  to = min(from + region_side, @window.width)
  if @is_wide[column] {
    @code_wide(edit coder, from, to)
  } else if not @code_flat_span(edit coder, from, to) {
    @code_narrow(edit coder, from, to)
  }
}

simd fn Model.code_wide(edit self, edit coder: any Coder, from: Size, to: Size) {
  for x in from..to {
    @window.set(x, @wide.code(edit coder, edit @escape, @window.wide(x), none, @window.at(x, 0)))
  }
}

// Most of a diagram is flat, and a flat neighborhood's first candidate is its one color. So where
// a whole span's surroundings are flat, a single bit says that all its pixels have rank 0.
// Returns whether that bit settled the span.
inline fn Model.code_flat_span(edit self, edit coder: any Coder, from: Size, to: Size) -> Bool {
  if not @window.is_flat(from, to) { return false }
  flat = @window.at(from - 1, 0)
  is_filled = @flat_spans[flat_class(flat)].code(edit coder, @window.is_filled(from, to, flat))
  if is_filled { @window.fill(from, to, flat) }
  is_filled
}

simd fn Model.code_narrow(edit self, edit coder: any Coder, from: Size, to: Size) {
  for x in from..to {
    color = @window.at(x, 0)
    var ruled_out: N? = none
    if @window.is_flat(x, x + 1) {
      flat = @window.at(x - 1, 0)
      if @flat_pixels[flat_class(flat)].code(edit coder, color == flat) {
        @window.set(x, flat)
        continue
      }

      ruled_out = flat
    }

    @window.set(x, @narrow.code(edit coder, edit @escape, @window.narrow(x), ruled_out, color))
  }
}

inline fn flat_class(color: any Unsigned) -> Size { min(Int(color.widened()), flat_classes - 1) }
