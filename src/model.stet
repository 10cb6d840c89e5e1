// Codes a picture's palette numbers row by row, learning as it goes.
import ./arithmetic { Coder }
import ./escape { ColorCount, Escape }
import ./estimate { Estimate }
import ./neighborhood { Window, narrow_size }
import ./picture { Side }
import ./ranker { Ranker }

// Each of the first colors has its own estimates of whether a flat area goes on. The rest share.
const flat_classes = 256

pub type Model {
  window: Window,
  flat_spans: [Estimate; flat_classes],
  flat_pixels: [Estimate; flat_classes],
  narrow: Ranker<narrow_size>,
  escape: Escape,
}

pub fn Model.new(width: Side, color_count: ColorCount) -> Model {
  Model {
    window: Window.new(width),
    flat_spans: [Estimate.new(); flat_classes],
    flat_pixels: [Estimate.new(); flat_classes],
    narrow: Ranker.new(),
    escape: Escape.new(color_count),
  }
}

// Moves to the next row. An encoder passes the row's colors, and a decoder has none yet.
pub fn Model.start_row(edit self, colors: [u32]?) {
  @window.advance()
  if colors is some(known) { @window.set_row(known) }
}

// The current row, as far as it has been coded.
pub fn Model.row(self) -> [u32] { @window.row() }

pub const span_size = 16

pub fn Model.code_row(edit self, edit coder: any Coder) {
  width = @window.width
  for from in 0..width by span_size { @code_span(edit coder, from, min(from + span_size, width)) }
}

// Most of a diagram is flat, and a flat neighborhood's first candidate is its one color. So where
// a whole span's surroundings are flat, a single bit says that all its pixels have rank 0.
inline fn Model.code_span(edit self, edit coder: any Coder, from: Size, to: Size) {
  if @window.is_flat(from, to) {
    flat = @window.at(from - 1, 0)
    if @flat_spans[flat_class(flat)].code(edit coder, @window.is_filled(from, to, flat)) {
      @window.fill(from, to, flat)
      return
    }
  }

  @code_narrow(edit coder, from, to)
}

fn Model.code_narrow(edit self, edit coder: any Coder, from: Size, to: Size) {
  for x in from..to {
    color = @window.at(x, 0)
    var ruled_out: u32? = none
    if @window.is_flat(x, x + 1) {
      flat = @window.at(x - 1, 0)
      if @flat_pixels[flat_class(flat)].code(edit coder, color == flat) {
        @window.set(x, flat)
        continue
      }

      ruled_out = flat
    }

    @window.set(x, @narrow.code(edit coder, edit @escape, @window.narrow(x), ruled_out, color))
  }
}

inline fn flat_class(color: u32) -> Size { min(Int(color), flat_classes - 1) }
