// Codes a picture's palette numbers row by row, learning as it goes.
import ./arithmetic { Coder }
import ./escape { ColorCount, Escape }
import ./neighborhood { Window, narrow_size }
import ./picture { Side }
import ./ranker { Ranker }

pub type Model { window: Window, narrow: Ranker<narrow_size>, escape: Escape }

pub fn Model.new(width: Side, color_count: ColorCount) -> Model {
  Model { window: Window.new(width), narrow: Ranker.new(), escape: Escape.new(color_count) }
}

// Moves to the next row. An encoder passes the row's colors, and a decoder has none yet.
pub fn Model.start_row(edit self, colors: [u32]?) {
  @window.advance()
  if colors is some(known) { @window.set_row(known) }
}

// The current row, as far as it has been coded.
pub fn Model.row(self) -> [u32] { @window.row() }

// Codes the pixels `from..to` of the current row.
pub fn Model.code_span(edit self, edit coder: any Coder, from: Size, to: Size) {
  for x in from..to {
    color = @narrow.code(edit coder, edit @escape, @window.narrow(x), @window.at(x, 0))
    @window.set(x, color)
  }
}
