// Runs the model over a whole picture, in either direction.
import ./arithmetic { Cost, Decoder, Encoder }
import ./grid { Cursor, Grid }
import ./model { Model }
import ./numbers { Unsigned }
import ./palette { ColorCount }
import ./picture { Side }
import ./regions { region_side }

// A picture's coded pixels, and for each region its neighborhood and what its pixels cost.
pub data Coding { is_wide: List<Bool>, costs: List<Cost>, body: List<u8> }
  where costs.size == is_wide.size

// Encodes the grid, with the wide neighborhood in the regions that `is_wide` marks.
pub fn encode(grid: Grid, is_wide: [Bool]) -> Coding {
  require is_wide.size == regions.count_in(grid)
  claim result.is_wide == is_wide

  match grid.colors.size {
    0..=256 => encode_as<u8>(grid, is_wide)
    257..=65536 => encode_as<u16>(grid, is_wide)
    else => encode_as<u32>(grid, is_wide)
  }
}

fn encode_as<N: Unsigned>(grid: Grid, is_wide: [Bool]) -> Coding {
  claim result.is_wide == is_wide

  columns = regions.count_along(grid.shape.width)
  var model = Model.new<N>(grid.shape.width, grid.colors.size), encoder = Encoder.new()
  var costs = List.filled(is_wide.size, i32(0)), cursor = Cursor.at<N>(grid, 0)
  for y in 0..grid.shape.height {
    first_region = y / region_side * columns
    if y % region_side == 0 {
      model.code_regions(edit encoder, is_wide[first_region..first_region + columns])
      encoder.write_off()
    }

    model.load_row(grid, edit cursor)
    model.code_row(edit encoder, edit costs[first_region..first_region + columns])
  }

  Coding { is_wide: copy is_wide, costs, body: encoder.finish() }
}

type RowInRegion = Int where 0 <= it < region_side

// Decodes a body one row at a time.
pub type Reader<N: Unsigned> { model: Model<N>, decoder: Decoder, row_in_region: RowInRegion }

pub fn Reader.new<N: Unsigned>(width: Side, color_count: ColorCount, body: [u8]) -> Reader<N> {
  Reader { model: Model.new(width, color_count), decoder: Decoder.new(body), row_in_region: 0 }
}

pub fn Reader.read_row(edit self) {
  if @row_in_region == 0 { @model.code_regions(edit @decoder, none) }
  @model.start_row()
  var no_costs = List<Cost>()
  @model.code_row(edit @decoder, edit no_costs)
  @row_in_region = (@row_in_region + 1) % region_side
}

// The palette numbers of the row that was just read.
pub fn Reader.row(self) -> [N] { @model.row() }

// This is 0 after a sound body's last row, and negative once a body has run out.
pub fn Reader.bytes_left(self) -> Int { @decoder.bytes_left() }
