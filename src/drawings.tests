// Pictures for the tests of several modules.
import ./cursor { Cursor }
import ./grid { Grid, GridBuilder }
import ./picture { Shape, Side }
import ./piece { Piece, block_size, piece_size }

pub fn grid_of(shape: Shape, raster: [u8]) -> Grid {
  var builder = GridBuilder.new()
  for bytes in raster.chunks(piece_size * shape.color_size()) {
    builder.add(Piece.of(bytes, shape.color_size()))
  }

  builder.finish(shape)
}

// All of a grid's palette numbers, row by row.
pub fn numbers_of(grid: Grid) -> List<u32> {
  count = grid.shape.pixel_count()
  var numbers = List.filled(count + block_size, u32(0)), cursor = Cursor.at<u32>(grid, 0)
  cursor.read(grid, count, edit numbers)
  numbers.truncate(count)
  numbers
}

pub fn gray(width: Side, height: Side) -> Shape {
  Shape { form: :pgm, width, height, max_sample: 255 }
}

pub fn raster_of(width: Side, height: Side, shade: fn(Int, Int) -> Int) -> List<u8> {
  List.filled_by(width * height, i => u8(shade(i % width, i / width)))
}

pub fn drawn(width: Side, height: Side, shade: fn(Int, Int) -> Int) -> Grid {
  grid_of(gray(width, height), raster_of(width, height, shade))
}

const bayer = [0, 8, 2, 10, 12, 4, 14, 6, 3, 11, 1, 9, 15, 7, 13, 5]

// The shade of a pixel in an ordered dither, for a level that's in 16ths of a shade.
pub fn dithered(x: Int, y: Int, level: Int) -> Int { (level + bayer[4 * (y % 4) + x % 4]) / 16 }
