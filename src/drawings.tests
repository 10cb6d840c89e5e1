// Pictures for the tests of several modules.
import ./palette { Grid }
import ./picture { Picture, Shape, Side }

pub fn gray(width: Side, height: Side) -> Shape {
  Shape { form: :pgm, width, height, max_sample: 255 }
}

pub fn raster_of(width: Side, height: Side, shade: fn(Int, Int) -> Int) -> List<u8> {
  List.filled_by(width * height, i => u8(shade(i % width, i / width)))
}

pub fn drawn(width: Side, height: Side, shade: fn(Int, Int) -> Int) -> Grid {
  raster = raster_of(width, height, shade)
  palette.grid_of(Picture { shape: gray(width, height), raster })
}

const bayer = [0, 8, 2, 10, 12, 4, 14, 6, 3, 11, 1, 9, 15, 7, 13, 5]

// The shade of a pixel in an ordered dither, for a level that's in 16ths of a shade.
pub fn dithered(x: Int, y: Int, level: Int) -> Int { (level + bayer[4 * (y % 4) + x % 4]) / 16 }
