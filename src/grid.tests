import random
import ./drawings { gray, grid_of, numbers_of }
import ./picture { Form, MaxSample }

// The plain way to number a picture: one pixel at a time, with one Map.
fn expect_plain_numbering(shape: Shape, raster: [u8]) -> Grid {
  var known = Map<List<u8>, u32>()
  numbers =
    raster.chunks(shape.color_size()).map(pixel => known.get_or_insert(pixel, u32(known.size)))
  grid = grid_of(shape, raster)
  expect numbers_of(grid) == numbers
  expect grid.colors == known.keys().map(pixel => pixel.load_le64_padded())
  expect grid.paints_back<u32>(grid.colors)
  grid
}

test "colors are numbered as they first appear, and hidden colors stay apart" {
  shape = Shape { form: :gray_alpha, width: 2, height: 2, max_sample: 255 }
  grid = grid_of(shape, [9, 0, 7, 0, 9, 0, 9, 255])
  expect grid.colors == [9, 7, 0xff09]
  expect numbers_of(grid) == [0, 1, 0, 2]
}

type Width = Int where 1 <= it <= 150

test "painting a grid gives back the raster" (
  form: Form,
  max_sample: MaxSample,
  width: Width,
  bytes: [u8; 24],
  stray: u16,
) {
  // The blocks repeat, except for one byte.
  shape = Shape { form, width, height: 2, max_sample }
  var raster = List.filled_by(shape.raster_size(), i => bytes[i % 24])
  raster[Int(stray) % raster.size] ^= 1
  grid = expect_plain_numbering(shape, raster)

  var painted = List.filled(each(0, 100), u8(1))
  size = palette.paint(numbers_of(grid), grid.colors, shape.color_size(), edit painted)
  expect painted[..size] == raster
}

test "pieces with long runs, many colors and their own orders share one palette" {
  set_time_limit(120s)
  var rng = random.new(1)
  shape = Shape { form: :pgm, width: piece_size + 1001, height: 1, max_sample: 65535 }
  raster =
    List.filled_by(shape.raster_size(), i => u8(if i % 8192 < 1500 { rng.below(40) } else { 7 }))
  _ = expect_plain_numbering(shape, raster)
}

test "painting back notices a wrong color" {
  expect not grid_of(gray(2, 1), [5, 6]).paints_back<u8>([5, 7])
}
