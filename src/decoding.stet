// Says what a packed file decodes to, a row at a time from its whole body. The proofreader and the
// unpacker are both proved against this, which is what ties `pack`'s check to `unpack`.
part proofs/decoding

import ./coding { Reader }
import ./container { Contents }
import ./grid { Grid }
import ./numbers { Unsigned }
import ./palette { Color, ColorCount, has_pixel, is_painting }
import ./picture { ColorSize, Side }

// A reader that has read this many rows. It's none if that would panic or never end, which
// `unpack_and_discard` rules out for the rows that `unpack` reads.
pub spec fn reader_after<N: Unsigned>(
  width: Side,
  color_count: ColorCount,
  body: [u8],
  rows: Int,
) -> Reader<N>? {
  if rows <= 0 { return new_reader<N>(width, color_count) }
  (try reader_after<N>(width, color_count, body, rows - 1)).after_row(body)
}

fn new_reader<N: Unsigned>(width: Side, color_count: ColorCount) -> Reader<N>? {
  Reader.new<N>(width, color_count)
}

// Whether the file has the grid's shape and palette, and a body that decodes to its numbers.
pub spec fn is_packing_of(contents: Contents, grid: Grid) -> Bool {
  match numbers.width_for(contents.colors.size) {
    :bits8 => decodes_to<u8>(contents, grid)
    :bits16 => decodes_to<u16>(contents, grid)
    :bits32 => decodes_to<u32>(contents, grid)
  }
}

pub spec fn decodes_to<N: Unsigned>(contents: Contents, grid: Grid) -> Bool {
  Contents { shape, colors, body, outline_bytes: _ } = contents
  last = reader_after<N>(shape.width, colors.size, body, shape.height)
  shape == grid.shape
    and colors == grid.colors
    and (every y in 0..shape.height { has_row<N>(body, grid, y) })
    and (last is none or last?.bytes_left(body) == 0)
}

// Whether one of the body's rows has the grid's numbers, and the body hasn't run out by its end.
pub spec fn has_row<N: Unsigned>(body: [u8], grid: Grid, y: Int) -> Bool {
  reader = reader_after<N>(grid.shape.width, grid.colors.size, body, y + 1) else return true
  reader.bytes_left(body) >= 0
    and reader.row().size == grid.shape.width
    and grid.has_numbers(y * grid.shape.width, reader.row())
}

// Whether these bytes are the pixels of one of the file's rows.
pub spec fn is_row<N: Unsigned>(contents: Contents, y: Int, bytes: [u8]) -> Bool {
  opaque

  Contents { shape, colors, body, outline_bytes: _ } = contents
  reader = reader_after<N>(shape.width, colors.size, body, y + 1) else return false
  bytes.size == shape.width * shape.color_size()
    and is_painting(bytes, reader.row(), colors, shape.color_size())
}

// Whether the file has none of the faults that `unpack` refuses.
pub spec fn is_sound<N: Unsigned>(contents: Contents) -> Bool {
  every y in 0..contents.shape.height { has_sound_row<N>(contents, y) }
}

pub spec fn has_sound_row<N: Unsigned>(contents: Contents, y: Int) -> Bool {
  Contents { shape, colors, body, outline_bytes: _ } = contents
  reader = reader_after<N>(shape.width, colors.size, body, y + 1) else return true
  reader.bytes_left(body) >= 0
    and (y + 1 < shape.height or reader.bytes_left(body) == 0)
    and every number in reader.row() { number.widened() < colors.size }
}

// These two choose the width of a number as `pack` and `unpack` do.
pub spec fn is_row_of_file(contents: Contents, y: Int, bytes: [u8]) -> Bool {
  match numbers.width_for(contents.colors.size) {
    :bits8 => is_row<u8>(contents, y, bytes)
    :bits16 => is_row<u16>(contents, y, bytes)
    :bits32 => is_row<u32>(contents, y, bytes)
  }
}

pub spec fn is_sound_file(contents: Contents) -> Bool {
  match numbers.width_for(contents.colors.size) {
    :bits8 => is_sound<u8>(contents)
    :bits16 => is_sound<u16>(contents)
    :bits32 => is_sound<u32>(contents)
  }
}

// Every pixel comes back exactly. Given what `load` and `pack` claim, `unpack` accepts the file,
// and each row that it hands over has the very bytes of the raster's.
pub proof fn every_pixel_comes_back(
  raster: [u8],
  grid: Grid,
  contents: Contents,
  y: Size,
  bytes: [u8],
) {
  row_size = grid.shape.width * grid.shape.color_size()

  require grid.shows(raster), is_packing_of(contents, grid), y < grid.shape.height

  claim is_sound_file(contents)
  claim if is_row_of_file(contents, y, bytes) {
    bytes.size == row_size and appears_at(raster, bytes, y * row_size)
  }

  width = numbers.width_for(contents.colors.size)
  if width is :bits8 { comes_back<u8>(raster, grid, contents, y, bytes) }
  if width is :bits16 { comes_back<u16>(raster, grid, contents, y, bytes) }
  if width is :bits32 { comes_back<u32>(raster, grid, contents, y, bytes) }
}
