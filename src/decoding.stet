// Says what a packed file decodes to, a row at a time from its whole body. The proofreader and the
// unpacker are both proved against this, which is what ties `pack`'s check to `unpack`.
import ./coding { Reader }
import ./container { Contents }
import ./grid { Grid }
import ./numbers { Unsigned }
import ./palette { ColorCount }
import ./picture { Side }

// A reader that has read this many rows. It's none if that would panic or never end, which
// `unpack_and_discard` rules out for the rows that `unpack` reads.
pub spec fn reader_after<N: Unsigned>(
  width: Side,
  color_count: ColorCount,
  body: [u8],
  rows: Int,
) -> Reader<N>? {
  if rows <= 0 { return new_reader<N>(width, color_count) }
  (try reader_after<N>(width, color_count, body, rows - 1)).after_row(body)
}

fn new_reader<N: Unsigned>(width: Side, color_count: ColorCount) -> Reader<N>? {
  Reader.new<N>(width, color_count)
}

// Whether the file has the grid's shape and palette, and a body that decodes to its numbers.
pub spec fn is_packing_of(contents: Contents, grid: Grid) -> Bool {
  match numbers.width_for(contents.colors.size) {
    :bits8 => decodes_to<u8>(contents, grid)
    :bits16 => decodes_to<u16>(contents, grid)
    :bits32 => decodes_to<u32>(contents, grid)
  }
}

pub spec fn decodes_to<N: Unsigned>(contents: Contents, grid: Grid) -> Bool {
  Contents { shape, colors, body } = contents
  last = reader_after<N>(shape.width, colors.size, body, shape.height)
  shape == grid.shape
    and colors == grid.colors
    and (every y in 0..shape.height { has_row<N>(body, grid, y) })
    and (last is none or last?.bytes_left(body) == 0)
}

// Whether one of the body's rows has the grid's numbers, and the body hasn't run out by its end.
pub spec fn has_row<N: Unsigned>(body: [u8], grid: Grid, y: Int) -> Bool {
  reader = reader_after<N>(grid.shape.width, grid.colors.size, body, y + 1) else return true
  reader.bytes_left(body) >= 0
    and reader.row().size == grid.shape.width
    and grid.has_numbers(y * grid.shape.width, reader.row())
}
