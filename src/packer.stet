// Packs a picture into a file's bytes, and unpacks it.
import ./coding { Reader }
import ./container { Contents, Problem }
import ./grid { Grid }
import ./numbers { Unsigned }
import ./palette
import ./proofreader { Proofreader }
import ./workshop

// Enough work that handing it to a core costs next to nothing.
const step_size = 1 << 16

// The size of a step only affects the speed.
pub fn pack(grid: Grid, pixels_in_step: Size = step_size) -> List<u8> {
  match numbers.width_for(grid.colors.size) {
    :bits8 => pack_as<u8>(grid, pixels_in_step)
    :bits16 => pack_as<u16>(grid, pixels_in_step)
    :bits32 => pack_as<u32>(grid, pixels_in_step)
  }
}

fn pack_as<N: Unsigned>(grid: Grid, pixels_in_step: Size) -> List<u8> {
  // The coder isn't proved, so each file is unpacked and compared before anyone can rely on it.
  claim Proofreader.approves(file: result) returned true

  var (body, reader) = workshop.encode<N>(grid, pixels_in_step)
  file = container.write(Contents { shape: grid.shape, colors: grid.colors, body })
  if not reader.approves(file, grid) { panic("a bug: the packed picture doesn't unpack exactly") }
  file
}

// Decodes in one pass, and hands over each row's bytes as soon as they're known.
pub fn unpack<E>(contents: Contents, on_row: fn([u8]) fails E) fails E | Problem {
  claim never panics

  match numbers.width_for(contents.colors.size) {
    :bits8 => unpack_as<u8, E>(contents, on_row)
    :bits16 => unpack_as<u16, E>(contents, on_row)
    :bits32 => unpack_as<u32, E>(contents, on_row)
  }
}

fn unpack_as<N: Unsigned, E>(contents: Contents, on_row: fn([u8]) fails E) fails E | Problem {
  Contents { shape, colors, body } = contents
  var reader = Reader.new<N>(shape.width, colors.size), raster = List<u8>()
  var bytes_left = 0
  for _ in 0..shape.height {
    bytes_left = reader.read(
      body,
      1,
      row => palette.paint(row, colors, shape.color_size(), edit raster),
    ) catch _ {
      fail Problem.bad_body
    }

    on_row(raster)
  }

  if bytes_left > 0 { fail Problem.bad_body }
}
