// Packs a picture into a file's bytes, and unpacks it.
import ./coding
import ./container { Contents, Problem }
import ./grid { Cursor, Grid }
import ./numbers { Unsigned }
import ./palette
import ./trials
import ./window { Window }

pub fn pack(grid: Grid) -> List<u8> {
  // The coder isn't proved, so each file is unpacked and compared before anyone can rely on it.
  claim unpacks_to(result, grid)

  body = trials.best_coding(grid).body
  file = container.write(Contents { shape: grid.shape, colors: grid.colors, body })
  if not unpacks_to(file, grid) { panic("a bug: the packed picture doesn't unpack exactly") }
  file
}

// Decodes in one pass, and hands over each row's bytes as soon as they're known.
pub fn unpack<E>(contents: Contents, on_row: fn([u8]) fails E) fails E | Problem {
  claim never panics

  match contents.colors.size {
    0..=256 => unpack_as<u8, E>(contents, on_row)
    257..=65536 => unpack_as<u16, E>(contents, on_row)
    else => unpack_as<u32, E>(contents, on_row)
  }
}

fn unpack_as<N: Unsigned, E>(contents: Contents, on_row: fn([u8]) fails E) fails E | Problem {
  Contents { shape, colors, .. } = contents
  var reader = coding.Reader.new<N>(shape.width, colors.size, contents.body), raster = List<u8>()
  for _ in 0..shape.height {
    reader.read_row()
    if reader.bytes_left() < 0 { fail Problem.bad_body }
    palette.paint(reader.row(), colors, shape.color_size(), edit raster) catch _ {
      fail Problem.bad_body
    }

    on_row(raster)
  }

  if reader.bytes_left() > 0 { fail Problem.bad_body }
}

fn unpacks_to(file: [u8], grid: Grid) -> Bool {
  Contents { shape, colors, body } = container.read(file) catch _ { return false }
  if shape != grid.shape or not grid.paints_back<u32>(colors) { return false }

  var reader = coding.Reader.new<u32>(shape.width, colors.size, body)
  var expected = Window.new<u32>(shape.width), cursor = Cursor.at<u32>(grid, 0)
  for _ in 0..shape.height {
    reader.read_row()
    expected.load_row(grid, edit cursor)
    if reader.row() != expected.row() { return false }
  }

  reader.bytes_left() == 0
}
