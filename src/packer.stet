// Packs a picture into a file's bytes, and unpacks it.
import ./arithmetic { Decoder, Encoder }
import ./container { Contents, Problem }
import ./model { Model }
import ./palette { Grid }
import ./picture { Picture }

pub fn pack(picture: Picture) -> List<u8> {
  // The coder isn't proved, so each file is unpacked and compared before anyone can rely on it.
  claim unpacks_to(result, picture)

  grid = palette.grid_of(picture)
  body = encode(grid)
  file = container.write(Contents { shape: picture.shape, colors: grid.colors, body })
  if not unpacks_to(file, picture) { panic("a bug: the packed picture doesn't unpack exactly") }
  file
}

fn encode(grid: Grid) -> List<u8> {
  var model = Model.new(grid.width, grid.colors.size), encoder = Encoder.new()
  for y in 0..grid.height {
    model.start_row(grid.row(y))
    model.code_row(edit encoder)
  }

  encoder.finish()
}

// Decodes in one pass, and hands over each row's bytes as soon as they're known.
pub fn unpack<E>(contents: Contents, on_row: fn([u8]) fails E) fails E | Problem {
  shape = contents.shape
  var model = Model.new(shape.width, contents.colors.size), decoder = Decoder.new(contents.body)
  var raster = List<u8>()
  for _ in 0..shape.height {
    model.start_row(none)
    model.code_row(edit decoder)
    if decoder.bytes_left() < 0 { fail Problem.bad_body }
    palette.paint(model.row(), contents.colors, shape.color_size(), edit raster) catch _ {
      fail Problem.bad_body
    }

    on_row(raster)
  }

  if decoder.bytes_left() > 0 { fail Problem.bad_body }
}

data Mismatch {}

fn unpacks_to(file: [u8], picture: Picture) -> Bool {
  contents = container.read(file) catch _ { return false }
  var rest = picture.raster
  unpack(contents, row => { rest = rest.strip_prefix(row) else fail Mismatch {} }) catch _ {
    return false
  }

  contents.shape == picture.shape and rest.is_empty()
}
