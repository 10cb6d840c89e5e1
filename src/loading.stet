// Reads a picture a piece at a time, so that its raw pixels are never all in memory.
import cores
import io
import system
import ./gatherer { Gatherer }
import ./grid { Grid, GridBuilder, are_pieces_of, piece_count, piece_of }
import ./netpbm { Problem }
import ./picture { Shape }
import ./piece { Piece, piece_size }
import ./png/chunks { signature }
import ./png/problem as png_problem
import ./png/reader as png

// A smaller file isn't worth starting the other cores for.
const large_file_size = 1 << 20

// Room for any real picture's comments. Without a limit, a bad header could draw in all the input.
const max_header_size = 1 << 24

// Whether the file ends with the grid's pixels, exactly.
pub spec fn ends_with_pixels(file: [u8], grid: Grid) -> Bool {
  start = file.size - grid.shape.raster_size()
  start >= 0 and grid.shows(file[start..])
}

// Only a PNG has an outline.
pub data Picture { grid: Grid, outline_bytes: List<u8>? = none }

// Reads standard input if there's no path. With `strip`, a PNG's outline leaves out its extras.
pub fn load(path: Path?, large_size: Size = large_file_size, strip: Bool = false) -> Picture {
  // Unless it's a PNG, each pixel's palette number stands for exactly its color in the input, if
  // that isn't changed while it's being read.
  claim never uses files except [files.read]
  claim every contents: List<u8> {
    every io.reader_or_stdin(_) returned input {
      if succeeds and io.holds(input.name, contents) and not contents.starts_with(signature) {
        ends_with_pixels(contents, result.grid) and result.outline_bytes is none
      }
    }
  }

  var reader = io.reader_or_stdin(path)
  _ = reader.fill(signature.size)
  if reader.buffered().starts_with(signature) { return load_png(edit reader, strip) }

  // A pipe has no size, and a name such as /dev/fd/3 may only be readable in order.
  if path is some(name) and reader.size() is some(size) and size >= large_size {
    file = io.open(name) catch _ { return Picture { grid: load_in_order(edit reader) } }
    if file.size() == size and reader.position() == 0 {
      return Picture { grid: load_on_all_cores(file, size) }
    }
  }

  Picture { grid: load_in_order(edit reader) }
}

fn load_png(edit reader: io.Reader, strip: Bool) -> Picture {
  _ = reader.fill(png.start_size)
  var decoder = png.Reader.new(reader.buffered())
  var gatherer = Gatherer.new(decoder.shape())
  reader.skip(png.start_size)
  while not decoder.has_ended() {
    invariant awaits_rest(gatherer, decoder), not decoder.has_ended() or decoder.pixels_left() == 0

    _ = reader.fill(png.step_size)
    reader.skip(decoder.step(reader.buffered()))
    while decoder.advance() {
      invariant awaits_rest(gatherer, decoder)

      gatherer.add(decoder.span())
    }
  }

  if reader.fill(1) > 0 { fail png_problem.Problem.trailing_bytes }
  grid = gatherer.finish()
  Picture { outline_bytes: decoder.finish(grid.colors, strip), grid }
}

// Whether the gatherer lacks just the pixels that the decoder has yet to give.
spec fn awaits_rest(gatherer: Gatherer, decoder: png.Reader) -> Bool {
  shape = decoder.shape()
  gatherer.shape == shape
    and gatherer.raster.size + decoder.pixels_left() * shape.color_size() == shape.raster_size()
}

fn load_in_order(edit reader: io.Reader) -> Grid {
  proved require reader.end == system.no_limit
  claim every contents: List<u8> {
    if succeeds and io.holds(old reader.name, contents) { ends_with_pixels(contents, result) }
  }

  shape = read_header(edit reader)
  spec raster_start = reader.position()
  var builder = GridBuilder.new()
  for number in 0..piece_count(shape) {
    invariant reader.name == old reader.name and reader.end == system.no_limit
    invariant builder.pieces.size == number
    invariant every contents: List<u8> {
      if io.holds(reader.name, contents) { reader.position() <= contents.size }
    }

    invariant reader.position()
      == raster_start + min(number * piece_size * shape.color_size(), shape.raster_size())
    invariant every contents: List<u8> {
      if io.holds(reader.name, contents) and contents.size == raster_start + shape.raster_size() {
        are_pieces_of(builder.pieces, contents[raster_start..], shape.color_size())
      }
    }

    (_, size) = piece_bounds(shape, number)
    if reader.fill(size) < size { fail Problem.missing_pixels }
    prove every contents: List<u8> {
      if io.holds(reader.name, contents) and contents.size == raster_start + shape.raster_size() {
        reader.buffered()[..size] == piece_of(contents[raster_start..], number, shape.color_size())
      }
    }

    builder.add(Piece.of(reader.buffered()[..size], shape.color_size()))
    reader.skip(size)
  }

  prove reader.position() == raster_start + shape.raster_size()
  if reader.fill(1) > 0 { fail Problem.trailing_bytes }
  builder.finish(shape)
}

fn load_on_all_cores(file: io.File, file_size: Size) -> Grid {
  claim every contents: List<u8> {
    if succeeds and io.holds(file.name, contents) and contents.size == file_size {
      ends_with_pixels(contents, result)
    }
  }

  var reader = file.reader()
  shape = read_header(edit reader)
  raster_start = reader.position()
  netpbm.check_raster_size(shape, file_size - raster_start)

  read_pieces(file, raster_start, shape).finish(shape)
}

fn read_pieces(file: io.File, raster_start: Size, shape: Shape) -> GridBuilder {
  claim every contents: List<u8> {
    if succeeds
        and io.holds(file.name, contents)
        and contents.size == raster_start + shape.raster_size() {
      are_pieces_of(result.pieces, contents[raster_start..], shape.color_size())
    }
  }

  cores.fold(
    List.filled_by(piece_count(shape), number => number),
    :in_order,
    GridBuilder.new(),
    number => read_piece(file, raster_start, shape, number),
    (edit builder, take next) => builder.add(next),
  )
}

fn read_piece(file: io.File, raster_start: Size, shape: Shape, number: Size) -> Piece {
  claim every contents: List<u8> {
    if succeeds
        and io.holds(file.name, contents)
        and contents.size == raster_start + shape.raster_size() {
      result.shows(
        piece_of(contents[raster_start..], number, shape.color_size()),
        shape.color_size(),
      )
    }
  }

  // As with a Reader, a file that has shrunk since it was opened is busy.
  (start, size) = piece_bounds(shape, number)
  raster = file.read_exact(raster_start + start, size) else fail file.error(:busy)
  Piece.of(raster, shape.color_size())
}

// Where a piece starts in the raster, and how many bytes it has.
fn piece_bounds(shape: Shape, number: Size) -> (Size, Size) {
  claim every raster: List<u8> {
    if raster.size == shape.raster_size() {
      piece_of(raster, number, shape.color_size()) == raster[result.0..result.0 + result.1]
    }
  }

  full_size = piece_size * shape.color_size()
  (number * full_size, min(full_size, shape.raster_size() - number * full_size))
}

// Comments can make a header long, so a bad one may only need more of the input.
fn read_header(edit reader: io.Reader) -> Shape {
  var wanted = 256
  loop {
    may_go_on = reader.fill(wanted) >= wanted and wanted < max_header_size
    (shape, size) = netpbm.parse_header(reader.buffered().first_items(wanted)) catch problem {
      if problem is not :bad_header or not may_go_on { fail problem }
      wanted = min(2 * wanted, max_header_size)
      continue
    }

    reader.skip(size)
    return shape
  }
}
