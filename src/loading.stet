// Reads a picture a piece at a time, so that its raw pixels are never all in memory.
import cores
import io
import ./grid { Grid, GridBuilder, piece_count }
import ./netpbm { Problem }
import ./picture { Shape }
import ./piece { Piece, piece_size }

// A smaller file isn't worth starting the other cores for.
const large_file_size = 1 << 20

// Reads standard input if there's no path.
pub fn load(path: Path?, large_size: Size = large_file_size) -> Grid {
  var reader = io.reader_or_stdin(path)

  // A pipe has no size, and a name such as /dev/fd/3 may only be readable in order.
  if path is some(name) and reader.size() is some(size) and size >= large_size {
    file = io.open(name) catch _ { return load_in_order(edit reader) }
    if file.size() == size and reader.position() == 0 { return load_on_all_cores(file, size) }
  }

  load_in_order(edit reader)
}

fn load_in_order(edit reader: io.Reader) -> Grid {
  shape = read_header(edit reader)
  var builder = GridBuilder.new()
  for number in 0..piece_count(shape) {
    (_, size) = piece_bounds(shape, number)
    if reader.fill(size) < size { fail Problem.missing_pixels }
    builder.add(Piece.of(reader.buffered()[..size], shape.color_size()))
    reader.skip(size)
  }

  if reader.fill(1) > 0 { fail Problem.trailing_bytes }
  builder.finish(shape)
}

fn load_on_all_cores(file: io.File, file_size: Size) -> Grid {
  var reader = file.reader()
  shape = read_header(edit reader)
  raster_start = reader.position()
  netpbm.check_raster_size(shape, file_size - raster_start)

  cores
    .fold(
      List.filled_by(piece_count(shape), number => piece_bounds(shape, number)),
      :in_order,
      GridBuilder.new(),
      ((start, size)) => {
        // As with a Reader, a file that has shrunk since it was opened is busy.
        raster = file.read_exact(raster_start + start, size) else fail file.error(:busy)
        Piece.of(raster, shape.color_size())
      },
      (edit builder, take next) => builder.add(next),
    )
    .finish(shape)
}

// Where a piece starts in the raster, and how many bytes it has.
fn piece_bounds(shape: Shape, number: Size) -> (Size, Size) {
  full_size = piece_size * shape.color_size()
  (number * full_size, min(full_size, shape.raster_size() - number * full_size))
}

// Comments can make a header any length, so a bad one may only need more of the input.
fn read_header(edit reader: io.Reader) -> Shape {
  var wanted = 256
  loop {
    has_more = reader.fill(wanted) >= wanted
    (shape, size) = netpbm.parse_header(reader.buffered()) catch problem {
      if problem is not :bad_header or not has_more { fail problem }
      wanted = 2 * reader.buffered().size
      continue
    }

    reader.skip(size)
    return shape
  }
}
