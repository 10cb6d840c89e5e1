// Unpacks a file's contents in one pass, and hands over each row's bytes.
import ./coding { Reader }
import ./container { Contents, Problem }
import ./numbers { Unsigned }
import ./palette

// Enough pixels that the slow and the quick parts of a picture even out.
const batch_size = 1 << 19

pub fn unpack<E>(contents: Contents, on_row: fn([u8]) fails E) fails E | Problem {
  claim never panics

  match numbers.width_for(contents.colors.size) {
    :bits8 => in_turn<u8, E>(contents, on_row)
    :bits16 => in_turn<u16, E>(contents, on_row)
    :bits32 => in_turn<u32, E>(contents, on_row)
  }
}

// Does the same, while another core decodes a batch of rows ahead. So `on_row` can't wait.
pub fn unpack_on_two_cores<E>(
  contents: Contents,
  pixels_in_batch: Size = batch_size,
  on_row: nonblocking fn([u8]) fails E,
) fails E | Problem {
  tested claim never panics

  match numbers.width_for(contents.colors.size) {
    :bits8 => side_by_side<u8, E>(contents, pixels_in_batch, on_row)
    :bits16 => side_by_side<u16, E>(contents, pixels_in_batch, on_row)
    :bits32 => side_by_side<u32, E>(contents, pixels_in_batch, on_row)
  }
}

// No file can crash or hang the decoder, on one core or two. The prover can't follow a pipeline
// that writes to a file, as main's does, so this is proved of a caller that drops the rows.
pub fn unpack_and_discard(contents: Contents, pixels_in_batch: Size) {
  claim never panics
  claim terminates

  unpack(contents, _ => {}) catch _ {}
  unpack_on_two_cores(contents, pixels_in_batch, _ => {}) catch _ {}
}

// On one core, a batch should stay in the cache.
const small_batch_size = 1 << 15

fn in_turn<N: Unsigned, E>(contents: Contents, on_row: fn([u8]) fails E) fails E | Problem {
  var reader = Reader.new<N>(contents.shape.width, contents.colors.size), batch: Batch<N> = Batch {}
  while reader.rows_read < contents.shape.height {
    decreases contents.shape.height - reader.rows_read

    batch.decode(edit reader, contents, small_batch_size)
    batch.hand_over(contents, on_row)
  }
}

fn side_by_side<N: Unsigned, E>(
  contents: Contents,
  pixels_in_batch: Size,
  on_row: nonblocking fn([u8]) fails E,
) fails E | Problem {
  var reader = Reader.new<N>(contents.shape.width, contents.colors.size)
  var batches: List<Batch<N>> = [Batch {}, Batch {}]
  _ = batches.pipeline(
    contents.shape.height.ceil_div(rows_for(pixels_in_batch, contents)),
    (_, edit batch) => {
      batch.decode(edit reader, contents, pixels_in_batch)
      true
    },
    (_, edit batch) => batch.hand_over(contents, on_row),
  )
}

fn rows_for(pixels: Size, contents: Contents) -> Size { max(pixels / contents.shape.width, 1) }

type Batch<N: Unsigned> {
  numbers: List<N> = [],
  is_damaged: Bool = false,  // Whether the body was found to be damaged just after these rows.
}

fn Batch.decode(edit self, edit reader: Reader<N>, contents: Contents, pixels: Size) {
  proved require reader.rows_read <= contents.shape.height, reader.bytes_left(contents.body) >= -1
  claim reader.rows_read <= contents.shape.height, reader.bytes_left(contents.body) >= -1
  claim reader.rows_read >= min(old reader.rows_read + 1, contents.shape.height)

  rows_left = contents.shape.height - reader.rows_read
  rows = min(rows_for(pixels, contents), rows_left)
  @numbers.clear()
  @numbers.reserve(rows * contents.shape.width)
  for _ in 0..rows {
    reader.read_row(contents.body)
    if reader.bytes_left(contents.body) < 0 { break }
    @numbers.extend(reader.row())
  }

  bytes_left = reader.bytes_left(contents.body)
  @is_damaged = bytes_left < 0 or (rows == rows_left and bytes_left > 0)
}

fn Batch.hand_over<N: Unsigned, E>(self, contents: Contents, on_row: fn([u8]) fails E)
    fails E | Problem {
  var raster = List<u8>()
  for row in @numbers.chunks(contents.shape.width) {
    size = palette.paint(row, contents.colors, contents.shape.color_size(), edit raster) catch _ {
      fail Problem.bad_body
    }

    on_row(raster[..size])
  }

  if @is_damaged { fail Problem.bad_body }
}
