// Unpacks a file's contents in one pass, and hands over each row's bytes.
import parallel
import ./coding { Reader }
import ./container { Contents, Problem }
import ./decoding { is_row, is_row_of_file, is_sound, is_sound_file, reader_after }
import ./numbers { Unsigned }
import ./palette

// Enough pixels that the slow and the quick parts of a picture even out.
const batch_size = 1 << 19

pub fn unpack<E>(contents: Contents, on_row: fn([u8]) fails E) fails E | Problem {
  claim never panics

  // It hands over the file's rows, each once and in order, and only refuses a file that's damaged.
  claim before give_row(y, bytes) {
    y == give_row.calls.size and is_row_of_file(contents, y, bytes)
  }

  claim if succeeds { give_row.calls.size == contents.shape.height }
  claim if is_sound_file(contents) { never fails Problem }

  match numbers.width_for(contents.colors.size) {
    :bits8 => in_turn<u8, E>(contents, on_row)
    :bits16 => in_turn<u16, E>(contents, on_row)
    :bits32 => in_turn<u32, E>(contents, on_row)
  }
}

// Does the same, while another core decodes a batch of rows ahead. So `on_row` can't wait.
pub fn unpack_on_two_cores<E>(
  contents: Contents,
  pixels_in_batch: Size = batch_size,
  on_row: nonblocking fn([u8]) fails E,
) fails E | Problem {
  tested claim never panics  // `unpack_and_discard` proves this of all but `on_row`.
  claim if is_sound_file(contents) { never fails Problem }

  match numbers.width_for(contents.colors.size) {
    :bits8 => side_by_side<u8, E>(contents, pixels_in_batch, on_row)
    :bits16 => side_by_side<u16, E>(contents, pixels_in_batch, on_row)
    :bits32 => side_by_side<u32, E>(contents, pixels_in_batch, on_row)
  }
}

// No file can crash or hang the decoder, on one core or two. The prover can't follow main's writes
// to a file while another core decodes, so this is proved of a caller that drops the rows.
pub fn unpack_and_discard(contents: Contents, pixels_in_batch: Size) {
  claim never panics
  claim terminates

  unpack(contents, _ => {}) catch _ {}
  unpack_on_two_cores(contents, pixels_in_batch, _ => {}) catch _ {}
}

// On one core, a batch should stay in the cache.
const small_batch_size = 1 << 15

fn in_turn<N: Unsigned, E>(contents: Contents, on_row: fn([u8]) fails E) fails E | Problem {
  claim before give_row(y, bytes) { y == give_row.calls.size and is_row<N>(contents, y, bytes) }
  claim if succeeds { give_row.calls.size == contents.shape.height }
  claim if is_sound<N>(contents) { never fails Problem }

  var reader = Reader.new<N>(contents.shape.width, contents.colors.size), batch: Batch<N> = Batch {}
  while reader.rows_read < contents.shape.height {
    invariant is_reading(reader, contents), give_row.calls.size == reader.rows_read
    decreases contents.shape.height - reader.rows_read

    batch.decode(edit reader, contents, small_batch_size)
    batch.hand_over(contents, on_row)
  }
}

fn side_by_side<N: Unsigned, E>(
  contents: Contents,
  pixels_in_batch: Size,
  on_row: nonblocking fn([u8]) fails E,
) fails E | Problem {
  require contents.colors.size <= 1 << N.bits
  claim if is_sound<N>(contents) { never fails Problem }

  var reader = Reader.new<N>(contents.shape.width, contents.colors.size)
  var ready: Batch<N> = Batch {}, ahead: Batch<N> = Batch {}
  ready.decode(edit reader, contents, pixels_in_batch)
  spec var rows_given = 0
  while reader.rows_read < contents.shape.height {
    // A claim can't follow calls of `give_row` that run beside other work. So this says that each
    // batch has the file's next rows.
    invariant ready.is_latest(reader, contents), ready.first_row == rows_given
    decreases contents.shape.height - reader.rows_read

    _ = parallel.both_complete(
      () => ready.hand_over(contents, on_row),
      () => ahead.decode(edit reader, contents, pixels_in_batch),
    )

    spec rows_given += ready.row_count
    swap(edit ready, edit ahead)
  }

  ready.hand_over(contents, on_row)

  // No row is left out.
  prove rows_given + ready.row_count == contents.shape.height
}

fn rows_for(pixels: Size, contents: Contents) -> Size { max(pixels / contents.shape.width, 1) }

type Batch<N: Unsigned> {
  first_row: Size = 0,
  row_count: Size = 0,
  numbers: List<N> = [],
  is_damaged: Bool = false,  // Whether the body was found to be damaged just after these rows.
}

spec fn is_reading<N: Unsigned>(reader: Reader<N>, contents: Contents) -> Bool {
  Contents { shape, colors, body, outline_bytes: _ } = contents
  reader_after<N>(shape.width, colors.size, body, reader.rows_read) == reader
    and reader.width() == shape.width
}

// Whether its numbers are those of the file's rows.
spec fn Batch.is_from(self, contents: Contents) -> Bool {
  opaque

  Contents { shape, colors, body, outline_bytes: _ } = contents
  @numbers.size == @row_count * shape.width
    and @first_row + @row_count <= shape.height
    and every i in 0..@row_count {
      reader_after<N>(shape.width, colors.size, body, @first_row + i + 1) is some(reader)
        and i * shape.width + shape.width <= @numbers.size
        and reader.row() == @numbers[i * shape.width..i * shape.width + shape.width]
    }
}

// Whether it has the rows that the reader has just read, and only reports damage that's there.
spec fn Batch.is_latest(self, reader: Reader<N>, contents: Contents) -> Bool {
  is_reading(reader, contents)
    and @is_from(contents)
    and if @is_damaged {
      not is_sound<N>(contents)
    } else {
      reader.rows_read == @first_row + @row_count
    }
}

fn Batch.decode(edit self, edit reader: Reader<N>, contents: Contents, pixels: Size) {
  proved require reader.rows_read <= contents.shape.height, reader.bytes_left(contents.body) >= -1
  claim reader.rows_read <= contents.shape.height, reader.bytes_left(contents.body) >= -1
  claim reader.rows_read >= min(old reader.rows_read + 1, contents.shape.height)
  claim @first_row == old reader.rows_read
  claim if is_reading(old reader, contents) { @is_latest(reader, contents) }

  rows_left = contents.shape.height - reader.rows_read
  rows = min(rows_for(pixels, contents), rows_left)
  (@first_row, @row_count) = (reader.rows_read, 0)
  @numbers.clear()
  @numbers.reserve(rows * contents.shape.width)
  for done in 0..rows {
    invariant @row_count == done, reader.rows_read == @first_row + done
    invariant if is_reading(old reader, contents) {
      is_reading(reader, contents) and @is_from(contents)
    }

    reader.read_row(contents.body)
    if reader.bytes_left(contents.body) < 0 { break }
    @numbers.extend(reader.row())
    @row_count += 1
  }

  bytes_left = reader.bytes_left(contents.body)
  @is_damaged = bytes_left < 0 or (rows == rows_left and bytes_left > 0)
}

fn Batch.hand_over<N: Unsigned, E>(self, contents: Contents, on_row: fn([u8]) fails E)
    fails E | Problem {
  claim before give_row(y, bytes) {
    y == @first_row + give_row.calls.size
      and (not @is_from(contents) or is_row<N>(contents, y, bytes))
  }

  claim if succeeds and @is_from(contents) { give_row.calls.size == @row_count and not @is_damaged }
  claim if @is_from(contents) and is_sound<N>(contents) and not @is_damaged { never fails Problem }

  var raster = List<u8>()
  for i in 0..@numbers.size / contents.shape.width {
    invariant give_row.calls.size == i

    prove if @is_from(contents) and is_sound<N>(contents) {
      decoding.has_sound_row<N>(contents, @first_row + i)
    }

    row = @numbers.chunk(i, contents.shape.width)
    size = palette.paint(row, contents.colors, contents.shape.color_size(), edit raster) catch _ {
      fail Problem.bad_body
    }

    give_row(@first_row + i, raster[..size], on_row)
  }

  if @is_damaged { fail Problem.bad_body }
}

// A claim can't name the calls of `on_row`, so they all go through here.
inline fn give_row<E>(_y: Int, bytes: [u8], on_row: fn([u8]) fails E) fails E { on_row(bytes) }
