// Checks that a packed file unpacks exactly, since the coder's round trip isn't proved.
//
// Decoding takes longer than encoding, so it starts on the body while that's still being written.
import ./coding { Reader }
import ./container { Contents }
import ./cursor { Cursor }
import ./decoding { decodes_to, has_row, reader_after }
import ./grid { Grid }
import ./numbers { Unsigned }
import ./piece { block_size }

pub type Proofreader<N: Unsigned> {
  grid: Frozen<Grid>,
  body: List<u8> = [],  // As much of it as has been seen.
  progress: Progress<N>,
  has_found_fault: Bool = false,
}
  // The rows so far are right, however the body goes on.
  claim every whole: List<u8> {
    if not @has_found_fault and @body.is_prefix_of(whole) { @progress.is_right(whole, @grid) }
  }

pub fn Proofreader.new<N: Unsigned>(grid: Frozen<Grid>) -> Proofreader<N> {
  reader = Reader.new<N>(grid.shape.width, grid.colors.size)
  Proofreader { grid, progress: Progress { reader, expected: Cursor.at(grid, 0) } }
}

// Checks more rows. With the new bytes, the body has to reach as far as a decoder looks for them.
pub fn Proofreader.check_rows(edit self, new_bytes: [u8], rows: Size) {
  @body.extend(new_bytes)
  are_right = @progress.compare_rows(@body, @grid, rows)

  // Past the end, the decoder has made up zeros where the file will have other bytes.
  @has_found_fault |= not are_right or @progress.reader.bytes_seen() > @body.size
}

// Checks the rest of the rows, and that the earlier ones were decoded from this very file's bytes
// and compared with this very grid.
pub fn Proofreader.approves(take self, file: [u8], grid: Grid) -> Bool {
  claim if result { decodes_to<N>(container.read(file), grid) }

  Contents { shape, colors, body, outline_bytes: _ } = container.read(file) catch _ { return false }
  var progress = take @progress
  not @has_found_fault
    and @grid.value == grid
    and shape == grid.shape
    and colors == grid.colors
    and body.starts_with(@body)
    and progress.compare_rows(body, grid, shape.height - progress.reader.rows_read)
    and progress.reader.bytes_left(body) == 0
    and grid.paints_back<N>(colors)
}

data Progress<N: Unsigned> { reader: Reader<N>, expected: Cursor<N> }

// Whether the reader is where this body leads, and has had just the grid's rows on the way.
spec fn Progress.is_right(self, body: [u8], grid: Grid) -> Bool {
  opaque

  wanted = reader_after<N>(grid.shape.width, grid.colors.size, body, @reader.rows_read)
  (wanted is none or wanted == @reader)
    and (every y in 0..@reader.rows_read { has_row<N>(body, grid, y) })
    and @expected.is_in(grid)
    and @expected.position(grid) == @reader.rows_read * grid.shape.width
}

// Whether the reader can't have told `body` from `whole`.
spec fn Progress.fits(self, body: [u8], whole: [u8]) -> Bool {
  body == whole or (body.is_prefix_of(whole) and @reader.bytes_seen() <= body.size)
}

fn Progress.compare_rows(edit self, body: [u8], grid: Grid, rows: Size) -> Bool {
  require @reader.rows_read + rows <= grid.shape.height
  claim if result { @reader.rows_read == old @reader.rows_read + rows }
  claim every whole: List<u8> {
    if result and @fits(body, whole) and (old self).is_right(whole, grid) { @is_right(whole, grid) }
  }

  var numbers = List.filled(grid.shape.width + block_size, N.narrowed(0))
  for done in 0..rows {
    invariant @reader.rows_read == old @reader.rows_read + done

    if not @compare_row(body, grid, edit numbers) { return false }
  }

  true
}

inline fn Progress.compare_row(edit self, body: [u8], grid: Grid, edit numbers: [N]) -> Bool {
  proved require @reader.rows_read < grid.shape.height
  claim @reader.rows_read == old @reader.rows_read + 1
  claim @reader.bytes_seen() >= (old @reader).bytes_seen()
  claim every whole: List<u8> {
    if result and @fits(body, whole) and (old self).is_right(whole, grid) { @is_right(whole, grid) }
  } by {
    prove (old @reader).after_row(body) == @reader
    if body != whole { coding.row_ignores_unseen_bytes(old @reader, body, whole) }
  }

  @reader.read_row(body)
  @expected.read(grid, grid.shape.width, edit numbers)
  @reader.bytes_left(body) >= 0 and @reader.row() == numbers[..grid.shape.width]
}
