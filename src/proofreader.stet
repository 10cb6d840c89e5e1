// Checks that a packed file unpacks exactly, since the coder's round trip isn't proved.
//
// Decoding takes longer than encoding, so it starts on the body while that's still being written.
import ./arithmetic { lookahead }
import ./coding { Reader }
import ./container { Contents }
import ./cursor { Cursor }
import ./grid { Grid }
import ./numbers { Unsigned }
import ./piece { block_size }

pub type Proofreader<N: Unsigned> {
  body: List<u8> = [],  // As much of it as has been seen.
  reader: Reader<N>,
  expected: Cursor<N>,
  has_found_fault: Bool = false,
}

pub fn Proofreader.new<N: Unsigned>(grid: Grid) -> Proofreader<N> {
  Proofreader {
    reader: Reader.new(grid.shape.width, grid.colors.size),
    expected: Cursor.at(grid, 0),
  }
}

// Checks more rows. With the new bytes, the body has to reach as far as a decoder looks for them.
pub fn Proofreader.check_rows(edit self, new_bytes: [u8], grid: Grid, rows: Size) {
  @body.extend(new_bytes)
  bytes_left = compare(edit @reader, @body, edit @expected, grid, rows)

  // With fewer left, the decoder has made up zeros where the file will have other bytes.
  @has_found_fault |= not (bytes_left is some(count) and count >= lookahead)
}

// Checks the rest of the rows, and that the earlier ones were decoded from this very file's bytes.
pub fn Proofreader.approves(edit self, file: [u8], grid: Grid) -> Bool {
  claim if result { container.read(file) succeeds }

  Contents { shape, colors, body } = container.read(file) catch _ { return false }
  not @has_found_fault
    and shape == grid.shape
    and colors == grid.colors
    and body.starts_with(@body)
    and compare(edit @reader, body, edit @expected, grid, shape.height - @reader.rows_read) == 0
    and grid.paints_back<N>(colors)
}

// Returns how many of the body's bytes are left, or none if a row is wrong.
fn compare<N: Unsigned>(
  edit reader: Reader<N>,
  body: [u8],
  edit expected: Cursor<N>,
  grid: Grid,
  rows: Size,
) -> Int? {
  var numbers = List.filled(grid.shape.width + block_size, N.narrowed(0))
  for _ in 0..rows {
    reader.read_row(body)
    expected.read(grid, grid.shape.width, edit numbers)
    if reader.row() != numbers[..grid.shape.width] { return none }
  }

  reader.bytes_left(body)
}
