// Runs the model over a picture, in either direction. Both can stop partway and go on later.
part proofs/coding

import ./arithmetic { Cost, Decoder, Encoder, Paused, lookahead }
import ./cursor { Cursor }
import ./grid { Grid }
import ./model { Model }
import ./neighborhood { narrow_size, wide_size }
import ./numbers { Unsigned }
import ./palette { ColorCount }
import ./picture { Side }
import ./regions { region_side }

// The bytes that some bands have settled, and what each of their regions' pixels cost.
pub data Written { bytes: List<u8>, costs: List<Cost> }

pub type Writer<N: Unsigned> {
  model: Model<N>,
  encoder: Encoder,
  cursor: Cursor<N>,
  next_row: Size,
}

pub fn Writer.new<N: Unsigned>(grid: Grid) -> Writer<N> {
  require grid.colors.size <= 1 << N.bits

  Writer {
    model: Model.new(grid.shape.width, grid.colors.size),
    encoder: Encoder.new(),
    cursor: Cursor.at(grid, 0),
    next_row: 0,
  }
}

// Encodes as many bands as `is_wide` covers, with the wide neighborhood in the regions that it
// marks.
pub fn Writer.write(edit self, grid: Grid, is_wide: [Bool]) -> Written {
  columns = regions.count_along(grid.shape.width)
  var costs = List.filled(is_wide.size, Cost(0))
  for band in 0..is_wide.size / columns {
    @write_band(grid, is_wide.chunk(band, columns), edit costs.chunk(band, columns))
  }

  bytes = if @next_row == grid.shape.height {
    replace(edit @encoder, Encoder.new()).finish()
  } else {
    @encoder.take_settled()
  }

  Written { bytes, costs }
}

fn Writer.write_band(edit self, grid: Grid, is_wide: [Bool], edit costs: [Cost]) {
  // A span is ranked with the wide neighborhood just if its region is marked.
  claim before model.code_span<N, wide_size>(column: column) { is_wide.get(column) == true }
  claim before model.code_span<N, narrow_size>(column: column) { is_wide.get(column) == false }

  @model.code_regions(edit @encoder, is_wide)
  @encoder.write_off()
  for _ in 0..min(region_side, grid.shape.height - @next_row) {
    @model.load_row(grid, edit @cursor)
    @model.code_row(edit @encoder, edit costs)
    @next_row += 1
  }
}

pub type Reader<N: Unsigned> { model: Model<N>, decoder: Paused?, pub readonly rows_read: Size }

pub fn Reader.new<N: Unsigned>(width: Side, color_count: ColorCount) -> Reader<N> {
  require color_count <= 1 << N.bits

  Reader { model: Model.new(width, color_count), decoder: none, rows_read: 0 }
}

// How many of the body's bytes it has looked at, counting any that it made up past the end.
pub fn Reader.bytes_seen(self) -> Int { @decoder?.position else 0 }

// This is 0 after a sound body's last row, and negative if the body has run out.
pub fn Reader.bytes_left(self, body: [u8]) -> Int { body.size + lookahead - @bytes_seen() }

pub spec fn Reader.width(self) -> Int { @row().size }

// The palette numbers of the last row that was read.
pub fn Reader.row(self) -> [N] { @model.row() }

// Decodes one more row. The body may grow between calls.
pub inline fn Reader.read_row(edit self, body: [u8]) {
  claim @bytes_left(body) >= -1, @rows_read == old @rows_read + 1
  claim @bytes_seen() >= (old self).bytes_seen(), @width() == (old self).width()

  var decoder = @decoder_on(body), no_costs = List<Cost>()
  if @rows_read % region_side == 0 { @model.code_regions(edit decoder, none) }
  @model.start_row()
  @model.code_row(edit decoder, edit no_costs)
  @rows_read += 1
  @decoder = decoder.paused()
}

inline fn Reader.decoder_on(self, body: [u8]) -> Decoder {
  from body

  if @decoder is some(paused) { paused.resume(body) } else { Decoder.new(body) }
}

// Only proofs call this. To them, an optional result is none if the call doesn't return.
pub fn Reader.after_row(self, body: [u8]) -> Reader<N>? {
  var reader = copy self
  reader.read_row(body)
  reader
}
