// Runs the model over a picture, in either direction. Both can stop partway and go on later.
import ./arithmetic { Cost, Decoder, Encoder, Paused, lookahead }
import ./cursor { Cursor }
import ./grid { Grid }
import ./model { Model }
import ./neighborhood { narrow_size, wide_size }
import ./numbers { Unsigned }
import ./palette { ColorCount }
import ./picture { Side }
import ./regions { region_side }

// The bytes that some bands have settled, and what each of their regions' pixels cost.
pub data Written { bytes: List<u8>, costs: List<Cost> }

pub type Writer<N: Unsigned> {
  model: Model<N>,
  encoder: Encoder,
  cursor: Cursor<N>,
  next_row: Size,
}

pub fn Writer.new<N: Unsigned>(grid: Grid) -> Writer<N> {
  require grid.colors.size <= 1 << N.bits

  Writer {
    model: Model.new(grid.shape.width, grid.colors.size),
    encoder: Encoder.new(),
    cursor: Cursor.at(grid, 0),
    next_row: 0,
  }
}

// Encodes as many bands as `is_wide` covers, with the wide neighborhood in the regions that it
// marks.
pub fn Writer.write(edit self, grid: Grid, is_wide: [Bool]) -> Written {
  columns = regions.count_along(grid.shape.width)
  var costs = List.filled(is_wide.size, Cost(0))
  for band in 0..is_wide.size / columns {
    @write_band(grid, is_wide.chunk(band, columns), edit costs.chunk(band, columns))
  }

  bytes = if @next_row == grid.shape.height {
    replace(edit @encoder, Encoder.new()).finish()
  } else {
    @encoder.take_settled()
  }

  Written { bytes, costs }
}

fn Writer.write_band(edit self, grid: Grid, is_wide: [Bool], edit costs: [Cost]) {
  // A span is ranked with the wide neighborhood just if its region is marked.
  claim before model.code_span<N, wide_size>(column: column) { is_wide.get(column) == true }
  claim before model.code_span<N, narrow_size>(column: column) { is_wide.get(column) == false }

  @model.code_regions(edit @encoder, is_wide)
  @encoder.write_off()
  for _ in 0..min(region_side, grid.shape.height - @next_row) {
    @model.load_row(grid, edit @cursor)
    @model.code_row(edit @encoder, edit costs)
    @next_row += 1
  }
}

pub type Reader<N: Unsigned> { model: Model<N>, decoder: Paused?, pub readonly rows_read: Size }

pub fn Reader.new<N: Unsigned>(width: Side, color_count: ColorCount) -> Reader<N> {
  require color_count <= 1 << N.bits

  Reader { model: Model.new(width, color_count), decoder: none, rows_read: 0 }
}

// Whether the body is long enough to be the one that has been read so far.
pub spec fn Reader.can_resume(self, body: [u8]) -> Bool {
  if @decoder is some(paused) { paused.position <= body.size + lookahead + 1 } else { true }
}

// Decodes more rows, and hands over each one's palette numbers. Returns how many of the body's
// bytes are left, which is 0 after a sound body's last row. If the body runs out, this stops, and
// returns a negative number. The body may grow between calls.
pub fn Reader.read<N: Unsigned, E>(
  edit self,
  body: [u8],
  rows: Size,
  on_row: fn([N]) fails E,
) -> Int fails E {
  claim if succeeds {
    @can_resume(body) and min(rows, 1) <= @rows_read - old @rows_read <= rows
  }

  var decoder = if @decoder is some(paused) { paused.resume(body) } else { Decoder.new(body) }
  var no_costs = List<Cost>()
  for _ in 0..rows {
    if @rows_read % region_side == 0 { @model.code_regions(edit decoder, none) }
    @model.start_row()
    @model.code_row(edit decoder, edit no_costs)
    @rows_read += 1
    if decoder.bytes_left() < 0 { break }
    on_row(@model.row())
  }

  @decoder = decoder.paused()
  decoder.bytes_left()
}
