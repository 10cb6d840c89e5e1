import ./arithmetic { Decoder, Encoder }

type FewColors = u32 where it < 4

fn encoded(rows: [List<u32>], color_count: ColorCount) -> List<u8> {
  var model = Model.new(rows[0].size, color_count), encoder = Encoder.new()
  for row in rows {
    model.start_row(row[..])
    model.code_row(edit encoder)
  }

  encoder.finish()
}

fn drawn(side: Side, color: fn(Int, Int) -> Int) -> List<List<u32>> {
  List.filled_by(side, y => List.filled_by(side, x => u32(color(x, y))))
}

fn expect_round_trip(rows: [List<u32>], color_count: ColorCount) {
  bytes = encoded(rows, color_count)
  var model = Model.new(rows[0].size, color_count), decoder = Decoder.new(bytes)
  for row in rows {
    model.start_row(none)
    model.code_row(edit decoder)
    expect model.row() == row
  }
}

test "rows come back as they were" (pixels: [FewColors; 49]) {
  expect_round_trip(drawn(7, (x, y) => pixels[7 * y + x]), 4)
}

test "the pattern of equalities predicts stripes in any direction" {
  expect encoded(drawn(64, (x, _) => x / 3 % 4), 4).size < 40
  expect encoded(drawn(64, (_, y) => y / 3 % 4), 4).size < 40
  expect encoded(drawn(64, (x, y) => (x + y) / 3 % 4), 4).size < 80
}

test "a repeated tile costs little after its first time, though no neighbor has its colors" {
  tile = encoded(drawn(8, (x, y) => 8 * y + x), 64)
  tiled = encoded(drawn(64, (x, y) => 8 * (y % 8) + x % 8), 64)
  expect tiled.size < tile.size + 100
}

test "a flat picture costs next to nothing, and a stray pixel in it comes back" {
  expect encoded(drawn(200, (_, _) => 0), 1).size == 1

  stray_x = each(0, 15, 16, 17, 31, 32, 39)
  rows = drawn(40, (x, y) => Int(x == stray_x and y == 20))
  expect encoded(rows, 2).size < 10
  expect_round_trip(rows, 2)
}
