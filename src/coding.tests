import ./drawings { dithered, drawn }

type FewColors = Int where 0 <= it < 4

fn size_of(grid: Grid, is_wide: Bool = false) -> Size {
  encode(grid, List.filled(regions.count_in(grid), is_wide)).body.size
}

fn expect_round_trip(grid: Grid, is_wide: [Bool]) {
  body = encode(grid, is_wide).body
  var reader = Reader.new(grid.width, grid.colors.size, body)
  for y in 0..grid.height {
    reader.read_row()
    expect reader.row() == grid.row(y)
    expect reader.is_wide() == is_wide.chunk(y / 16, regions.count_along(grid.width))
  }

  expect reader.bytes_left() == 0
}

test "rows come back as they were, whichever regions are wide" (
  pixels: [FewColors; 49],
  is_wide: [Bool; 4],
) {
  expect_round_trip(drawn(19, 18, (x, y) => pixels[7 * (y % 7) + x % 7]), is_wide)
}

test "the pattern of equalities predicts stripes in any direction" {
  expect size_of(drawn(64, 64, (x, _) => x / 3 % 4)) < 40
  expect size_of(drawn(64, 64, (_, y) => y / 3 % 4)) < 40
  expect size_of(drawn(64, 64, (x, y) => (x + y) / 3 % 4)) < 80
}

test "a repeated tile costs little after its first time, though no neighbor has its colors" {
  tile = drawn(8, 8, (x, y) => 8 * y + x)
  tiled = drawn(64, 64, (x, y) => 8 * (y % 8) + x % 8)
  expect size_of(tiled) < size_of(tile) + 100
}

test "a flat picture costs next to nothing, and a stray pixel in it comes back" {
  expect size_of(drawn(200, 200, (_, _) => 0)) <= 2

  stray_x = each(0, 15, 16, 17, 31, 32, 39)
  grid = drawn(40, 40, (x, y) => Int(x == stray_x and y == 20))
  expect size_of(grid) < 10
  expect_round_trip(grid, [false; 9])
}

test "the wide neighborhood suits a dithered gradient" {
  grid = drawn(96, 96, (x, y) => dithered(x, y, (x + y) / 12))
  expect size_of(grid, is_wide: true) < size_of(grid) * 3 / 4
}

test "a region is charged for its own pixels, and the costs add up to the body's size" {
  // Only the last of six regions has anything in it, and that is out of sight of the one before.
  grid = drawn(48, 32, (x, y) => if x >= 33 and y >= 16 { (x * x * y + y * y) % 13 } else { 0 })
  Coding { costs, body, .. } = encode(grid, [false; 6])
  cost_of_byte = 8 * arithmetic.cost_of_bit
  expect costs[..5].all(cost => 0 <= cost < cost_of_byte)
  expect (costs.sum() / cost_of_byte - body.size).abs() <= 2
}

test "a pixel that breaks a long streak comes back" {
  grid = drawn(32, 32, (x, y) => if x == 20 and y == 20 { 2 } else { (x + y) % 2 })
  expect_round_trip(grid, [each(false, true); 4])
}
