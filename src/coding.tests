import random
import ./drawings { dithered, drawn, gray, numbers_of }
import ./grid { Part }
import ./piece { Piece }
import ./plain

type FewColors = Int where 0 <= it < 4

fn encode(grid: Grid, is_wide: [Bool]) -> Written {
  match numbers.width_for(grid.colors.size) {
    :bits8 => written<u8>(grid, is_wide)
    :bits16 => written<u16>(grid, is_wide)
    :bits32 => written<u32>(grid, is_wide)
  }
}

fn written<N: Unsigned>(grid: Grid, is_wide: [Bool]) -> Written {
  var writer = Writer.new<N>(grid)
  writer.write(grid, is_wide)
}

fn expect_plain_coding(grid: Grid, is_wide: [Bool]) {
  Written { bytes, costs } = encode(grid, is_wide)
  expect plain.encode(grid, is_wide)
    == plain.Encoded { costs: costs.map(cost => Int(cost)), body: bytes }
}

fn size_of(grid: Grid, is_wide: Bool = false) -> Size {
  encode(grid, List.filled(regions.count_in(grid), is_wide)).bytes.size
}

fn expect_round_trip(grid: Grid, is_wide: [Bool]) {
  body = encode(grid, is_wide).bytes
  expected = numbers_of(grid)
  var reader = Reader.new<u8>(grid.shape.width, grid.colors.size)
  for y in 0..grid.shape.height {
    reader.read_row(body)
    expect reader.row().map(number => u32(number)) == expected.chunk(y, grid.shape.width)
    expect reader.model.is_wide == is_wide.chunk(y / 16, regions.count_along(grid.shape.width))
  }

  expect reader.bytes_left(body) == 0
}

test "rows come back as they were, whichever regions are wide" (
  pixels: [FewColors; 49],
  is_wide: [Bool; 4],
) {
  expect_round_trip(drawn(19, 18, (x, y) => pixels[7 * (y % 7) + x % 7]), is_wide)
}

test "the pattern of equalities predicts stripes in any direction" {
  expect size_of(drawn(64, 64, (x, _) => x / 3 % 4)) < 40
  expect size_of(drawn(64, 64, (_, y) => y / 3 % 4)) < 40
  expect size_of(drawn(64, 64, (x, y) => (x + y) / 3 % 4)) < 80
}

test "a repeated tile costs little after its first time, though no neighbor has its colors" {
  tile = drawn(8, 8, (x, y) => 8 * y + x)
  tiled = drawn(64, 64, (x, y) => 8 * (y % 8) + x % 8)
  expect size_of(tiled) < size_of(tile) + 100
}

test "a flat picture costs next to nothing, and a stray pixel in it comes back" {
  expect size_of(drawn(200, 200, (_, _) => 0)) <= 2

  stray_x = each(0, 15, 16, 17, 31, 32, 39)
  grid = drawn(40, 40, (x, y) => Int(x == stray_x and y == 20))
  expect size_of(grid) < 10
  expect_round_trip(grid, [false; 9])
}

test "the wide neighborhood suits a dithered gradient" {
  grid = drawn(96, 96, (x, y) => dithered(x, y, (x + y) / 12))
  expect size_of(grid, is_wide: true) < size_of(grid) * 3 / 4
}

test "a region is charged for its own pixels, and the costs add up to the body's size" {
  // Only the last of six regions has anything in it, and that is out of sight of the one before.
  grid = drawn(48, 32, (x, y) => if x >= 33 and y >= 16 { (x * x * y + y * y) % 13 } else { 0 })
  Written { bytes, costs } = encode(grid, [false; 6])
  cost_of_byte = 8 * arithmetic.cost_of_bit
  expect costs[..5].all(cost => 0 <= cost < cost_of_byte)
  expect (costs.sum() / cost_of_byte - bytes.size).abs() <= 2
}

test "a pixel that breaks a long streak comes back" {
  grid = drawn(32, 32, (x, y) => if x == 20 and y == 20 { 2 } else { (x + y) % 2 })
  expect_round_trip(grid, [each(false, true); 4])
}

// Between them, these reach every way of coding a pixel.
type Texture = flat | checkers | dither | stripes | noise | many_colors

fn textured(textures: [Texture; 4], width: Side, seed: u64) -> Grid {
  var rng = random.new(seed)
  drawn(width, 22, (x, y) => {
    if rng.below(60) == 0 { return rng.below(5) }
    match textures[2 * (y / 11) + x / 20] {
      :flat => 0
      :checkers => (x + y) % 2
      :dither => dithered(x, y, x + y)
      :stripes => (x + 2 * y) / 3 % 3
      :noise => rng.below(3)
      :many_colors => rng.below(256)
    }
  })
}

type TwoRegionsWide = Int where 17 <= it <= 32

test "the body is the plain encoder's, byte for byte, and it decodes" (
  textures: [Texture; 4],
  width: TwoRegionsWide,
  is_wide: [Bool; 4],
  seed: u64,
) {
  set_time_limit(120s)
  grid = textured(textures, width, seed)
  expect_plain_coding(grid, is_wide)
  expect_round_trip(grid, is_wide)
}

test "the plain encoder agrees on long streaks and on a huge palette too" {
  set_time_limit(120s)
  steady = drawn(48, 48, (x, y) => if y == 45 and x % 9 == 0 { 2 } else { dithered(x, y, 5) })
  is_wide = [each(false, true); 9]
  expect_plain_coding(steady, is_wide)

  // Few of these colors are used, which keeps the picture small.
  Piece { colors, pixels, checksum } =
    Piece.of(List.filled_by(400, i => u32(i * i * 7919 % 70_000).le_bytes().list()).flatten(), 4)
  part = Part { numbers: colors.map(color => u32(color)), pixels, checksum }
  huge = Grid { shape: gray(20, 20), colors: List.filled_by(70_000, i => u64(i)), parts: [part] }
  expect_plain_coding(huge, is_wide[..4])
}

test "the plain encoder agrees on the longest streaks, and a decoder recovers from a wrong guess" {
  set_time_limit(120s)

  // Once the stripes are well learned, a stray pixel comes at every place in a span.
  grid = drawn(40, 52, (x, y) => if y >= 20 and x == y * 7 % 32 { 3 } else { (x + y) % 3 })
  is_wide = [each(false, true); 12]
  expect_plain_coding(grid, is_wide)
  expect_round_trip(grid, is_wide)
}
