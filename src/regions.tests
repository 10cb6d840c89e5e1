import random
import ./drawings { dithered, drawn }
import ./plain

test "only the regions with checkers are found, including one that's cut short" {
  grid = drawn(40, 20, (x, y) => if (x < 16 and y < 16) or (x >= 32 and y >= 16) {
    (x + y) % 2
  } else {
    2
  })

  expect find_checkered<u8>(grid) == [true, false, false, false, false, true]
}

test "every shade of an ordered dither is checkered" {
  level = each(1..16)
  expect find_checkered<u8>(drawn(32, 32, (x, y) => dithered(x, y, level))) == [true; 4]
}

test "flat areas, stripes, outlines and smooth ramps aren't checkered" {
  expect find_checkered<u8>(drawn(32, 32, (_, _) => 7)) == [false; 4]
  expect find_checkered<u8>(drawn(32, 32, (x, _) => x % 2)) == [false; 4]
  expect find_checkered<u8>(drawn(32, 32, (_, y) => y % 2)) == [false; 4]
  expect find_checkered<u8>(drawn(32, 32, (x, y) => Int(x == y or x == 20 or y == 9))) == [false; 4]
  expect find_checkered<u8>(drawn(32, 32, (x, y) => x + y)) == [false; 4]
}

test "a picture that's smaller than the period has one plain region" {
  expect find_checkered<u8>(drawn(each(1, 3), each(1, 3), (x, y) => (x + y) % 2)) == [false]
}

type SmallSide = Int where 1 <= it <= 50

test "the regions are those that counting each pixel finds, however the work is shared" (
  width: SmallSide,
  height: SmallSide,
  seed: u64,
) {
  // About one in 32 of these pixels is a checker, so a single one often decides.
  var rng = random.new(seed)
  grid = drawn(width, height, (_, _) => Int(rng.below(8) == 0))
  expect find_checkered<u8>(grid, each(1, 1600, 10_000)) == plain.find_checkered(grid)
}
