import ./drawings { dithered, drawn }

test "only a checkered region with a lower cost wins, and a tie doesn't" {
  expect find_winners([true, true, true, false], [5, 5, 5, 5], [4, 5, 6, 4])
    == [true, false, false, false]
}

test "in a picture that's half dithered, only that half goes wide, and the file shrinks" {
  grid = drawn(128, 96, (x, y) => if x < 64 { dithered(x, y, 1 + (x + y) / 11) } else { x / 24 })
  best = best_coding(grid)
  narrow = narrow_trial(grid)
  wide = coding.encode(grid, regions.find_checkered<u8>(grid))
  expect best.is_wide.count(is_wide => is_wide) >= 12
  for region, is_wide in best.is_wide {
    expect is_wide == (region % 8 < 4 and wide.costs[region] < narrow.costs[region])
  }

  expect best.body.size < narrow.body.size * 9 / 10
}

test "a plain checkerboard is checkered, but the narrow neighborhood already does as well" {
  grid = drawn(32, 32, (x, y) => (x + y) % 2)
  expect regions.find_checkered<u8>(grid) == [true; 4]
  expect best_coding(grid) == narrow_trial(grid)
}

test "a picture with no checkers stays narrow" {
  expect best_coding(drawn(32, 32, (x, y) => x / 5 + y / 7)).is_wide == [false; 4]
}
