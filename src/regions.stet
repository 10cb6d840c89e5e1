// Divides a picture into square regions, and finds the ones with checkered shading.
//
// Regions are numbered row by row. Those at the right and bottom edges may be cut short.
import ./palette { Grid }
import ./picture { Side }

pub const region_side = 16

// Checkers, and the usual 2x2 and 4x4 dithers, all repeat at this distance.
pub const period = 4

// A region is checkered if at least one of this many pixels is a checker. The lightest shade of a
// 4x4 dither has one in 16, so it still counts when it covers only half of the region.
const checker_rarity = 32

pub fn count_along(side: Side) -> Size { side.ceil_div(region_side) }

pub fn count_in(grid: Grid) -> Size { count_along(grid.width) * count_along(grid.height) }

// Says for each region whether it's checkered.
pub fn find_checkered(grid: Grid) -> List<Bool> {
  columns = count_along(grid.width)
  var checkers = List.filled(count_in(grid), 0)
  for y in period..grid.height {
    (row, above, far_above) = (grid.row(y), grid.row(y - 1), grid.row(y - period))
    for column in 0..columns {
      from = column * region_side
      to = min(from + region_side, grid.width)
      checkers[y / region_side * columns + column] += count_checkers(
        row, above, far_above, from, to,
      )
    }
  }

  List.filled_by(checkers.size, region => {
    width = min(region_side, grid.width - region % columns * region_side)
    height = min(region_side, grid.height - region / columns * region_side)
    checkers[region] * checker_rarity >= width * height
  })
}

// A checker differs from the pixels to its left and above it, and repeats the pixel that's a period
// away in one of those directions.
inline fn count_checkers(row: [u32], above: [u32], far_above: [u32], from: Size, to: Size) -> Int {
  var count = 0
  for x in max(from, period)..to {
    stands_out = (row[x] != row[x - 1]) & (row[x] != above[x])
    repeats = (row[x] == row[x - period]) | (row[x] == far_above[x])
    count += Int(stands_out & repeats)
  }

  count
}
