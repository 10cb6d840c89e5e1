// Divides a picture into square regions, and finds the ones with checkered shading.
//
// Regions are numbered row by row. Those at the right and bottom edges may be cut short.
import masks
import ./cursor { Cursor }
import ./grid { Grid }
import ./neighborhood { reach }
import ./numbers { Unsigned }
import ./picture { Side }
import ./window { Window }

pub const region_side = 16

// Checkers, and the usual 2x2 and 4x4 dithers, all repeat at this distance.
pub const period = 4

// A region is checkered if at least one of this many pixels is a checker. The lightest shade of a
// 4x4 dither has one in 16, so it still counts when it covers only half of the region.
const checker_rarity = 32

pub fn count_along(side: Side) -> Size { side.ceil_div(region_side) }

pub fn count_in(grid: Grid) -> Size {
  count_along(grid.shape.width) * count_along(grid.shape.height)
}

// A band is a row of regions. Returns how many bands have about this many pixels, or else one.
pub fn bands_for(pixels: Size, width: Side) -> Size { max(pixels / (region_side * width), 1) }

// Each core looks at about this many pixels at a time.
const stretch_size = 1 << 19

// Says for each region whether it's checkered.
pub fn find_checkered<N: Unsigned>(
  grid: Grid,
  pixels_at_a_time: Size = stretch_size,
) -> List<Bool> {
  columns = count_along(grid.shape.width)
  var checkered = List.filled(count_in(grid), false)
  if grid.shape.width <= period or grid.shape.height <= period { return checkered }

  checkered.parallel_chunks(
    bands_for(pixels_at_a_time, grid.shape.width) * columns,
    (first, edit some_bands) => {
      find_in_bands<N>(grid, first / columns * region_side, edit some_bands)
    },
  )

  checkered
}

simd fn find_in_bands<N: Unsigned>(grid: Grid, first_row: Size, edit checkered: [Bool]) {
  columns = count_along(grid.shape.width)
  lead_in = min(first_row, period)
  var rows = Window.new<N>(grid.shape.width)
  var cursor = Cursor.at<N>(grid, (first_row - lead_in) * grid.shape.width)
  for _ in 0..lead_in { rows.load_row(grid, edit cursor) }

  for band in 0..checkered.size / columns {
    top = first_row + band * region_side
    height = min(region_side, grid.shape.height - top)
    var checkers = List.filled(columns, 0)
    for y in top..top + height {
      rows.load_row(grid, edit cursor)
      if y < period { continue }
      for column, edit count in checkers { count += count_checkers(rows, column) }
    }

    for column, count in checkers {
      checkered[band * columns + column] = count * checker_rarity >= rows.span_size(column) * height
    }
  }
}

// A checker differs from the pixels to its left and above it, and repeats the pixel that's a period
// away in one of those directions.
inline fn count_checkers<N: Unsigned>(rows: Window<N>, column: Size) -> Int {
  (row, above) = (rows.around(column, 0), rows.around(column, 1))
  stand_out = masks.bitmask_x16(x => {
    (row[reach + x] != row[reach + x - 1]) & (row[reach + x] != above[reach + x])
  })

  if stand_out == 0 { return 0 }
  far_above = rows.around(column, period)
  repeat = masks.bitmask_x16(x => {
    (row[reach + x] == row[reach + x - period]) | (row[reach + x] == far_above[reach + x])
  })

  in_picture = Int(stand_out & repeat) & ((1 << rows.span_size(column)) - 1)
  (if column == 0 { in_picture >> period } else { in_picture }).count_ones()
}
