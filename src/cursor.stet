// Reads a grid's numbers in order.
import ./grid { Grid }
import ./numbers { Unsigned }
import ./piece { Pixels, block_size, blocks_in, piece_size }

pub type Cursor<N: Unsigned> {
  part: Size,
  numbers: List<N>,  // The part's numbers, at the width that's wanted.
  next_run: Size = 0,
  left_in_run: Size = 0,  // In pixels.
  // The run's block twice over, so that a block's worth can be copied from any place in it.
  blocks: [N; 2 * block_size] = [0; 2 * block_size],
}

// Whether the cursor holds one of this grid's runs.
pub spec fn Cursor.is_in(self, grid: Grid) -> Bool {
  part = grid.parts.get(@part) else return false
  run = part.pixels.runs.get(@next_run - 1) else return false
  @left_in_run <= block_size * run.repeats()
    and @numbers.size == part.numbers.size
    and (every i, number in @numbers { part.numbers[i] == number.widened() })
    and every i in 0..2 * block_size {
      part.numbers.get(part.pixels.number_in(run.block(), i % block_size)) == @blocks[i].widened()
    }
}

// The pixel that it reads next.
pub spec fn Cursor.position(self, grid: Grid) -> Int {
  part = grid.parts.get(@part) else return -1
  blocks_begun = blocks_in(part.pixels.runs[..min(@next_run, part.pixels.runs.size)]).size
  @part * piece_size + block_size * blocks_begun - @left_in_run
}

// Starts at this pixel, counting row by row.
pub fn Cursor.at<N: Unsigned>(grid: Grid, pixel: Size) -> Cursor<N> {
  claim result.is_in(grid), result.position(grid) == pixel, result.left_in_run > 0

  part = grid.parts[pixel / piece_size]
  var cursor = Cursor {
    part: pixel / piece_size,
    numbers: part.numbers.map(each => N.narrowed(each)),
  }

  var to_skip = pixel % piece_size
  while to_skip >= block_size * part.pixels.runs[cursor.next_run].repeats() {
    invariant to_skip + block_size * blocks_in(part.pixels.runs[..cursor.next_run]).size
      == pixel % piece_size

    to_skip -= block_size * part.pixels.runs[cursor.next_run].repeats()
    cursor.next_run += 1
  }

  cursor.start_run(part.pixels)
  cursor.left_in_run -= to_skip
  cursor
}

inline fn Cursor.start_run(edit self, pixels: Pixels) {
  run = pixels.runs[@next_run]
  block = pixels.block(run.block(), @numbers)
  @blocks[..block_size].copy_from(block)
  @blocks[block_size..].copy_from(block)
  @next_run += 1
  @left_in_run = block_size * run.repeats()
}

// Puts the next `count` numbers at the start of `out`, and may overwrite a block's worth after
// them.
pub simd fn Cursor.read(edit self, grid: Grid, count: Size, edit out: [N]) {
  spec first = (old self).position(grid)
  spec is_inside = (old self).is_in(grid) and first + count <= grid.shape.pixel_count()
  require count + block_size <= out.size
  claim if is_inside {
    grid.has_numbers(first, out[..count]) and @is_in(grid) and @position(grid) == first + count
  }

  var done: Size = 0
  while done < count {
    invariant if is_inside { @is_in(grid) and @position(grid) == first + done }

    // What a copy spills past its run is overwritten by the next, so the numbers so far stay right.
    invariant if is_inside { grid.has_numbers(first, out[..done]) }

    if @left_in_run == 0 { @move_to_next_run(grid) }
    taken = min(@left_in_run, count - done)
    @copy_run(done, taken, edit out)
    prove every i in done..done + taken {
      if is_inside { grid.number_at(first + i) == out[i].widened() }
    } by {
      run_has_the_grids_numbers(self, grid, i - done)
    }

    @left_in_run -= taken
    done += taken
  }
}

inline fn Cursor.move_to_next_run(edit self, grid: Grid) {
  proved require @left_in_run == 0
  claim if (old self).is_in(grid) {
    @is_in(grid) and @position(grid) == (old self).position(grid)
  }

  pixels = grid.parts[@part].pixels
  if @next_run < pixels.runs.size {
    @start_run(pixels)
  } else {
    self = Cursor.at(grid, (@part + 1) * piece_size)
  }
}

// Copies the run's next `count` numbers to `out[from..]`, a whole block at a time.
inline fn Cursor.copy_run(self, from: Size, count: Size, edit out: [N]) {
  proved require from + count + block_size <= out.size
  claim every i in 0..from { out[i] == (old out)[i] }
  claim every i in from..from + count { out[i] == @number_ahead(i - from) }

  start = (-@left_in_run).floor_mod(block_size)
  for at in from..from + count by block_size {
    out[at..at + block_size].copy_from(@blocks[start..start + block_size])
  }
}

spec fn Cursor.number_ahead(self, distance: Int) -> N {
  @blocks[(-@left_in_run).floor_mod(block_size) + distance.floor_mod(block_size)]
}

proof fn run_has_the_grids_numbers<N: Unsigned>(cursor: Cursor<N>, grid: Grid, distance: Int) {
  pixel = cursor.position(grid) + distance

  require cursor.is_in(grid), 0 <= distance < cursor.left_in_run, pixel < grid.shape.pixel_count()

  claim grid.number_at(pixel) == cursor.number_ahead(distance).widened()

  runs = grid.parts[cursor.part].pixels.runs
  in_part = pixel - cursor.part * piece_size
  piece.block_of_run(runs, cursor.next_run - 1, in_part.floor_div(block_size))
  prove 0 <= in_part < piece_size
  prove ((-cursor.left_in_run).floor_mod(block_size) + distance.floor_mod(block_size)) % block_size
    == in_part.floor_mod(block_size)
}
