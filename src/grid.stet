// A whole picture as palette numbers, which is what the encoder reads.
import crc
import parallel
import ./numbers { Unsigned }
import ./palette { Color, max_colors }
import ./picture { Shape }
import ./piece { Piece, Pixels, block_size, piece_size }

// A piece, with the number that each of its colors has in the whole picture's palette.
pub data Part { numbers: List<u32>, pixels: Pixels, checksum: u32 }

// The colors are numbered in the order that they first appear, which lets the coder say "the next
// new color" without a number.
pub data Grid { shape: Shape, colors: List<Color>, parts: List<Part> }
  where 1 <= colors.size <= max_colors, parts.size == piece_count(shape)

pub fn piece_count(shape: Shape) -> Size { shape.pixel_count().ceil_div(piece_size) }

// Joins a picture's pieces, which have to come in order.
pub type GridBuilder { numbers: Map<Color, u32>, parts: List<Part> }

pub fn GridBuilder.new() -> GridBuilder { GridBuilder { numbers: Map(), parts: [] } }

pub fn GridBuilder.add(edit self, take piece: Piece) {
  Piece { colors, pixels, checksum } = take piece
  numbers = colors.map(color => @numbers.get_or_insert(color, u32(@numbers.size)))
  @parts.push(Part { numbers, pixels, checksum })
}

pub fn GridBuilder.finish(take self, shape: Shape) -> Grid {
  Grid { shape, colors: @numbers.keys(), parts: take @parts }
}

// Reads a grid's numbers in order.
pub type Cursor<N: Unsigned> {
  part: Size,
  numbers: List<N>,  // The part's numbers, at the width that's wanted.
  next_run: Size = 0,
  left_in_run: Size = 0,  // In pixels.
  // The run's block twice over, so that a block's worth can be copied from any place in it.
  blocks: [N; 2 * block_size] = [0; 2 * block_size],
}

// Starts at this pixel, counting row by row.
pub fn Cursor.at<N: Unsigned>(grid: Grid, pixel: Size) -> Cursor<N> {
  part = grid.parts[pixel / piece_size]
  var cursor = Cursor {
    part: pixel / piece_size,
    numbers: part.numbers.map(each => N.narrowed(each)),
  }

  var to_skip = pixel % piece_size
  while to_skip >= block_size * part.pixels.runs[cursor.next_run].repeats() {
    to_skip -= block_size * part.pixels.runs[cursor.next_run].repeats()
    cursor.next_run += 1
  }

  cursor.start_run(part.pixels)
  cursor.left_in_run -= to_skip
  cursor
}

inline fn Cursor.start_run(edit self, pixels: Pixels) {
  run = pixels.runs[@next_run]
  block = pixels.block(run.block(), @numbers)
  @blocks[..block_size].copy_from(block)
  @blocks[block_size..].copy_from(block)
  @next_run += 1
  @left_in_run = block_size * run.repeats()
}

// Puts the next `count` numbers at the start of `out`, and may overwrite a block's worth after
// them.
pub simd fn Cursor.read(edit self, grid: Grid, count: Size, edit out: [N]) {
  require count + block_size <= out.size

  var done: Size = 0
  while done < count {
    if @left_in_run == 0 {
      pixels = grid.parts[@part].pixels
      if @next_run < pixels.runs.size {
        @start_run(pixels)
      } else {
        self = Cursor.at(grid, (@part + 1) * piece_size)
      }
    }

    start = (-@left_in_run).floor_mod(block_size)
    taken = min(@left_in_run, count - done)
    for at in done..done + taken by block_size {
      out[at..at + block_size].copy_from(@blocks[start..start + block_size])
    }

    @left_in_run -= taken
    done += taken
  }
}

// Whether painting the grid in these colors gives pixels with the checksums of those that were
// read.
pub fn Grid.paints_back<N: Unsigned>(self, colors: [Color]) -> Bool {
  wrong_part = parallel.filled_by(@parts.size, part => {
    count = min(piece_size, @shape.pixel_count() - part * piece_size)
    @checksum<N>(part * piece_size, count, colors) != @parts[part].checksum
  })

  not wrong_part.has(true)
}

// Few enough pixels to stay in the nearest cache.
const batch_size = 2048

fn Grid.checksum<N: Unsigned>(self, first: Size, count: Size, colors: [Color]) -> u32 {
  var cursor = Cursor.at<N>(self, first), raster = List<u8>(), checksum = u32(0)
  var batch: [N; batch_size + block_size] = [0; batch_size + block_size]
  for done in 0..count by batch_size {
    size = min(batch_size, count - done)
    cursor.read(self, size, edit batch)
    painted = palette.paint(batch[..size], colors, @shape.color_size(), edit raster) catch _ {
      panic("a bug: a grid's number has no color")
    }

    checksum = crc.crc32(checksum, raster[..painted])
  }

  checksum
}
