// A whole picture as palette numbers, which is what the encoder reads.
import crc
import parallel
import ./cursor { Cursor }
import ./numbers { Unsigned }
import ./palette { Color, has_pixel, max_colors }
import ./picture { ColorSize, Shape }
import ./piece { Piece, Pixels, block_size, piece_size }

// A piece, with the number that each of its colors has in the whole picture's palette.
pub data Part { numbers: List<u32>, pixels: Pixels, checksum: u32 }

// The colors are numbered in the order that they first appear, which lets the coder say "the next
// new color" without a number.
pub data Grid { shape: Shape, colors: List<Color>, parts: List<Part> }
  where 1 <= colors.size <= max_colors,
    parts.size == piece_count(shape),
    every i in 0..parts.size - 1 { parts[i].pixels.block_count() * block_size == piece_size }

spec fn Part.number_at(self, pixel: Int) -> u32? { @numbers.get(@pixels.number_at(pixel)) }

// A pixel's palette number, counting row by row.
pub spec fn Grid.number_at(self, pixel: Int) -> u32? {
  (try @parts.get(pixel.floor_div(piece_size))).number_at(pixel.floor_mod(piece_size))
}

// Whether these are the grid's numbers, from the pixel `first` on.
pub spec fn Grid.has_numbers(self, first: Int, numbers: [any Unsigned]) -> Bool {
  every i, number in numbers { @number_at(first + i) == number.widened() }
}

// Whether each pixel's number stands for exactly the color that it has in this raster.
pub spec fn Grid.shows(self, raster: [u8]) -> Bool {
  raster.size == @shape.raster_size()
    and every pixel in 0..@shape.pixel_count() { @shows_pixel(raster, pixel) }
}

pub spec fn Grid.shows_pixel(self, raster: [u8], pixel: Int) -> Bool {
  @number_at(pixel) is some(number)
    and @colors.get(number) is some(color)
    and has_pixel(raster, pixel, @shape.color_size(), color)
}

pub fn piece_count(shape: Shape) -> Size { shape.pixel_count().ceil_div(piece_size) }

// Joins a picture's pieces, which have to come in order.
pub type GridBuilder {
  numbers: Map<Color, u32>,
  parts: List<Part>,
  pub readonly pieces: ProofOnly<List<Piece>> = proof_only([]),
}
  claim every color, number in @numbers { @numbers.keys().get(number) == color }
  claim @parts.size == @pieces.size
  claim every i, part in @parts { part.is_renumbered(@pieces[i], @numbers.keys()) }

spec fn Part.is_renumbered(self, piece: Piece, colors: [Color]) -> Bool {
  @pixels == piece.pixels
    and @numbers.size == piece.colors.size
    and every i, number in @numbers { colors.get(number) == piece.colors[i] }
}

// The bytes of one of a raster's pieces.
pub spec fn piece_of(raster: [u8], number: Int, color_size: ColorSize) -> [u8] {
  require number >= 0

  start = min(number * piece_size * color_size, raster.size)
  raster[start..min(start + piece_size * color_size, raster.size)]
}

// Whether these are the first of a raster's pieces.
pub spec fn are_pieces_of(pieces: [Piece], raster: [u8], color_size: ColorSize) -> Bool {
  every i, piece in pieces { piece.shows(piece_of(raster, i, color_size), color_size) }
}

pub fn GridBuilder.new() -> GridBuilder { GridBuilder { numbers: Map(), parts: [] } }

pub fn GridBuilder.add(edit self, take piece: Piece) {
  claim @pieces == old @pieces + [piece]

  @pieces = proof_only(@pieces + [piece])
  Piece { colors, pixels, checksum } = take piece
  var numbers = List.filled(colors.size, u32(0))
  for i, color in colors {
    invariant every done in 0..i { @numbers.keys().get(numbers[done]) == colors[done] }

    numbers[i] = @numbers.get_or_insert(color, u32(@numbers.size))
  }

  @parts.push(Part { numbers, pixels, checksum })
}

pub fn GridBuilder.finish(take self, shape: Shape) -> Grid {
  claim result.shape == shape
  claim every raster: List<u8> {
    if raster.size == shape.raster_size() and are_pieces_of(@pieces, raster, shape.color_size()) {
      result.shows(raster)
    }
  } by {
    prove every pixel in 0..shape.pixel_count() { result.shows_pixel(raster, pixel) } by {
      pixel_is_in_its_piece(result, @pieces[pixel / piece_size], raster, pixel)
    }
  }

  // allow(slow-guard): It adds up the runs once for the whole picture.
  Grid { shape, colors: @numbers.keys(), parts: take @parts }
}

proof fn pixel_is_in_its_piece(grid: Grid, piece: Piece, raster: [u8], pixel: Int) {
  (number, color_size) = (pixel / piece_size, grid.shape.color_size())

  require 0 <= pixel < grid.shape.pixel_count(), raster.size == grid.shape.raster_size()
  require grid.parts[number].is_renumbered(piece, grid.colors)
  require piece.shows(piece_of(raster, number, color_size), color_size)

  claim grid.shows_pixel(raster, pixel)
}

// Whether painting the grid in these colors gives pixels with the checksums of those that were
// read.
pub fn Grid.paints_back<N: Unsigned>(self, colors: [Color]) -> Bool {
  wrong_part = parallel.filled_by(@parts.size, part => {
    count = min(piece_size, @shape.pixel_count() - part * piece_size)
    @checksum<N>(part * piece_size, count, colors) != @parts[part].checksum
  })

  not wrong_part.has(true)
}

// Few enough pixels to stay in the nearest cache.
const batch_size = 2048

fn Grid.checksum<N: Unsigned>(self, first: Size, count: Size, colors: [Color]) -> u32 {
  var cursor = Cursor.at<N>(self, first), raster = List<u8>(), checksum = u32(0)
  var batch: [N; batch_size + block_size] = [0; batch_size + block_size]
  for done in 0..count by batch_size {
    size = min(batch_size, count - done)
    cursor.read(self, size, edit batch)
    painted = palette.paint(batch[..size], colors, @shape.color_size(), edit raster) catch _ {
      panic("a bug: a grid's number has no color")
    }

    checksum = crc.crc32(checksum, raster[..painted])
  }

  checksum
}
