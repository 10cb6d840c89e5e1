// A stretch of a picture's pixels, with a palette of its own, so that each core can number one.
//
// A piece is cut into blocks of 16 pixels, and only keeps the first of each kind. That saves both
// the memory for the repeats, and the time to look up their colors.
import crc
import ./palette { Color, color_at, has_pixel }
import ./picture { ColorSize }

pub const block_size = 16
const max_blocks = 4096

// How many pixels a piece has, unless it's the last of its picture.
pub const piece_size = block_size * max_blocks

const max_repeats = 16

// Which block comes next, and how many times in a row.
pub type Run { packed: u16 }

pub inline fn Run.block(self) -> Size { @packed / max_repeats }

pub inline fn Run.repeats(self) -> Size { @packed % max_repeats + 1 }

// The kind of block at each place in a piece.
pub spec fn blocks_in(runs: [Run]) -> [Int] {
  claim result.size == runs.sum(run => run.repeats())

  last = runs.last() else return []
  blocks_in(runs[..runs.size - 1]) + range_list(0, last.repeats()).map(_ => Int(last.block()))
}

// The places that a run covers have its block.
pub proof fn block_of_run(runs: [Run], run: Int, place: Int) {
  require 0 <= run < runs.size
  require blocks_in(runs[..run]).size <= place < blocks_in(runs[..run + 1]).size
  claim blocks_in(runs).get(place) == Int(runs[run].block())

  if run < runs.size - 1 { block_of_run(runs[..runs.size - 1], run, place) }
}

// A pixel's number in the piece's palette is split into two bytes. The high ones are left out for
// blocks that came while the palette had at most 256 colors.
pub data Pixels {
  runs: List<Run> = [],
  low_bytes: List<[u8; block_size]> = [],
  high_bytes: List<[u8; block_size]> = [],
}

pub fn Pixels.block_count(self) -> Int { @runs.sum(run => run.repeats()) }

// The number of one of a block's pixels, or -1 if there's no such block.
pub spec fn Pixels.number_in(self, block: Int, i: Int) -> Int {
  require 0 <= i < block_size

  low = @low_bytes.get(block) else return -1
  high = @high_bytes.get(block - (@low_bytes.size - @high_bytes.size)) else return low[i]
  256 * Int(high[i]) + low[i]
}

// The number of one of the piece's pixels, or -1 if there's no such pixel.
pub spec fn Pixels.number_at(self, pixel: Int) -> Int {
  block = blocks_in(@runs).get(pixel.floor_div(block_size)) else return -1
  @number_in(block, pixel.floor_mod(block_size))
}

// Returns a block's pixels, as the items that their numbers stand for.
pub inline fn Pixels.block<T: Addable>(self, block: Size, meanings: [T]) -> [T; block_size] {
  claim every i in 0..block_size { meanings.get(@number_in(block, i)) == result[i] }

  var items: [T; block_size] = [0; block_size]
  low = @low_bytes[block]
  if @high_bytes.get(block - (@low_bytes.size - @high_bytes.size)) is some(high) {
    for i in 0..block_size { items[i] = meanings[256 * Int(high[i]) + low[i]] }
  } else {
    for i in 0..block_size { items[i] = meanings[low[i]] }
  }

  items
}

// The colors are in the order that they first appear. The checksum is that of the raw pixels.
pub data Piece { colors: List<Color>, pixels: Pixels, checksum: u32 }

// Whether each of the raster's pixels has a number that stands for exactly its color.
pub spec fn Piece.shows(self, raster: [u8], color_size: ColorSize) -> Bool {
  opaque

  every pixel in 0..raster.size / color_size {
    @colors.get(@pixels.number_at(pixel)) is some(color)
      and has_pixel(raster, pixel, color_size, color)
  }
}

pub simd fn Piece.of(raster: [u8], color_size: ColorSize) -> Piece {
  require raster.size % color_size == 0, raster.size <= piece_size * color_size
  claim result.shows(raster, color_size)

  var builder = Builder {}

  // The usual sizes get loops of their own, with the size as a constant.
  match color_size {
    1 => builder.add_blocks(raster, 1)
    3 => builder.add_blocks(raster, 3)
    4 => builder.add_blocks(raster, 4)
    else => builder.add_blocks(raster, color_size)
  }

  builder.add_rest(raster, color_size)

  // A copy has no spare room.
  Piece {
    colors: builder.numbers.keys(),
    pixels: copy builder.pixels,
    checksum: crc.crc32(0, raster),
  }
}

const block_slot_bits = 13
const color_slot_bits = 10

// A slot in either table holds one more than a number, or 0 if it's empty. A newcomer evicts
// whatever is there, which only costs a second copy of a block, or a look in the Map.
type Builder {
  pixels: Pixels = Pixels {},
  numbers: Map<Color, u16> = Map(),
  first_places: List<u16> = [],  // Where each kind of block first came, counting in blocks.
  recent_blocks: [u16; 1 << block_slot_bits] = [0; 1 << block_slot_bits],
  recent_colors: [(Color, u32); 1 << color_slot_bits] = [(0, 0); 1 << color_slot_bits],
}
  claim every color, number in @numbers { @numbers.keys().get(number) == color }
  claim every recent in @recent_colors {
    recent.1 == 0 or @numbers.keys().get(recent.1 - 1) == recent.0
  }
  claim @pixels.high_bytes.size <= @pixels.low_bytes.size,
    @pixels.low_bytes.size == @first_places.size
  claim @pixels.high_bytes.is_empty() or @numbers.size > 256

spec fn Builder.color_in(self, block: Int, i: Int) -> Color? {
  require 0 <= i < block_size

  @numbers.keys().get(@pixels.number_in(block, i))
}

// Whether a kind of block has the colors of the raster's block at this place.
spec fn Builder.matches(self, block: Int, raster: [u8], place: Int, color_size: ColorSize) -> Bool {
  every i in 0..block_size {
    @color_in(block, i) is some(color)
      and has_pixel(raster, place * block_size + i, color_size, color)
  }
}

// Whether the runs stand for the raster's first `count` blocks.
spec fn Builder.has_blocks(self, count: Int, raster: [u8], color_size: ColorSize) -> Bool {
  blocks_in(@pixels.runs).size == count
    and every place, block in blocks_in(@pixels.runs) { @matches(block, raster, place, color_size) }
}

// Whether the blocks that were known before still have their colors.
spec fn Builder.keeps_blocks_of(self, before: Builder) -> Bool {
  every block in 0..before.first_places.size {
    every i in 0..block_size {
      before.color_in(block, i) is none or @color_in(block, i) == before.color_in(block, i)
    }
  }
}

inline fn Builder.add_blocks(edit self, raster: [u8], color_size: ColorSize) {
  proved require @pixels.runs.is_empty(), @first_places.is_empty()
  claim @has_blocks(raster.size / (block_size * color_size), raster, color_size)

  size = block_size * color_size
  var block: Size = 0
  for place in 0..raster.size / size {
    invariant @has_blocks(place, raster, color_size)
    invariant every kind, first in @first_places { @matches(kind, raster, first, color_size) }
    invariant place == 0 or @matches(block, raster, place - 1, color_size)

    bytes = raster.chunk(place, size)
    if place == 0 or not are_same(bytes, raster.chunk(place - 1, size)) {
      slot = hash(bytes) >> (64 - block_slot_bits)
      known = Int(@recent_blocks[slot]) - 1
      if known >= 0 and are_same(bytes, raster.chunk(@first_places[known], size)) {
        block = known
      } else {
        block = @new_block(raster, place, color_size)
        @recent_blocks[slot] = u16(block + 1)
      }
    }

    @add_to_runs(block)
  }
}

// Adds the pixels after the last whole block, repeated to fill one.
inline fn Builder.add_rest(edit self, raster: [u8], color_size: ColorSize) {
  spec whole_blocks = raster.size / (block_size * color_size)
  proved require raster.size % color_size == 0, @has_blocks(whole_blocks, raster, color_size)
  claim every pixel in 0..raster.size / color_size {
    @numbers.keys().get(@pixels.number_at(pixel)) is some(color)
      and has_pixel(raster, pixel, color_size, color)
  }

  rest = raster.last_items(raster.size % (block_size * color_size))
  prove raster.size / color_size == whole_blocks * block_size + rest.size / color_size

  if rest.is_empty() { return }
  filled = rest.repeat(block_size)
  block = @new_block(filled, 0, color_size)
  prove filled[..rest.size] == raster[whole_blocks * block_size * color_size..]
  prove every i in 0..rest.size / color_size {
    @color_in(block, i) is some(color)
      and has_pixel(raster, whole_blocks * block_size + i, color_size, color)
  }

  @add_to_runs(block)
}

inline fn Builder.add_to_runs(edit self, block: Size) {
  claim blocks_in(@pixels.runs) == blocks_in(old @pixels.runs) + [block]

  if edit @pixels.runs.last() is some(run)
      and run.block() == block
      and run.repeats() < max_repeats {
    run.packed += 1
  } else {
    @pixels.runs.push(Run { packed: u16(block * max_repeats) })
  }
}

inline fn Builder.new_block(edit self, raster: [u8], place: Size, color_size: ColorSize) -> Size {
  proved require (place + 1) * block_size * color_size <= raster.size
  claim @matches(result, raster, place, color_size), @keeps_blocks_of(old self)
  claim result == old @first_places.size, @first_places == old @first_places + [u16(place)]
  claim @pixels.runs == old @pixels.runs

  var low = [u8(0); block_size], high = [u8(0); block_size]
  for i in 0..block_size {
    invariant every done in 0..i {
      @numbers.keys().get(256 * Int(high[done]) + low[done]) is some(color)
        and has_pixel(raster, place * block_size + done, color_size, color)
    }

    number = @number_of(color_at(raster, place * block_size + i, color_size))
    (low[i], high[i]) = (u8(number % 256), u8(number / 256))
  }

  @pixels.low_bytes.push(low)
  if @numbers.size > 256 { @pixels.high_bytes.push(high) }
  @first_places.push(u16(place))
  @first_places.size - 1
}

inline fn Builder.number_of(edit self, color: Color) -> u32 {
  claim @numbers.keys().get(result) == color
  claim (old @numbers).keys().is_prefix_of(@numbers.keys())

  edit recent = @recent_colors[(color *% multiplier) >> (64 - color_slot_bits)]
  if recent.0 != color or recent.1 == 0 {
    recent = (color, u32(@numbers.get_or_insert(color, u16(@numbers.size))) + 1)
  }

  recent.1 - 1
}

const multiplier: u64 = 0x9e37_79b9_7f4a_7c15

inline fn hash(block: [u8]) -> u64 {
  var sum = u64(0)
  for at in 0..block.size by 8 {
    sum = sum.rotate_left(23) +% block.load_le64(at) *% multiplier
  }

  sum *% multiplier
}

// This has no early exit, so that it can be vectorized.
inline fn are_same(first: [u8], second: [u8]) -> Bool {
  require first.size == second.size
  claim result == (first == second)

  var differences = u8(0)
  for at in 0..first.size { differences |= first[at] ^ second[at] }
  differences == 0
}
