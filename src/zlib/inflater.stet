// Decompresses a zlib stream as it arrives, and only as far ahead as it's asked to.
import cursor
import cursor/low_bits
import ./format { Range, end_of_block, window_size }
import ./huffman { Length, Table }

must not panic

pub type Problem = broken | bad_checksum

// Enough output that starting and stopping cost next to nothing.
const batch_size = 1 << 16

type Stage = start | next_block | stored(left: Left) | coded(Codes) | trailer | ended
type Left = u16 where it >= 1

data Codes { literals: Table, distances: Table }

// It doesn't hold its input, so a copy is a cheap way to come back to a place in the stream.
pub type Inflater {
  bits_read: Size = 0,
  stage: Stage = :start,
  is_last_block: Bool = false,
  output: List<u8> = [],  // What a match can still reach, and then what's ready.
  taken: Size = 0,
  dropped_checksum: u32 = 1,
} where taken <= output.size

pub fn Inflater.new() -> Inflater { Inflater {} }

// The output that hasn't been skipped yet.
pub fn Inflater.ready(self) -> [u8] { @output[@taken..] }

pub fn Inflater.skip(edit self, count: Size) {
  require count <= @ready().size

  @taken += count
}

// Whether the stream has ended, with a right checksum.
pub fn Inflater.has_ended(self) -> Bool { @stage is :ended }

pub fn Inflater.has_read_all(self, input: [u8]) -> Bool { @bits_read == 8 * input.size }

// Removes the bytes that it has finished with from the start of the input.
pub fn Inflater.release(edit self, edit input: List<u8>) {
  count = min(@bits_read / 8, input.size)
  input.remove_range(0, count)
  @bits_read -= 8 * count
}

// Returns whether this many bytes are ready. If not, the stream has ended or needs more input,
// which the caller adds to the end of what it gave before.
pub fn Inflater.fill(edit self, input: [u8], wanted: u32) -> Bool fails Problem {
  claim terminates
  claim if succeeds { result == (@ready().size >= wanted) }

  if @ready().size >= wanted { return true }
  @drop_old_output()
  while @ready().size < wanted and not @has_ended() {
    decreases max(8 * input.size - @bits_read, 0)

    @step(input) catch cursor.Error(_) { break }
  }

  @ready().size >= wanted
}

fn Inflater.drop_old_output(edit self) {
  count = @taken - window_size
  if count < 4 * batch_size { return }
  @dropped_checksum = format.adler32(@dropped_checksum, @output[..count])
  @taken -= count
  @output.remove_range(0, count)
}

// If the input runs out, whatever was being read is left for the next call.
fn Inflater.step(edit self, input: [u8]) fails Problem | cursor.Error {
  claim if succeeds and not (old self).has_ended() { old @bits_read < @bits_read <= 8 * input.size }

  var bits = low_bits.reader(input)
  bits.skip(@bits_read)
  match @stage {
    :start => {
      check_header(edit bits)
      @stage = :next_block
    }
    :next_block => @start_block(edit bits)
    :stored(left) => {
      size = min(Int(left), max(bits.remaining() / 8, 1))
      start = bits.position / 8
      bits.skip(8 * size)
      @output.extend(input[start..start + size])
      @stage = @stored_stage(u16(left - size))
    }
    :coded(codes) => if decode(codes, edit bits, edit @output) { @stage = @after_block() }
    :trailer => {
      _ = bits.align()
      found = u32.wrap(bits.unsigned(32)).swap_bytes()
      if found != format.adler32(@dropped_checksum, @output) { fail Problem.bad_checksum }
      @stage = :ended
    }
    :ended => {}
  }

  @bits_read = bits.position
}

fn check_header(edit bits: low_bits.Reader) fails Problem | cursor.Error {
  method = bits.unsigned(8)
  flags = bits.unsigned(8)
  has_dictionary = (flags & 0x20) != 0
  if method % 16 != 8 or method / 16 > 7 or has_dictionary or (256 * method + flags) % 31 != 0 {
    fail Problem.broken
  }
}

fn Inflater.start_block(edit self, edit bits: low_bits.Reader) fails Problem | cursor.Error {
  @is_last_block = bits.unsigned(1) == 1
  @stage = match bits.unsigned(2) {
    0 => @stored_stage(read_stored_size(edit bits))
    1 => :coded(fixed_codes)
    2 => :coded(read_codes(edit bits))
    else => fail Problem.broken
  }
}

fn Inflater.after_block(self) -> Stage {
  if @is_last_block { :trailer } else { :next_block }
}

fn Inflater.stored_stage(self, left: u16) -> Stage {
  if left == 0 { @after_block() } else { :stored(left) }
}

fn read_stored_size(edit bits: low_bits.Reader) -> u16 fails Problem | cursor.Error {
  _ = bits.align()
  size = u16(bits.unsigned(16))
  if bits.unsigned(16) != ~size { fail Problem.broken }
  size
}

const fixed_codes = Codes {
  literals: Table.of(format.fixed_literal_lengths) else panic("the fixed code is complete"),
  distances: Table.of(format.fixed_distance_lengths) else panic("the fixed code is complete"),
}

fn read_codes(edit bits: low_bits.Reader) -> Codes fails Problem | cursor.Error {
  literal_count = 257 + bits.unsigned(5)
  distance_count = 1 + bits.unsigned(5)
  if literal_count > format.literal_symbols or distance_count > format.distance_symbols {
    fail Problem.broken
  }

  var description = List.filled(format.description_order.size, Length(0))
  for i in 0..4 + bits.unsigned(4) {
    description[format.description_order[i]] = u8(bits.unsigned(3))
  }

  lengths = read_lengths(table_of(description), literal_count + distance_count, edit bits)
  if lengths[end_of_block] == 0 { fail Problem.broken }
  Codes {
    literals: table_of(lengths[..literal_count]),
    distances: table_of(lengths[literal_count..]),
  }
}

fn table_of(lengths: [Length]) -> Table fails Problem {
  require lengths.size <= huffman.max_symbols

  Table.of(lengths) else fail :broken
}

fn read_lengths(description: Table, count: Size, edit bits: low_bits.Reader) -> List<Length>
    fails Problem | cursor.Error {
  claim if succeeds { result.size == count }

  var lengths = List<Length>()
  while lengths.size < count {
    symbol = read_symbol(description, edit bits)
    match symbol {
      0..=15 => lengths.push(u8(symbol))
      16 => {
        previous: Length = lengths.last() else fail Problem.broken
        lengths.grow_by(3 + bits.unsigned(2), previous)
      }
      17 => lengths.grow_by(3 + bits.unsigned(3), 0)
      else => lengths.grow_by(11 + bits.unsigned(7), 0)
    }
  }

  if lengths.size > count { fail Problem.broken }
  lengths
}

// Decodes a batch of symbols, or at least one, and returns whether the block has ended.
fn decode(codes: Codes, edit bits: low_bits.Reader, edit output: List<u8>) -> Bool
    fails Problem | cursor.Error {
  longest_match_bits = 48
  goal = output.size + batch_size
  loop {
    decreases bits.remaining()

    symbol = read_symbol(codes.literals, edit bits)
    if symbol == end_of_block { return true }
    if symbol < end_of_block {
      output.push(u8(symbol))
    } else {
      length = read_in_range(format.length_ranges, symbol - end_of_block - 1, edit bits)
      distance_symbol = read_symbol(codes.distances, edit bits)
      repeat(edit output, read_in_range(format.distance_ranges, distance_symbol, edit bits), length)
    }

    // Only the first symbol may run out of input, since all of a failed step is done again.
    if output.size >= goal or bits.remaining() < longest_match_bits { return false }
  }
}

inline fn read_symbol(code: Table, edit bits: low_bits.Reader) -> Size
    fails Problem | cursor.Error {
  (symbol, length) = code.find(bits.peek()) else fail Problem.broken
  bits.skip(length)
  symbol
}

inline fn read_in_range(ranges: [Range], symbol: Int, edit bits: low_bits.Reader) -> Int
    fails Problem | cursor.Error {
  range = ranges.get(symbol) else fail Problem.broken
  Int(range.first) + bits.unsigned(range.extra_bits)
}

// A match may overlap its own output, and then each copy can be twice as long as the last.
inline fn repeat(edit output: List<u8>, distance: Int, length: Int) fails Problem {
  proved require distance >= 1, length >= 0

  if distance > output.size { fail :broken }
  from = output.size - distance
  var to = output.size
  output.grow_by(length, 0)
  while to < output.size {
    count = min(to - from, output.size - to)
    output.copy_items(from, to, count)
    to += count
  }
}
