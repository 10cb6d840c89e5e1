// Compresses a zlib stream in stretches. Each only needs the bytes before it, so a caller can try
// several versions of one, and keep the shortest.
import cursor/low_bits { Writer }
import ./blocks { Token }
import ./finder { Finder, Match }

// DEFLATE with the full window. After the last stretch comes the Adler-32 of them all.
pub const header: [u8; 2] = [0x78, 0x9c]

// The stretch is the bytes from `start` on. By default it's a whole stream's.
pub data Stretch {
  bytes: [u8],
  start: Size = 0,
  likely_distance: Size = 0,  // A match is always looked for this far back, such as a row's size.
  is_last: Bool = true,
}

// No list of bytes is larger than this.
pub const no_limit = Size.largest()

// It's none if the result would be larger than `max_size`, and it stops as soon as it can tell.
pub fn compress(stretch: Stretch, max_size: Int = no_limit) -> List<u8>? {
  claim never panics

  // So a caller that keeps raising its limit gets a result in the end.
  claim if max_size >= no_limit { result is not none }

  Stretch { bytes, start, likely_distance, is_last } = stretch
  var finder = Finder.new(start, likely_distance), output = BlockWriter {}
  var at = start, last_match_end = start
  while at < bytes.size {
    found = finder.longest(bytes, at)
    if found.is_worth_using() {
      output.add_match(found)
      at += found.length
      last_match_end = at
    } else {
      literals = bytes[at..].first_items(step_after(at - last_match_end))
      output.add_literals(literals)
      at += literals.size
    }

    if output.least_size() > max_size { return none }
  }

  compressed = output.finish(is_last)
  if compressed.size <= max_size { compressed } else { none }
}

// Noise has no matches to find. For each `patience` literals in a row, one more byte is passed over
// between searches, up to the limit.
const patience = 32
const max_step = 8

inline fn step_after(literals_in_a_row: Size) -> Size {
  min(1 + literals_in_a_row / patience, max_step)
}

const tokens_in_block = 1 << 14

// The blocks that have been written, and the tokens that wait for the next one.
type BlockWriter {
  written: Writer = Writer.new(),
  tokens: List<Token> = [],
  distance_bits: Int = 0,  // The tokens' distances need this many, whatever their codes.
}
  claim @tokens.size < tokens_in_block + max_step, 0 <= @distance_bits <= 16 * @tokens.size

inline fn BlockWriter.add_match(edit self, found: Match) {
  @end_block_if_full()
  @tokens.push(:repeat(u16(found.length), u16(found.distance)))
  @distance_bits += max(found.distance.bit_width() - 2, 0)
}

inline fn BlockWriter.add_literals(edit self, literals: [u8]) {
  proved require literals.size <= max_step

  @end_block_if_full()
  for byte in literals { @tokens.push(:literal(byte)) }
}

inline fn BlockWriter.end_block_if_full(edit self) {
  if @tokens.size < tokens_in_block { return }
  blocks.write(@tokens, false, edit @written)
  @tokens.clear()
  @distance_bits = 0
}

// The result will have at least this many bytes.
inline fn BlockWriter.least_size(self) -> Int { @written.out.size + @distance_bits / 8 }

fn BlockWriter.finish(take self, is_last: Bool) -> List<u8> {
  var written = take @written
  blocks.write(@tokens, is_last, edit written)
  if not is_last { blocks.write_padding(edit written) }
  written.finish()
}
