// Compresses a zlib stream in stretches. Each only needs the bytes before it, so a caller can try
// several versions of one, and keep the shortest.
import cursor/low_bits { Writer }
import ./blocks { Token }
import ./finder { Finder, min_length }

// DEFLATE with the full window. After the last stretch comes the Adler-32 of them all.
pub const header: [u8; 2] = [0x78, 0x9c]

const tokens_in_block = 1 << 14

// Noise has no matches to find. For each `patience` literals in a row, one more byte is passed over
// between searches, up to the limit.
const patience = 32
const max_step = 8

// Compresses the bytes from `start` on, but gives up once the result is larger than `max_size`. A
// match is always looked for at the likely distance, such as that of the row above.
pub fn compress(
  bytes: [u8],
  start: Size,
  likely_distance: Size,
  is_last: Bool,
  max_size: Int,
) -> List<u8>? {
  claim never panics
  claim if result is none { max_size < Size.largest() }

  var finder = Finder.new(start, likely_distance)
  var out = Writer.new(), tokens = List<Token>(), at = start, last_match_end = start
  var distance_bits = 0  // The tokens' distances need this many, whatever their codes.
  while at < bytes.size {
    invariant tokens.size < tokens_in_block or at >= bytes.size
    invariant 0 <= distance_bits <= 16 * tokens.size

    found = finder.longest(bytes, at)
    if found.length >= min_length {
      tokens.push(:repeat(u16(found.length), u16(found.distance)))
      at += found.length
      last_match_end = at
      distance_bits += max(found.distance.bit_width() - 2, 0)
    } else {
      literals = bytes[at..].first_items(min(1 + (at - last_match_end) / patience, max_step))
      for byte in literals { tokens.push(:literal(byte)) }
      at += literals.size
    }

    if tokens.size >= tokens_in_block and at < bytes.size {
      blocks.write(tokens, false, edit out)
      tokens.clear()
      distance_bits = 0
    }

    if out.out.size + distance_bits / 8 > max_size { return none }
  }

  blocks.write(tokens, is_last, edit out)
  if not is_last { blocks.write_padding(edit out) }
  compressed = out.finish()
  if compressed.size <= max_size { compressed } else { none }
}
