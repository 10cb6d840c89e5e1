// Compresses a zlib stream in stretches. Each only needs the bytes before it, so a caller can try
// several versions of one, and keep the shortest.
import cursor/low_bits { Writer }
import ./blocks { Token }
import ./format { window_size }

// DEFLATE with the full window. After the last stretch comes the Adler-32 of them all.
pub const header: [u8; 2] = [0x78, 0x9c]

const tokens_in_block = 1 << 14
const min_length = 4
const max_length = 258
const hash_bits = 15

// How many earlier places are tried for a match.
const max_tries = 512

// Compresses the bytes from `start` on. A match is always looked for at the likely distance, such
// as that of the row above.
pub fn compress(bytes: [u8], start: Size, likely_distance: Size, is_last: Bool) -> List<u8> {
  claim never panics

  var finder = Finder { added: max(start - window_size, 0), likely_distance }
  var out = Writer.new(), tokens = List<Token>(), at = start
  while at < bytes.size {
    invariant tokens.size < tokens_in_block or at >= bytes.size

    var found = finder.longest(bytes, at)

    // A literal is worth its cost if a longer match starts just after it.
    while min_length <= found.length < max_length {
      next = finder.longest(bytes, at + 1)
      if next.length <= found.length { break }
      tokens.push(:literal(bytes[at]))
      at += 1
      found = next
    }

    if found.length >= min_length {
      tokens.push(:repeat(u16(found.length), u16(found.distance)))
      at += found.length
    } else {
      tokens.push(:literal(bytes[at]))
      at += 1
    }

    if tokens.size >= tokens_in_block and at < bytes.size {
      blocks.write(tokens, false, edit out)
      tokens.clear()
    }
  }

  blocks.write(tokens, is_last, edit out)
  if not is_last { blocks.write_padding(edit out) }
  out.finish()
}

data Match { length: Size = 0, distance: Size = 0 }
  where length <= max_length, distance <= window_size, length > 0 or distance == 0

// Chains the places whose first bytes have the same hash, latest first. A link is one more than a
// place, or 0 at the end of a chain.
type Finder {
  added: Size,
  likely_distance: Size,
  latest: List<Size> = List.filled(1 << hash_bits, Size(0)),
  earlier: List<Size> = List.filled(window_size, Size(0)),
} where latest.size == 1 << hash_bits, earlier.size == window_size

fn Finder.longest(edit self, bytes: [u8], at: Size) -> Match {
  proved require at <= bytes.size
  claim never panics
  claim at + result.length <= bytes.size

  wanted = bytes[at..].first_items(max_length)
  var best = Match {}
  if wanted.size < min_length { return best }

  @add_places(bytes, at)
  if 1 <= @likely_distance <= min(at, window_size) {
    best.improve(bytes, at - @likely_distance, at, wanted)
  }

  var link = @latest[hash(bytes, at)]
  for _ in 0..max_tries {
    place = link - 1
    if not (max(at - window_size, 0) <= place < at) { break }
    best.improve(bytes, place, at, wanted)
    if best.length == wanted.size { break }
    link = @earlier[place % window_size]
  }

  best
}

inline fn Finder.add_places(edit self, bytes: [u8], end: Size) {
  for place in @added..end {
    edit latest = @latest[hash(bytes, place)]
    @earlier[place % window_size] = latest
    latest = place + 1
  }

  @added = end
}

inline fn hash(bytes: [u8], at: Size) -> u32 {
  (bytes.load_le32(at) *% 0x9e37_79b1) >> (32 - hash_bits)
}

// Of two that are as long, the nearer one takes fewer bits.
inline fn Match.improve(edit self, bytes: [u8], place: Size, at: Size, wanted: [u8]) {
  distance = at - place
  needed = if distance < @distance { @length } else { @length + 1 }
  if needed > wanted.size or bytes[place + needed - 1] != wanted[needed - 1] { return }

  length = wanted.common_prefix(bytes[place..]).size
  if length >= needed { self = Match { length, distance } }
}
