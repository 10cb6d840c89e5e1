// Compresses a zlib stream in stretches. Each only needs the bytes before it, so a caller can try
// several versions of one, and keep the shortest.
import cursor/low_bits { Writer }
import ./blocks { Token }
import ./format { window_size }

// DEFLATE with the full window. After the last stretch comes the Adler-32 of them all.
pub const header: [u8; 2] = [0x78, 0x9c]

const tokens_in_block = 1 << 14
const min_length = 4
const max_length = 258
const hash_bits = 15

// Noise has no matches to find. For each `patience` literals in a row, one more byte is passed over
// between searches, up to the limit.
const patience = 32
const max_step = 8

// Compresses the bytes from `start` on, but gives up once the result is larger than `max_size`. A
// match is always looked for at the likely distance, such as that of the row above.
pub fn compress(
  bytes: [u8],
  start: Size,
  likely_distance: Size,
  is_last: Bool,
  max_size: Int,
) -> List<u8>? {
  claim never panics
  claim if result is none { max_size < Size.largest() }

  var finder = Finder.new(max(start - window_size, 0), likely_distance)
  var out = Writer.new(), tokens = List<Token>(), at = start, last_match_end = start
  var distance_bits = 0  // The tokens' distances need this many, whatever their codes.
  while at < bytes.size {
    invariant tokens.size < tokens_in_block or at >= bytes.size
    invariant 0 <= distance_bits <= 16 * tokens.size

    found = finder.longest(bytes, at)
    if found.length >= min_length {
      tokens.push(:repeat(u16(found.length), u16(found.distance)))
      at += found.length
      last_match_end = at
      distance_bits += max(found.distance.bit_width() - 2, 0)
    } else {
      literals = bytes[at..].first_items(min(1 + (at - last_match_end) / patience, max_step))
      for byte in literals { tokens.push(:literal(byte)) }
      at += literals.size
    }

    if tokens.size >= tokens_in_block and at < bytes.size {
      blocks.write(tokens, false, edit out)
      tokens.clear()
      distance_bits = 0
    }

    if out.out.size + distance_bits / 8 > max_size { return none }
  }

  blocks.write(tokens, is_last, edit out)
  if not is_last { blocks.write_padding(edit out) }
  compressed = out.finish()
  if compressed.size <= max_size { compressed } else { none }
}

data Match { length: Size = 0, distance: Size = 0 }
  where length <= max_length, distance <= window_size, length > 0 or distance == 0

const long_key = 24
const medium_key = 8

// With few colors, thousands of places begin with the same few bytes. So places are chained by keys
// of three sizes, and a short key gets few tries, since the match that it finds may be as short.
type Finder {
  likely_distance: Size,
  long: Chains<long_key>,
  medium: Chains<medium_key>,
  short: Chains<min_length>,
}

fn Finder.new(first: Size, likely_distance: Size) -> Finder {
  Finder {
    likely_distance,
    long: Chains { added: first },
    medium: Chains { added: first },
    short: Chains { added: first },
  }
}

fn Finder.longest(edit self, bytes: [u8], at: Size) -> Match {
  proved require at <= bytes.size
  claim never panics
  claim at + result.length <= bytes.size

  @long.add_places(bytes, at)
  @medium.add_places(bytes, at)
  @short.add_places(bytes, at)

  var best = Match {}
  if 1 <= @likely_distance <= min(at, window_size) {
    best.improve(bytes, at - @likely_distance, at, bytes[at..].first_items(max_length))
  }

  @long.search(bytes, at, offset: 0, max_tries: 32, edit best)
  if best.length >= long_key {
    // A longer match also has the key that ends just past this one. After a run, that key is rare.
    @long.search(bytes, at, offset: best.length + 1 - long_key, max_tries: 64, edit best)
  } else {
    @medium.search(bytes, at, offset: 0, max_tries: 24, edit best)
    if best.length < medium_key { @short.search(bytes, at, offset: 0, max_tries: 2, edit best) }
  }

  // Adding every place would take most of a flat picture's time. A whole match's places have all
  // been seen before, so only the long key needs them, and only once if the match repeats itself.
  if best.length == max_length {
    end = at + max_length
    @long.added = max(end - best.distance, at)
    (@medium.added, @short.added) = (end - medium_key, end - medium_key)
  }

  best
}

// Chains the places whose first `key_size` bytes have the same hash, latest first. A link is one
// more than a place, or 0 at the end of a chain.
type Chains<key_size> {
  added: Size,
  latest: List<Size> = List.filled(1 << hash_bits, Size(0)),
  earlier: List<Size> = List.filled(window_size, Size(0)),
} where latest.size == 1 << hash_bits, earlier.size == window_size

inline fn Chains.add_places(edit self, bytes: [u8], end: Size) {
  for place in @added..min(end, bytes.size + 1 - key_size) {
    edit latest = @latest[hash(bytes[place..place + key_size])]
    @earlier[place % window_size] = latest
    latest = place + 1
  }

  @added = end
}

// Tries the matches that have the same key as the wanted bytes have at this offset.
inline fn Chains.search(
  self,
  bytes: [u8],
  at: Size,
  offset: Size,
  max_tries: Size,
  edit best: Match,
) {
  wanted = bytes[at..].first_items(max_length)
  key = wanted.slice(offset, offset + key_size) else return

  var link = @latest[hash(key)]
  for _ in 0..max_tries {
    place = link - 1 - offset
    if not (max(at - window_size, 0) <= place < at) { break }
    best.improve(bytes, place, at, wanted)
    if best.length == wanted.size { break }
    link = @earlier[(place + offset) % window_size]
  }
}

inline fn hash(key: [u8]) -> u64 {
  var mixed = u64(0)
  for word in key.chunks(8) {
    mixed = (mixed.rotate_left(32) ^ word.load_le64_padded()) *% 0x9e37_79b9_7f4a_7c15
  }

  mixed >> (64 - hash_bits)
}

// Of two that are as long, the nearer one takes fewer bits.
inline fn Match.improve(edit self, bytes: [u8], place: Size, at: Size, wanted: [u8]) {
  distance = at - place
  needed = if distance < @distance { @length } else { @length + 1 }
  if needed > wanted.size or bytes[place + needed - 1] != wanted[needed - 1] { return }

  length = wanted.common_prefix(bytes[place..]).size
  if length >= needed { self = Match { length, distance } }
}
