// Finds the longest earlier copy of the bytes at a place, or one that's nearly as long.
import ./format { window_size }

// A shorter match isn't worth using, and DEFLATE has no code for a longer one.
const min_length = 4
const max_length = 258

pub data Match { length: Size = 0, distance: Size = 0 }
  where length <= max_length, distance <= window_size, length > 0 or distance == 0

pub inline fn Match.is_worth_using(self) -> Bool { @length >= min_length }

// With few colors, thousands of places begin with the same few bytes. So places are chained by keys
// of three sizes.
const long_key = 24
const medium_key = 8
const short_key = min_length

// How many places of a chain are tried. A short key gets few, since the match that it finds may be
// as short. Changing these, or the keys, changes the bytes of the PNGs that are written.
const long_tries = 32
const medium_tries = 24
const short_tries = 2
const lengthening_tries = 64

const hash_bits = 15

pub type Finder {
  likely_distance: Size,
  long: Chains<long_key>,
  medium: Chains<medium_key>,
  short: Chains<short_key>,
}

// It looks for matches for the places from `start` on, and always tries the likely distance.
pub fn Finder.new(start: Size, likely_distance: Size) -> Finder {
  first = max(start - window_size, 0)
  Finder {
    likely_distance,
    long: Chains.new(first),
    medium: Chains.new(first),
    short: Chains.new(first),
  }
}

// The next call has to be for a place after this one, and after the match if that's used.
pub fn Finder.longest(edit self, bytes: [u8], at: Size) -> Match {
  proved require at <= bytes.size
  claim never panics
  claim at + result.length <= bytes.size

  @long.add_places(bytes, at)
  @medium.add_places(bytes, at)
  @short.add_places(bytes, at)

  var best = Match {}
  if 1 <= @likely_distance <= min(at, window_size) {
    best.improve(bytes, at - @likely_distance, at, bytes[at..].first_items(max_length))
  }

  @long.search(bytes, at, offset: 0, max_tries: long_tries, edit best)
  if best.length >= long_key {
    // A longer match also has the key that ends just past this one. After a run, that key is rare.
    offset = best.length + 1 - long_key
    @long.search(bytes, at, offset, max_tries: lengthening_tries, edit best)
  } else {
    @medium.search(bytes, at, offset: 0, max_tries: medium_tries, edit best)
    if best.length < medium_key {
      @short.search(bytes, at, offset: 0, max_tries: short_tries, edit best)
    }
  }

  if best.length == max_length { @pass_over(at, best) }
  best
}

// Adding every place would take most of a flat picture's time. A whole match's places have all been
// seen before, so only the long key needs them, and only once if the match repeats itself.
inline fn Finder.pass_over(edit self, at: Size, whole: Match) {
  end = at + max_length
  @long.skip_to(max(end - whole.distance, at))
  @medium.skip_to(end - medium_key)
  @short.skip_to(end - medium_key)
}

// Chains the places whose first `key_size` bytes have the same hash, latest first. A link is one
// more than a place, or 0 at the end of a chain.
type Chains<key_size> {
  next_place: Size,  // The places before this one have been added or skipped.
  latest: List<Size> = List.filled(1 << hash_bits, Size(0)),
  earlier: List<Size> = List.filled(window_size, Size(0)),
} where latest.size == 1 << hash_bits, earlier.size == window_size

inline fn Chains.new<key_size>(first_place: Size) -> Chains<key_size> {
  Chains { next_place: first_place }
}

inline fn Chains.skip_to(edit self, place: Size) { @next_place = place }

inline fn Chains.add_places(edit self, bytes: [u8], end: Size) {
  for place in @next_place..min(end, bytes.size + 1 - key_size) {
    edit latest = @latest[hash(bytes[place..place + key_size])]
    @earlier[place % window_size] = latest
    latest = place + 1
  }

  @next_place = end
}

// Tries the matches that have the same key as the wanted bytes have at this offset.
inline fn Chains.search(
  self,
  bytes: [u8],
  at: Size,
  offset: Size,
  max_tries: Size,
  edit best: Match,
) {
  wanted = bytes[at..].first_items(max_length)
  key = wanted.slice(offset, offset + key_size) else return

  var link = @latest[hash(key)]
  for _ in 0..max_tries {
    place = link - 1 - offset
    if not (max(at - window_size, 0) <= place < at) { break }
    best.improve(bytes, place, at, wanted)
    if best.length == wanted.size { break }
    link = @earlier[(place + offset) % window_size]
  }
}

inline fn hash(key: [u8]) -> u64 {
  var mixed = u64(0)
  for word in key.chunks(8) {
    mixed = (mixed.rotate_left(32) ^ word.load_le64_padded()) *% 0x9e37_79b9_7f4a_7c15
  }

  mixed >> (64 - hash_bits)
}

// Of two that are as long, the nearer one takes fewer bits.
inline fn Match.improve(edit self, bytes: [u8], place: Size, at: Size, wanted: [u8]) {
  distance = at - place
  needed = if distance < @distance { @length } else { @length + 1 }
  if needed > wanted.size or bytes[place + needed - 1] != wanted[needed - 1] { return }

  length = wanted.common_prefix(bytes[place..]).size
  if length >= needed { self = Match { length, distance } }
}
