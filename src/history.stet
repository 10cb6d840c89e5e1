// Remembers which colors followed each neighborhood before.
//
// It's a hash table with one neighborhood in each slot. A newcomer evicts whatever is there, so
// memory stays fixed, and a collision only costs a worse guess.
import ./numbers { Unsigned }

const slot_bits = 16

// Whether the latest color was right on each of the last three visits, after a leading 1. It's 0
// for a neighborhood that hasn't been seen.
pub type Record = u8 where it < 16

pub data Followers<N: Unsigned> {
  latest: N = 0,
  earlier: N = 0,  // The last color that differed from `latest`, or else `latest` again.
  record: Record = 0,
  streak: u8 = 0,  // How many times in a row the latest color has been right, up to 255.
  tag: u16 = 0,    // More bits of the key, to tell apart neighborhoods that share a slot.
}

pub const stance_count = 48

// What the followers have to say about a candidate: where it stands, and how reliable they've been.
pub inline fn Followers.stance(self, color: N) -> Size {
  claim result < stance_count

  standing = if color == @latest { 0 } else if color == @earlier { 1 } else { 2 }
  if @record == 0 { 0 } else { 3 * Int(@record) + standing }
}

pub type History<N: Unsigned> { slots: List<Followers<N>> } where slots.size == 1 << slot_bits

pub fn History.new<N: Unsigned>() -> History<N> {
  History { slots: List.filled(1 << slot_bits, Followers {}) }
}

pub inline fn History.followers(self, key: u64) -> Followers<N> {
  found = @slots[slot_of(key)]
  if found.tag == tag_of(key) { found } else { Followers {} }
}

pub inline fn History.learn(edit self, key: u64, color: N) {
  before = @followers(key)
  is_repeat = before.latest == color
  @slots[slot_of(key)] = if before.record == 0 {
    Followers { latest: color, earlier: color, record: 1, tag: tag_of(key) }
  } else {
    outcomes = 2 * before.record + u8(Int(is_repeat))
    Followers {
      latest: color,
      earlier: if is_repeat { before.earlier } else { before.latest },
      record: if outcomes < 16 { outcomes } else { 8 + outcomes % 8 },
      streak: if is_repeat { before.streak.saturating_add(1) } else { 0 },
      tag: before.tag,
    }
  }
}

// Folds one more number into a key. The top bits are the well-mixed ones.
pub inline fn extend_key(key: u64, number: u32) -> u64 {
  (key.rotate_left(23) +% u64(number) +% 1) *% 0x9e37_79b9_7f4a_7c15
}

pub inline fn key_of(colors: [any Unsigned]) -> u64 {
  var key = u64(0)
  for color in colors { key = extend_key(key, color.widened()) }
  key
}

inline fn slot_of(key: u64) -> Size { Int(key >> (64 - slot_bits)) }

inline fn tag_of(key: u64) -> u16 { u16.wrap(key >> (48 - slot_bits)) }
