// Remembers which colors followed each neighborhood before.
//
// It's a hash table with one neighborhood in each slot. A newcomer evicts whatever is there, so
// memory stays fixed, and a collision only costs a worse guess.
import ./numbers { Unsigned }

const slot_bits = 16

// Whether the latest color was right on each of the last three visits, after a leading 1. It's 0
// for a neighborhood that hasn't been seen. Past `perfect`, it counts further visits in a row.
pub type Record = u8 where it <= max_record

const perfect = 0b1111

// The streak that a perfect record stands for.
const perfect_streak = 3

// The model doesn't tell a longer streak from this one.
pub const longest_streak = 128
const max_record = perfect + longest_streak - perfect_streak

pub data Followers<N: Unsigned> {
  latest: N = 0,
  earlier: N = 0,  // The last color that differed from `latest`, or else `latest` again.
  record: Record = 0,
  tag: u16 = 0,  // More bits of the key, to tell apart neighborhoods that share a slot.
}

// Whether the latest color has been right this many times in a row.
pub inline fn Followers.has_streak(self, length: Int) -> Bool {
  require perfect_streak <= length <= longest_streak

  @record >= perfect + length - perfect_streak
}

pub inline fn Followers.long_streak(self) -> u8 {
  require @record >= perfect

  @record - (perfect - perfect_streak)
}

pub const stance_count = 48

pub type Stance = Int where 0 <= it < stance_count
type FirstStance = u8 where it <= 3 * perfect

// What a record comes to, so that the hot loop only has to look it up. `after` has the next
// record if the latest color is wrong, and if it's right. The padding makes it four bytes, so that
// finding one in the table takes a shift and not a multiplication.
data Reading { after: [Record; 2], first_stance: FirstStance, padding: u8 = 0 }

const readings: [Reading; max_record + 1] = all_readings()

fn all_readings() -> [Reading; max_record + 1] {
  var all = [Reading { after: [1, 1], first_stance: 0 }; max_record + 1]
  for record in 1..=max_record {
    recent = min(record, perfect)
    wrong = if recent < 8 { 2 * recent } else { 8 + 2 * recent % 8 }
    right = if record < perfect { wrong + 1 } else { min(record + 1, max_record) }
    all[record] = Reading { after: [u8(wrong), u8(right)], first_stance: u8(3 * recent) }
  }

  all
}

pub inline fn Followers.stance_on_latest(self) -> Stance { readings[@record].first_stance }

// What the followers have to say about a candidate: where it stands, and how reliable they've been.
pub inline fn Followers.stance(self, color: N) -> Stance {
  standing = if color == @latest { 0 } else if color == @earlier { 1 } else { 2 }
  if @record == 0 { 0 } else { Int(readings[@record].first_stance) + standing }
}

// The followers once this color has come.
pub inline fn Followers.after(self, color: N) -> Followers<N> {
  earlier = if @latest == color { @earlier } else { @latest }
  Followers {
    latest: color,
    earlier: if @record == 0 { color } else { earlier },
    record: readings[@record].after[Int(@latest == color)],
    tag: @tag,
  }
}

// The followers once the latest color has come again.
pub inline fn Followers.confirmed(self) -> Followers<N> {
  Followers { ..self, record: readings[@record].after[1] }
}

pub type History<N: Unsigned> { slots: [Followers<N>; 1 << slot_bits] }

pub inline fn History.new<N: Unsigned>() -> History<N> {
  History { slots: [Followers {}; 1 << slot_bits] }
}

// If the neighborhood hasn't been seen, its record is 0 and its colors mean nothing.
pub inline fn History.followers(self, key: u64) -> Followers<N> {
  found = @slots[slot_of(key)]
  Followers {
    ..found,
    record: if found.tag == tag_of(key) { found.record } else { 0 },
    tag: tag_of(key),
  }
}

pub inline fn History.put(edit self, key: u64, followers: Followers<N>) {
  @slots[slot_of(key)] = followers
}

pub inline fn History.prefetch(self, key: u64) { @slots.prefetch(slot_of(key)) }

// Folds one more number into a key. The top bits are the well-mixed ones.
pub inline fn extend_key(key: u64, number: u32) -> u64 {
  (key.rotate_left(23) +% u64(number) +% 1) *% 0x9e37_79b9_7f4a_7c15
}

inline fn slot_of(key: u64) -> Size { Int(key >> (64 - slot_bits)) }

pub inline fn tag_of(key: u64) -> u16 { u16.wrap(key >> (48 - slot_bits)) }
