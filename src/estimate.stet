// Learns how often a bit is true.
import ./arithmetic { Chance, Coder }

// An estimate is the average of the bits that it has seen. After this many, it starts to forget.
const memory = 127

// A chance is kept finer than the coder needs, so that small steps aren't rounded away near
// certainty.
const chance_bits = 25
const certain = (1 << chance_bits) - 1

// The low 25 bits are the chance, and the top 7 count the bits seen.
pub type Estimate { state: u32 }

// How far an estimate moves toward a bit, in 65,536ths, by how many bits it has seen.
fn step(seen: Int) -> Int { 2 * 65536 / (2 * seen + 3) }

type Scale = Int where 0 <= it <= 65536
type Offset = Int where 0 <= it < 1 << 48

// Moving the chance and counting the bit come to `(state * scale + offset) >> 16`, where the scale
// depends on how many bits have been seen, and the offset on the new bit too.
data Lessons { scales: [Scale; memory + 1], offsets: [[Offset; memory + 1]; 2] }

const lessons = all_lessons()

fn all_lessons() -> Lessons {
  var all = Lessons { scales: [0; memory + 1], offsets: [[0; memory + 1]; 2] }
  for seen in 0..=memory {
    scale = 65536 - step(seen)
    recount = (min(seen + 1, memory) * 65536 - seen * scale) << chance_bits
    all.scales[seen] = scale
    all.offsets[0][seen] = recount + 65535  // This rounds a move down toward the old chance.
    all.offsets[1][seen] = recount + certain * step(seen)
  }

  all
}

pub inline fn Estimate.new() -> Estimate { Estimate { state: 1 << (chance_bits - 1) } }

pub inline fn Estimate.chance(self) -> Chance { u16.wrap(@state >> (chance_bits - 16)) }

// The chance in 4,096ths.
pub inline fn Estimate.rough_chance(self) -> Size { (Int(@state) >> (chance_bits - 12)) % 4096 }

pub inline fn Estimate.learn(edit self, bit: Bool) { @apply(@state >> chance_bits, bit) }

inline fn Estimate.apply(edit self, seen: Size, bit: Bool) {
  @state = u32((Int(@state) * lessons.scales[seen] + lessons.offsets[Int(bit)][seen]) >> 16)
}

// Codes a bit by this estimate alone, and learns from it.
pub inline fn Estimate.code(edit self, edit coder: any Coder, bit: Bool) -> Bool {
  if coder.code(@chance(), bit) {
    // Such a bit is mostly true, many times in a row, so each step shouldn't wait for a lookup.
    if @state >= memory << chance_bits { @apply(memory, true) } else { @learn(true) }
    true
  } else {
    @learn(false)
    false
  }
}
