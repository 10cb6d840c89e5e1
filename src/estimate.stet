// Learns how often a bit is true.
import ./arithmetic { Chance, Coder }

// An estimate is the average of the bits that it has seen. After this many, it starts to forget.
const memory = 127

// How far an estimate moves toward a bit, in 65,536ths, by how many bits it has seen.
const steps: List<u16> = List.filled_by(memory + 1, seen => u16(2 * 65536 / (2 * seen + 3)))

// The low 7 bits count the bits seen, and the other 25 are the chance. That's finer than the coder
// needs, so that small steps aren't rounded away near certainty.
pub type Estimate { state: u32 }

const count_bits = 7
const certain = (1 << (32 - count_bits)) - 1

pub inline fn Estimate.new() -> Estimate { Estimate { state: 1 << 31 } }

pub inline fn Estimate.chance(self) -> Chance { u16(@state >> 16) }

pub inline fn Estimate.learn(edit self, bit: Bool) {
  (fraction, seen) = (Int(@state >> count_bits), Int(@state & memory))
  moved = if bit {
    fraction + (((certain - fraction) * steps[seen]) >> 16)
  } else {
    fraction - ((fraction * steps[seen]) >> 16)
  }

  @state = u32((moved << count_bits) + min(seen + 1, memory))
}

// Codes a bit by this estimate alone, and learns from it.
pub inline fn Estimate.code(edit self, edit coder: any Coder, bit: Bool) -> Bool {
  coded = coder.code(@chance(), bit)
  @learn(coded)
  coded
}
