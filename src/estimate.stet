// Learns how often a bit is true.
import ./arithmetic { Chance, Coder }

// An estimate is the average of the bits that it has seen. After this many, it starts to forget.
const memory = 255

type Seen = u16 where it <= memory

// How far an estimate moves toward a bit, in 65,536ths, by how many bits it has seen.
const steps: List<u16> = List.filled_by(memory + 1, seen => u16(2 * 65536 / (2 * seen + 3)))

// The fraction has 32 bits, so that small steps aren't rounded away near certainty.
pub type Estimate { fraction: u32 = 1 << 31, seen: Seen = 0 }

pub inline fn Estimate.new() -> Estimate { Estimate {} }

pub inline fn Estimate.chance(self) -> Chance { u16(@fraction >> 16) }

pub inline fn Estimate.learn(edit self, bit: Bool) {
  step = u64(steps[@seen])
  if bit {
    @fraction += u32((u64(~@fraction) * step) >> 16)
  } else {
    @fraction -= u32((u64(@fraction) * step) >> 16)
  }

  if @seen < memory { @seen += 1 }
}

// Codes a bit by this estimate alone, and learns from it.
pub inline fn Estimate.code(edit self, edit coder: any Coder, bit: Bool) -> Bool {
  coded = coder.code(@chance(), bit)
  @learn(coded)
  coded
}
