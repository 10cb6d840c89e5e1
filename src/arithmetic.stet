// A binary arithmetic coder with a 32-bit interval and no carries.
//
// Each bit narrows the interval to the part that stands for it. Whenever both ends have the same
// top byte, that byte is settled, and is shifted out.
part proofs/arithmetic

// The chance that a bit is true, in 65,536ths. Even 0 leaves a true bit some room.
pub type Chance = u16

// The model is written once, against this trait, so packing and unpacking can't drift apart.
pub trait Coder: Copy {
  const is_encoder: Bool

  // An encoder writes `bit` and returns it. A decoder ignores `bit`, and returns the one it reads.
  code(edit self, chance: Chance, bit: Bool) -> Bool

  // An encoder adds what its bits have cost since the last charge to one of the accounts.
  charge(edit self, edit accounts: [Cost], account: Size)

  // How many bytes of its input a decoder has yet to look at. It's negative once that has run out.
  bytes_unseen(self) -> Int
}

// Both ends are inclusive.
type Interval { low: u32 = 0, high: u32 = 0xffff_ffff } where low <= high

// The last value that stands for a true bit.
inline fn Interval.split(self, chance: Chance) -> u32 {
  claim @low <= result <= @high

  // Both bits have room, so a wrong prediction costs space and never a pixel.
  claim if @low < @high { result < @high }

  @low + u32((u64(@high - @low) * u64(chance)) >> 16)
}

inline fn Interval.narrow(edit self, split: u32, bit: Bool) {
  require @low <= split < @high

  if bit { @high = split } else { @low = split + 1 }
}

inline fn Interval.is_top_byte_settled(self) -> Bool { (@low ^ @high) >> 24 == 0 }

// The bits in which the two ends agree. A shift always loses some, so shifting comes to an end.
spec fn Interval.shared_bits(self) -> u32 { ~(@low ^ @high) }

inline fn Interval.shift(edit self) -> u8 {
  require @is_top_byte_settled()
  claim @shared_bits() < (old self).shared_bits()

  settled = u8(@low >> 24)
  (@low, @high) = (@low <<% 8, (@high <<% 8) | 0xff)
  settled
}

pub type Encoder { interval: Interval, output: List<u8>, charged: Int = 0 }
  where interval.low < interval.high

pub fn Encoder.new() -> Encoder { Encoder { interval: Interval {}, output: [] } }

pub Encoder is Coder {
  is_encoder = true

  inline fn code(edit self, chance: Chance, bit: Bool) -> Bool {
    claim terminates

    @interval.narrow(@interval.split(chance), bit)
    while @interval.is_top_byte_settled() {
      decreases @interval.shared_bits()

      @output.push(@interval.shift())
    }

    bit
  }

  inline fn charge(edit self, edit accounts: [Cost], account: Size) {
    cost = @cost()
    accounts[account] += i32(cost - @charged)
    @charged = cost
  }

  inline fn bytes_unseen(self) -> Int { 0 }
}

// Costs are in 256ths of a bit. A region has 256 pixels, and each takes at most 51 coded bits of
// at most 32 real ones, so its cost fits with room to spare.
pub type Cost = i32
pub const cost_of_bit = 256

// The base-2 logarithms of the numbers from 1 to 2, in steps of a 256th.
const logarithms: List<u8> = List.filled_by(256, step => {
  u8((256.0 * (1.0 + F64(step) / 256.0).log2()).to_int_clamped(0, 255))
})

// What the bits so far have cost: the bytes that are settled, and the interval's shrinkage.
pub inline fn Encoder.cost(self) -> Int {
  range = @interval.high - @interval.low
  zeros = range.leading_zeros()
  fraction = u8.wrap((range << zeros) >> 23)
  cost_of_bit * (8 * @output.size + zeros + 1) - logarithms[fraction]
}

// Charges the bits so far to no account.
pub fn Encoder.write_off(edit self) { @charged = @cost() }

// Hands over the bytes that are settled. They no longer count in the cost.
pub fn Encoder.take_settled(edit self) -> List<u8> {
  @charged -= 8 * cost_of_bit * @output.size
  replace(edit @output, [])
}

// One more byte is enough to point inside the interval, since a decoder supplies zeros after it.
pub fn Encoder.finish(take self) -> List<u8> {
  var output = take @output
  output.push(u8(@interval.high >> 24))
  output
}

// A decoder holds four bytes at a time, so it ends this far past its input's last byte.
pub const lookahead = 3

pub type Decoder { interval: Interval, value: u32, input: [u8], pub readonly position: Int }
  where interval.low < interval.high, 0 <= position <= input.size + lookahead + 1

pub fn Decoder.new(input: [u8]) -> Decoder {
  var value = u32(0)
  for at in 0..=lookahead { value = (value <<% 8) | u32(input.get(at) else 0) }
  Decoder { interval: Interval {}, value, input, position: lookahead + 1 }
}

pub Decoder is Coder {
  is_encoder = false

  inline fn code(edit self, chance: Chance, _bit: Bool) -> Bool {
    claim @position >= old @position, @input == old @input
    claim (old self).leads_to(chance, result, self)
    claim never panics
    claim terminates

    split = @interval.split(chance)
    bit = @value <= split
    @interval.narrow(split, bit)
    spec goal = refilled(@interval, @value, @input, @position)
    while @interval.is_top_byte_settled() {
      invariant refilled(@interval, @value, @input, @position) == goal
      decreases @interval.shared_bits()

      _ = @interval.shift()
      @value = (@value <<% 8) | u32(@input.get(@position) else 0)

      // One byte too many already shows that the input has run out.
      if @position <= @input.size + lookahead { @position += 1 }
    }

    bit
  }

  inline fn charge(edit self, edit _accounts: [Cost], _account: Size) {}

  inline fn bytes_unseen(self) -> Int { @input.size - @position }
}

// A decoder without its input, which is then free to grow.
pub type Paused { interval: Interval, value: u32, pub readonly position: Int }
  where interval.low < interval.high, position >= 0

pub fn Decoder.paused(self) -> Paused {
  Paused { interval: @interval, value: @value, position: @position }
}

pub fn Paused.resume(self, input: [u8]) -> Decoder {
  Decoder { interval: @interval, value: @value, input, position: @position }
}
