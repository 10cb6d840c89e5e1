// Guesses a span's colors before it's decoded, as the ones that last came below the same two rows.
//
// A guess only lets the decoder work ahead. It's no part of the format, and a wrong one costs time.
import ./neighborhood { Patch, Span, reach }
import ./numbers { Unsigned }
import ./regions { region_side }

const slot_bits = 12

pub type Guesser<N: Unsigned> { tags: [u16; 1 << slot_bits], spans: [Span<N>; 1 << slot_bits] }

pub fn Guesser.new<N: Unsigned>() -> Box<Guesser<N>> {
  Box.of(Guesser { tags: [0; 1 << slot_bits], spans: [[0; region_side]; 1 << slot_bits] })
}

// An odd multiplier for each place in a span.
const factors = all_factors()

fn all_factors() -> [u32; region_side] {
  var all = [u32(0); region_side], power = u64(1)
  for edit factor in all {
    power *%= 0x9e37_79b9_7f4a_7c15
    factor = u32(power >> 32) | 1
  }

  all
}

pub inline fn key_of<N: Unsigned>(patch: Patch<N>) -> u32 {
  var terms = [u32(0); region_side], key = u32(0)
  for x in 0..region_side {
    column = patch.up1[reach + x].widened() +% (patch.up2[reach + x].widened() <<% 10)
    terms[x] = column *% factors[x]
  }

  for x in 0..region_side { key +%= terms[x] }
  key
}

// Puts a guess in the patch, and returns whether there's any ground for it.
pub inline fn Guesser.guess(self, key: u32, is_checkered: Bool, edit patch: Patch<N>) -> Bool {
  if @tags[slot_of(key)] == u16.wrap(key) {
    patch.set_span(@spans[slot_of(key)])
    return true
  }

  // Checkered shading mostly repeats the row that's a period above.
  if is_checkered {
    patch.row[reach..reach + region_side].copy_from(patch.up4[reach..reach + region_side])
  }

  is_checkered
}

pub inline fn Guesser.learn(edit self, key: u32, span: Span<N>) {
  @spans[slot_of(key)] = span
  @tags[slot_of(key)] = u16.wrap(key)
}

inline fn slot_of(key: u32) -> u32 { key >> (32 - slot_bits) }
