// Codes a color that wasn't among a pixel's candidates, by its place in the palette.
part proofs/escape

import ./arithmetic { Coder, Decoder, agree }
import ./estimate { Estimate }
import ./numbers { Unsigned }
import ./palette { ColorCount }

// A number's bits are coded from the top, each by an estimate for the bits above it. In a huge
// palette only this many get one, and the rest are taken to be even.
const learned_bits = 16
const even_chance = 32768

pub type Escape<N: Unsigned> {
  color_count: ColorCount,
  colors_seen: Size,
  is_new: Estimate,
  tree: List<Estimate>,
}
  claim @color_count <= 1 << N.bits

pub fn Escape.new<N: Unsigned>(color_count: ColorCount) -> Escape<N> {
  proved require color_count <= 1 << N.bits

  tree = List.filled(1 << min((color_count - 1).bit_width(), learned_bits), Estimate.new())

  // Color 0 surrounds the picture, so it counts as seen from the start.
  Escape { color_count, colors_seen: 1, is_new: Estimate.new(), tree }
}

// A damaged file can make this return a number that's outside the palette.
pub fn Escape.code(edit self, edit coder: any Coder, color: N) -> N {
  claim coder.bytes_unseen() <= (old self).mark(old coder, color)

  if @colors_seen < @color_count and @is_new.code(edit coder, color.widened() == @colors_seen) {
    @colors_seen += 1
    return N.narrowed(u32(@colors_seen - 1))
  }

  width = (@color_count - 1).bit_width()
  var number = u32(0)
  for place in reverse 0..width {
    invariant number < 1 << N.bits

    node = (1 << (width - 1 - place)) + (Int(number) >> (place + 1))  // A 1, and the bits so far.
    bit = (color.widened() >> place) & 1 == 1
    coded = if node < @tree.size {
      @tree[node].code(edit coder, bit)
    } else {
      coder.code(even_chance, bit)
    }

    number |= u32(Int(coded)) << place
  }

  N.narrowed(number)
}
