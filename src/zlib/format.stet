// What zlib's format (RFC 1950 and 1951) fixes for both directions.
import ./huffman { Length }

// How far back a match can reach.
pub const window_size = 1 << 15

// A block's first code has the 256 literals, this symbol, and then the lengths of matches.
pub const end_of_block = 256
pub const literal_symbols = end_of_block + 1 + length_ranges.size
pub const distance_symbols = distance_ranges.size

// The lengths or distances that one symbol stands for. The extra bits after it are added to
// `first`.
pub data Range { first: u16, extra_bits: u8 } where first >= 1, extra_bits <= 13

pub const length_ranges: List<Range> =
  List.filled_by(28, symbol => range_of(symbol, 4, 3)) + [Range { first: 258, extra_bits: 0 }]

pub const distance_ranges: List<Range> = List.filled_by(30, symbol => range_of(symbol, 2, 1))

// After the first two groups, each group of symbols has one more extra bit.
inline fn range_of(symbol: Int, group_size: Int, least: Int) -> Range {
  if symbol < group_size { return Range { first: u16(least + symbol), extra_bits: 0 } }
  extra_bits = symbol / group_size - 1
  first = least + ((group_size + symbol % group_size) << extra_bits)
  Range { first: u16(first), extra_bits: u8(extra_bits) }
}

// The codes of a block that doesn't bring its own.
pub const fixed_literal_lengths: List<Length> = List.filled_by(288, symbol => fixed_length(symbol))
pub const fixed_distance_lengths: List<Length> = List.filled(32, Length(5))

table fixed_length(symbol: Int) -> Length {
  0..=143   => 8
  144..=255 => 9
  256..=279 => 7
  else      => 8
}

// A block's own codes are described by a third code.
pub type DescriptionSymbol = u8 where it <= 18

// The order of that code's lengths.
pub const description_order: [DescriptionSymbol; 19] = [
  16, 17, 18, 0, 8, 7, 9, 6, 10, 5, 11, 4, 12, 3, 13, 2, 14, 1, 15,
]

// The Adler-32 of some earlier bytes and these. It's 1 for no bytes.
pub fn adler32(earlier: u32, bytes: [u8]) -> u32 {
  modulus: u32 = 65521
  var low = earlier & 0xffff, high = earlier >> 16

  // The sums of this many bytes can't wrap.
  for stretch in bytes.chunks(5552) {
    for byte in stretch {
      low +%= u32(byte)
      high +%= low
    }

    (low, high) = (low % modulus, high % modulus)
  }

  high << 16 | low
}
