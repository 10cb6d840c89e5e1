// Turns the bytes of pixels into colors, and palette numbers back into bytes.
import ./numbers { Unsigned }
import ./picture { ColorSize }

// All the bytes of a pixel, with the first one lowest. No channel gets special treatment, so two
// fully transparent pixels that hide different colors stay different.
pub type Color = u64

// A palette number is a u32.
pub const max_colors = 1 << 32

pub type ColorCount = Int where 1 <= it <= max_colors

// Reads one of a series of colors that are stored back to back.
pub inline fn color_at(bytes: [u8], position: Size, color_size: ColorSize) -> Color {
  require position * color_size <= bytes.size

  bytes[position * color_size..].load_le64_padded() & (u64.max_value() >> (64 - 8 * color_size))
}

// A number that the palette has no color for, which only a damaged file can give.
pub data UnknownColor {}

// Puts the bytes of the numbers' colors at the start of `raster`, and returns how many there are.
pub simd fn paint(
  numbers: [any Unsigned],
  colors: [Color],
  color_size: ColorSize,
  edit raster: List<u8>,
) -> Int {
  // With spare bytes at the end, a color of any size can be written by one 64-bit store.
  size = numbers.size * color_size
  if raster.size < size + 8 { raster.grow_to(size + 8, 0) }
  if color_size == 4 {
    edit bytes = raster[..4 * numbers.size]
    for i, number in numbers { bytes.store_le32(4 * i, u32.wrap(color_of(number, colors))) }
  } else {
    for i, number in numbers { raster.store_le64(i * color_size, color_of(number, colors)) }
  }

  size
}

inline fn color_of(number: any Unsigned, colors: [Color]) -> Color {
  colors.get(number.widened()) else fail UnknownColor {}
}
