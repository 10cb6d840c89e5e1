// Turns the bytes of pixels into colors, and palette numbers back into bytes.
import ./numbers { Unsigned }
import ./picture { ColorSize }

// All the bytes of a pixel, with the first one lowest. No channel gets special treatment, so two
// fully transparent pixels that hide different colors stay different.
pub type Color = u64

// A palette number is a u32.
pub const max_colors = 1 << 32

pub type ColorCount = Int where 1 <= it <= max_colors

// Whether the raster has this pixel, and every one of its bytes is the color's.
pub spec fn has_pixel(raster: [u8], pixel: Int, color_size: ColorSize, color: Color) -> Bool {
  start = pixel * color_size
  0 <= start <= raster.size - color_size
    and every k in 0..color_size { raster[start + k] == u8.wrap(color >> (8 * k)) }
}

// Reads one of a series of colors that are stored back to back.
pub inline fn color_at(bytes: [u8], position: Size, color_size: ColorSize) -> Color {
  require position * color_size <= bytes.size
  claim if position * color_size + color_size <= bytes.size {
    has_pixel(bytes, position, color_size, result)
  }

  bytes[position * color_size..].load_le64_padded() & (u64.max_value() >> (64 - 8 * color_size))
}

// A number that the palette has no color for, which only a damaged file can give.
pub data UnknownColor {}

// Whether the raster starts with the colors that the numbers stand for.
pub spec fn is_painting(
  raster: [u8],
  numbers: [any Unsigned],
  colors: [Color],
  color_size: ColorSize,
) -> Bool {
  every i, number in numbers {
    colors.get(number.widened()) is some(color) and has_pixel(raster, i, color_size, color)
  }
}

// Puts the bytes of the numbers' colors at the start of `raster`, and returns how many there are.
pub simd fn paint(
  numbers: [any Unsigned],
  colors: [Color],
  color_size: ColorSize,
  edit raster: List<u8>,
) -> Int {
  claim succeeds == every number in numbers { number.widened() < colors.size }
  claim if succeeds {
    result == numbers.size * color_size
      and result <= raster.size
      and is_painting(raster[..result], numbers, colors, color_size)
  }

  // With spare bytes at the end, a color of any size can be written by one 64-bit store.
  size = numbers.size * color_size
  if raster.size < size + 8 { raster.grow_to(size + 8, 0) }
  if color_size == 4 {
    edit bytes = raster[..4 * numbers.size]
    for i, number in numbers { bytes.store_le32(4 * i, u32.wrap(color_of(number, colors))) }
  } else {
    for i, number in numbers {
      invariant is_painting(raster, numbers[..i], colors, color_size)

      raster.store_le64(i * color_size, color_of(number, colors))
    }
  }

  size
}

inline fn color_of(number: any Unsigned, colors: [Color]) -> Color {
  colors.get(number.widened()) else fail UnknownColor {}
}
