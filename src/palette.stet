// Turns a picture's colors into palette numbers, and back.
import ./numbers { Unsigned }
import ./picture { ColorSize, Picture, Side }

// All the bytes of a pixel, with the first one lowest. No channel gets special treatment, so two
// fully transparent pixels that hide different colors stay different.
pub type Color = u64

// A palette number is a u32.
pub const max_colors = 1 << 32

pub type ColorCount = Int where 1 <= it <= max_colors

// The colors are numbered in the order that they first appear, which lets the coder say "the next
// new color" without a number.
pub data Grid { width: Side, height: Side, colors: List<Color>, numbers: List<u32> }
  where numbers.size == width * height, 1 <= colors.size <= max_colors

pub fn Grid.row(self, y: Size) -> [u32] {
  require y < @height
  claim result.size == @width

  @numbers[y * @width..y * @width + @width]
}

pub fn grid_of(picture: Picture) -> Grid {
  // Each pixel's number stands for exactly its color.
  claim every i, number in result.numbers {
    number < result.colors.size
      and result.colors[number] == color_at(picture.raster, i, picture.shape.color_size())
  }

  shape = picture.shape
  color_size = shape.color_size()
  var previous = color_at(picture.raster, 0, color_size), number = u32(0)
  var colors: List<Color> = [previous], known = Map<Color, u32>()
  known[previous] = 0

  var numbers = List.filled(shape.pixel_count(), u32(0))
  for i in 0..numbers.size {
    invariant number < colors.size and colors[number] == previous
    invariant every seen, its_number in known {
      its_number < colors.size and colors[its_number] == seen
    }

    invariant every done in 0..i {
      numbers[done] < colors.size
        and colors[numbers[done]] == color_at(picture.raster, done, color_size)
    }

    color = color_at(picture.raster, i, color_size)
    if color != previous {
      number = known.get_or_insert(color, u32(colors.size))
      if number == colors.size { colors.push(color) }
      previous = color
    }

    numbers[i] = number
  }

  Grid { width: shape.width, height: shape.height, colors, numbers }
}

// Reads one of a series of colors that are stored back to back.
pub inline fn color_at(bytes: [u8], position: Size, color_size: ColorSize) -> Color {
  require position * color_size <= bytes.size

  bytes[position * color_size..].load_le64_padded() & (u64.max_value() >> (64 - 8 * color_size))
}

// A number that the palette has no color for, which only a damaged file can give.
pub data UnknownColor {}

// Replaces the contents of `raster` with the bytes of the numbers' colors.
pub fn paint(
  numbers: [any Unsigned],
  colors: [Color],
  color_size: ColorSize,
  edit raster: List<u8>,
) {
  // With spare bytes at the end, a color of any size can be written by one 64-bit store.
  size = numbers.size * color_size
  raster.grow_to(size + 8, 0)
  for i, number in numbers {
    raster.store_le64(i * color_size, colors.get(number.widened()) else fail UnknownColor {})
  }

  raster.truncate(size)
}
