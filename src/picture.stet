// The shape of a picture. Its raster is the raw bytes of its pixels, row by row from the top left.

// The packed format's limit on a width or a height. It bounds the memory that a row can ask for.
pub const max_side = 1 << 24

// In bytes, which is four samples of two.
pub const max_color_size = 8

pub type Side = Int where 1 <= it <= max_side
pub type MaxSample = Int where 1 <= it <= 65535
pub type ColorSize = Int where 1 <= it <= max_color_size
type Channels = Int where 1 <= it <= 4

// The kinds of Netpbm file. A packed file stores a form's position here, so add new ones last.
// Only PAM files have a tuple type.
pub table Form      | channels: Channels | tuple_type: Str {
  pgm               | 1                  | ""
  ppm               | 3                  | ""
  gray              | 1                  | "GRAYSCALE"
  gray_alpha        | 2                  | "GRAYSCALE_ALPHA"
  rgb               | 3                  | "RGB"
  rgb_alpha         | 4                  | "RGB_ALPHA"
  black_white       | 1                  | "BLACKANDWHITE"
  black_white_alpha | 2                  | "BLACKANDWHITE_ALPHA"
}

pub data Shape { form: Form, width: Side, height: Side, max_sample: MaxSample }

// The number of bytes in one pixel.
pub fn Shape.color_size(self) -> ColorSize {
  if @max_sample > 255 { 2 * @form.channels } else { @form.channels }
}

pub fn Shape.pixel_count(self) -> Size { @width * @height }

pub fn Shape.raster_size(self) -> Size { @pixel_count() * @color_size() }
