// A PNG's header, and the shape that its pixels are packed in. That's the shape of a Netpbm picture
// with the same samples, where an index counts as a shade of gray.
import /src/palette { Color }
import /src/picture { Form, MaxSample, Shape, Side, max_side }

pub table ColorType | code: u8 | form: Form {
  gray              | 0        | :pgm
  rgb               | 2        | :ppm
  indexed           | 3        | :pgm
  gray_alpha        | 4        | :gray_alpha
  rgb_alpha         | 6        | :rgb_alpha
}

type Bits = Int where 1 <= it <= 16

pub table Depth | bits: Bits | max_sample: MaxSample {
  bits1         | 1          | 1
  bits2         | 2          | 3
  bits4         | 4          | 15
  bits8         | 8          | 255
  bits16        | 16         | 65535
}

pub table is_allowed(color_type: ColorType, depth: Depth) -> Bool {
  :indexed          | :bits16           => false
  :gray or :indexed | _                 => true
  _                 | :bits8 or :bits16 => true
  _                 | _                 => false
}

pub data Header { width: Side, height: Side, color_type: ColorType, depth: Depth }
  where is_allowed(color_type, depth)

pub fn Header.shape(self) -> Shape {
  Shape { form: @color_type.form, width: @width, height: @height, max_sample: @depth.max_sample }
}

// Whether such a PNG holds the shape's samples as they are, with none scaled.
pub spec fn Header.suits(self, shape: Shape) -> Bool {
  (@width, @height, @color_type.form.channels) == (shape.width, shape.height, shape.form.channels)
    and (1 << @depth.bits) - 1 == shape.max_sample
}

pub fn Header.of(shape: Shape, is_indexed: Bool) -> Header? {
  claim if result is some(header) { header.suits(shape) }

  color_type: ColorType = match (shape.form.channels, is_indexed) {
    (1, true) => :indexed
    (_, true) => return none
    (1, _) => :gray
    (2, _) => :gray_alpha
    (3, _) => :rgb
    else => :rgb_alpha
  }

  depth = try Depth.all.first_where(depth => depth.max_sample == shape.max_sample)
  if not is_allowed(color_type, depth) { return none }
  Header { width: shape.width, height: shape.height, color_type, depth }
}

// The data of the IHDR chunk, for a picture that isn't interlaced.
pub fn Header.bytes(self) -> List<u8> {
  fields = [u8(@depth.bits), @color_type.code, 0, 0, 0]
  concat([u32(@width).be_bytes(), u32(@height).be_bytes(), fields])
}

pub type Columns = Int where 0 <= it <= max_side

// How many bytes this many pixels take in a PNG's row.
pub fn Header.size_of(self, pixels: Columns) -> Size {
  (pixels * @color_type.form.channels * @depth.bits).ceil_div(8)
}

// Whether no sample is above the maximum. Below 8 bits, a color is a single sample.
pub fn Header.can_hold(self, colors: [Color]) -> Bool {
  @depth.bits >= 8 or colors.all(color => color <= @depth.max_sample)
}
