// Puts a packed picture in the format that's asked for, exactly or not at all.
//
// Only the shape and the palette change. The body's numbers then paint the converted pixels.
import ./container { Contents }
import ./palette { Color }
import ./picture { Form, Shape }
import ./png/header { Header }
import ./png/outline { Outline }

pub type Format = png | netpbm

pub table Problem | message: Str {
  no_such_depth   | "a PNG's maximum sample value must be 255 or 65535, or with one channel 1, 3 or 15"
  above_maximum   | "a sample is above the picture's maximum, so a PNG can't hold it"
  bad_outline     | "damaged: its PNG chunks don't fit its picture"
}

// The pixels to write, and what goes around them if it's to be a PNG.
pub data Output { pixels: Contents, png: Outline? }

// With no format, it's the one that was packed.
pub fn convert(take contents: Contents, format: Format?) -> Output fails Problem {
  claim never panics
  claim terminates
  claim if succeeds {
    (result.png is not none) == (format == :png or (format is none and contents.outline.size > 0))
  }

  // For a PNG, no sample is scaled or cut.
  claim if succeeds and result.png is some(png) {
    result.pixels == contents and png.header.suits(contents.shape) and has_no_excess(contents)
  }

  // A Netpbm picture is only refused if a PNG can't hold it.
  claim if contents.outline.is_empty() {
    succeeds == (format != :png or (has_png_maximum(contents.shape) and has_no_excess(contents)))
  }

  // For Netpbm, only a PNG's palette changes, and each of its colors as it should.
  claim if succeeds and result.png is none {
    if contents.outline.is_empty() {
      result.pixels == contents
    } else {
      outline.read(contents.outline, contents.shape) returns png
        and are_converted(result.pixels, contents, png)
    }
  }

  if contents.outline.is_empty() {
    png: Outline? = if format == :png { Outline { header: png_header(contents) } } else { none }
    return Output { pixels: contents, png }
  }

  png = outline.read(contents.outline, contents.shape) catch _ { fail :bad_outline }
  if not png.allows(contents.colors) { fail :bad_outline }
  if format != :netpbm { return Output { pixels: contents, png } }

  colors = contents.colors.map(color => netpbm_color(color, png))
  Output { pixels: Contents { shape: netpbm_shape(png), colors, body: contents.body }, png: none }
}

spec fn has_png_maximum(shape: Shape) -> Bool {
  shape.max_sample is 255 | 65535 or (shape.form.channels == 1 and shape.max_sample is 1 | 3 | 15)
}

// One of a color's samples, where 16 bits have their high byte first.
spec fn sample(color: Color, shape: Shape, channel: Int) -> Int {
  require 0 <= channel < 4

  if shape.max_sample <= 255 { return u8.wrap(color >> (8 * channel)) }
  u16.wrap(color >> (16 * channel)).swap_bytes()
}

// Whether a color has no more bytes than a pixel. All those from a file are like that.
spec fn is_pixel(color: Color, shape: Shape) -> Bool { color.bit_width() <= 8 * shape.color_size() }

spec fn has_no_excess(contents: Contents) -> Bool {
  contents.shape.max_sample is 255 | 65535
    or every color in contents.colors { color <= contents.shape.max_sample }
}

spec fn are_converted(netpbm: Contents, packed: Contents, png: Outline) -> Bool {
  (from, to) = (packed.shape, netpbm.shape)
  is_indexed = png.header.color_type is :indexed
  (to.width, to.height) == (from.width, from.height)
    and to.max_sample == (if is_indexed { 255 } else { from.max_sample })
    and to.form.channels
      == (if is_indexed { 3 } else { from.form.channels }) + Int(png.transparency is not none)
    and netpbm.body == packed.body
    and netpbm.colors.size == packed.colors.size
    and every i, color in packed.colors { is_converted(netpbm.colors[i], to, color, png) }
}

spec fn is_converted(converted: Color, to: Shape, color: Color, png: Outline) -> Bool {
  from = png.header.shape()
  has_samples = if png.header.color_type is :indexed {
    every c in 0..3 {
      png.palette.get(3 * Int(color) + c) is some(byte) and sample(converted, to, c) == byte
    }
  } else {
    every c in 0..from.form.channels { sample(converted, to, c) == sample(color, from, c) }
  }

  alpha = sample(converted, to, to.form.channels - 1)
  has_alpha = match png.transparency {
    none => true
    some(:key(key)) => alpha == if color == key { 0 } else { to.max_sample }
    some(:alphas(alphas)) => alpha == if color < alphas.size { alphas[color] } else { 255 }
  }

  not is_pixel(color, from) or (has_samples and has_alpha)
}

fn png_header(contents: Contents) -> Header fails Problem {
  header = Header.of(contents.shape, is_indexed: false) else fail :no_such_depth
  if not header.can_hold(contents.colors) { fail :above_maximum }
  header
}

fn netpbm_shape(png: Outline) -> Shape {
  form: Form = match (png.header.color_type, png.transparency) {
    (:gray, none) => :pgm
    (:gray, _) | (:gray_alpha, _) => :gray_alpha
    (:rgb | :indexed, none) => :ppm
    (:rgb | :indexed | :rgb_alpha, _) => :rgb_alpha
  }

  max_sample = if png.header.color_type is :indexed { 255 } else { png.header.depth.max_sample }
  Shape { ..png.header.shape(), form, max_sample }
}

fn netpbm_color(color: Color, png: Outline) -> Color {
  proved require png.is_sound(),
    png.header.color_type is not :indexed or color < png.palette.size / 3
  claim never panics
  claim is_converted(result, netpbm_shape(png), color, png)

  (opaque, size) = if png.header.color_type is :indexed {
    (palette.color_at(png.palette, Size(color), 3), 3)
  } else {
    (color, png.header.shape().color_size())
  }

  alpha = match png.transparency {
    none => return opaque
    some(:key(key)) => if color == key { 0 } else { png.header.depth.max_sample }
    some(:alphas(alphas)) => Int(alphas.get(Size(color)) else 255)
  }

  opaque | Color(alpha) << (8 * size)
}

// `pack --strip` leaves out a tRNS that makes none of the picture's colors transparent. Those are
// just the colors that are fully opaque with it, so no pixel loses its transparency.
pub proof fn only_opaque_colors_can_do_without_trns(color: Color, png: Outline) {
  require png.is_sound(), png.transparency is not none, is_pixel(color, png.header.shape())
  require png.header.color_type is not :indexed or color < png.palette.size / 3

  spec to = netpbm_shape(png)
  claim png.makes_transparent(color)
    == (sample(netpbm_color(color, png), to, to.form.channels - 1) != to.max_sample)
}
