// Puts a packed picture in the format that's asked for, exactly or not at all.
//
// Only the shape and the palette change. The body's numbers then paint the converted pixels.
import ./container { Contents }
import ./palette { Color }
import ./picture { Form, Shape }
import ./png/header { Header }
import ./png/outline { Outline }

pub type Format = png | netpbm

pub table Problem | message: Str {
  no_such_depth   | "a PNG's maximum sample value must be 255 or 65535, or with one channel 1, 3 or 15"
  above_maximum   | "a sample is above the picture's maximum, so a PNG can't hold it"
  bad_outline     | "damaged: its PNG chunks don't fit its picture"
}

// The pixels to write, and what goes around them if it's to be a PNG.
pub data Output { pixels: Contents, outline: Outline? }

// With no format, it's the one that was packed.
pub fn convert(take contents: Contents, format: Format?) -> Output fails Problem {
  claim never panics
  claim terminates
  claim if succeeds {
    (result.outline is not none)
      == (format == :png or (format is none and contents.outline_bytes is not none))
  }

  // For a PNG, no sample is scaled or cut.
  claim if succeeds and result.outline is some(outline) {
    result.pixels == contents and outline.header.suits(contents.shape) and has_no_excess(contents)
  }

  // A Netpbm picture is only refused if a PNG can't hold it.
  claim if contents.outline_bytes is none {
    succeeds == (format != :png or (has_png_maximum(contents.shape) and has_no_excess(contents)))
  }

  // For Netpbm, only a PNG's palette changes, and each of its colors as it should.
  claim if succeeds and result.outline is none {
    match contents.outline_bytes {
      none => result.pixels == contents
      some(bytes) => Outline.read(bytes, contents.shape) returns outline
        and are_converted(result.pixels, contents, outline)
    }
  }

  match (packed_outline(contents), format) {
    (none, none | some(:netpbm)) => Output { pixels: contents, outline: none }
    (none, some(:png)) => Output { outline: new_outline(contents), pixels: contents }
    (some(outline), none | some(:png)) => Output { pixels: contents, outline }
    (some(outline), some(:netpbm)) => Output {
      pixels: netpbm_pixels(contents, outline),
      outline: none,
    }
  }
}

spec fn has_png_maximum(shape: Shape) -> Bool {
  shape.max_sample is 255 | 65535 or (shape.form.channels == 1 and shape.max_sample is 1 | 3 | 15)
}

// One of a color's samples, where 16 bits have their high byte first.
spec fn sample(color: Color, shape: Shape, channel: Int) -> Int {
  require 0 <= channel < 4

  if shape.max_sample <= 255 { return u8.wrap(color >> (8 * channel)) }
  u16.wrap(color >> (16 * channel)).swap_bytes()
}

// Whether a color has no more bytes than a pixel. All those from a file are like that.
spec fn is_pixel(color: Color, shape: Shape) -> Bool { color.bit_width() <= 8 * shape.color_size() }

spec fn has_no_excess(contents: Contents) -> Bool {
  contents.shape.max_sample is 255 | 65535
    or every color in contents.colors { color <= contents.shape.max_sample }
}

spec fn are_converted(netpbm: Contents, packed: Contents, outline: Outline) -> Bool {
  (from, to) = (packed.shape, netpbm.shape)
  is_indexed = outline.header.color_type is :indexed
  (to.width, to.height) == (from.width, from.height)
    and to.max_sample == (if is_indexed { 255 } else { from.max_sample })
    and to.form.channels
      == (if is_indexed { 3 } else { from.form.channels }) + Int(outline.transparency is not none)
    and netpbm.body == packed.body
    and netpbm.colors.size == packed.colors.size
    and every i, color in packed.colors { is_converted(netpbm.colors[i], to, color, outline) }
}

spec fn is_converted(converted: Color, to: Shape, color: Color, outline: Outline) -> Bool {
  from = outline.header.shape()
  has_samples = if outline.header.color_type is :indexed {
    every c in 0..3 {
      outline.palette.get(3 * Int(color) + c) is some(byte) and sample(converted, to, c) == byte
    }
  } else {
    every c in 0..from.form.channels { sample(converted, to, c) == sample(color, from, c) }
  }

  alpha = sample(converted, to, to.form.channels - 1)
  has_alpha = match outline.transparency {
    none => true
    some(:key(key)) => alpha == if color == key { 0 } else { to.max_sample }
    some(:alphas(alphas)) => alpha == if color < alphas.size { alphas[color] } else { 255 }
  }

  not is_pixel(color, from) or (has_samples and has_alpha)
}

// It's none unless a PNG was packed.
fn packed_outline(contents: Contents) -> Outline? fails Problem {
  bytes = try contents.outline_bytes
  outline = Outline.read(bytes, contents.shape) catch _ { fail :bad_outline }
  if not outline.allows(contents.colors) { fail :bad_outline }
  outline
}

// The outline that makes a PNG of a Netpbm picture.
fn new_outline(contents: Contents) -> Outline fails Problem {
  header = Header.of(contents.shape, is_indexed: false) else fail :no_such_depth
  if not header.can_hold(contents.colors) { fail :above_maximum }
  Outline { header }
}

fn netpbm_pixels(contents: Contents, outline: Outline) -> Contents {
  from contents
  proved require outline.is_sound(), outline.allows(contents.colors)

  colors = contents.colors.map(color => netpbm_color(color, outline))
  Contents { shape: netpbm_shape(outline), colors, body: contents.body }
}

fn netpbm_shape(outline: Outline) -> Shape {
  form: Form = match (outline.header.color_type, outline.transparency) {
    (:gray, none) => :pgm
    (:gray, _) | (:gray_alpha, _) => :gray_alpha
    (:rgb | :indexed, none) => :ppm
    (:rgb | :indexed | :rgb_alpha, _) => :rgb_alpha
  }

  max_sample = if outline.header.color_type is :indexed {
    255
  } else {
    outline.header.depth.max_sample
  }

  Shape { ..outline.header.shape(), form, max_sample }
}

fn netpbm_color(color: Color, outline: Outline) -> Color {
  proved require outline.is_sound(),
    outline.header.color_type is not :indexed or color < outline.palette.size / 3
  claim never panics
  claim is_converted(result, netpbm_shape(outline), color, outline)

  (opaque, size) = if outline.header.color_type is :indexed {
    (palette.color_at(outline.palette, Size(color), 3), 3)
  } else {
    (color, outline.header.shape().color_size())
  }

  alpha = match outline.transparency {
    none => return opaque
    some(:key(key)) => if color == key { 0 } else { outline.header.depth.max_sample }
    some(:alphas(alphas)) => Int(alphas.get(Size(color)) else 255)
  }

  opaque | Color(alpha) << (8 * size)
}

// `pack --strip` leaves out a tRNS that makes none of the picture's colors transparent. Those are
// just the colors that are fully opaque with it, so no pixel loses its transparency.
pub proof fn only_opaque_colors_can_do_without_trns(color: Color, outline: Outline) {
  require outline.is_sound(),
    outline.transparency is not none,
    is_pixel(color, outline.header.shape())
  require outline.header.color_type is not :indexed or color < outline.palette.size / 3

  spec to = netpbm_shape(outline)
  claim outline.makes_transparent(color)
    == (sample(netpbm_color(color, outline), to, to.form.channels - 1) != to.max_sample)
}
