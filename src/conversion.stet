// Puts a packed picture in the format that's asked for, exactly or not at all.
//
// Only the shape and the palette change. The body's numbers then paint the converted pixels.
import ./container { Contents }
import ./palette { Color }
import ./picture { Form, Shape }
import ./png/header { Header }
import ./png/outline { Outline }

pub type Format = png | netpbm

pub table Problem | message: Str {
  no_such_depth   | "a PNG's maximum sample value must be 255 or 65535, or with one channel 1, 3 or 15"
  above_maximum   | "a sample is above the picture's maximum, so a PNG can't hold it"
  bad_outline     | "damaged: its PNG chunks don't fit its picture"
}

// The pixels to write, and what goes around them if it's to be a PNG.
pub data Output { pixels: Contents, png: Outline? }

// With no format, it's the one that was packed.
pub fn convert(take contents: Contents, format: Format?) -> Output fails Problem {
  claim never panics

  if contents.outline.is_empty() {
    png: Outline? = if format == :png { Outline { header: png_header(contents) } } else { none }
    return Output { pixels: contents, png }
  }

  png = outline.read(contents.outline, contents.shape) catch _ { fail :bad_outline }
  if not png.allows(contents.colors) { fail :bad_outline }
  if format != :netpbm { return Output { pixels: contents, png } }

  colors = contents.colors.map(color => netpbm_color(color, png))
  Output { pixels: Contents { shape: netpbm_shape(png), colors, body: contents.body }, png: none }
}

fn png_header(contents: Contents) -> Header fails Problem {
  header = Header.of(contents.shape, is_indexed: false) else fail :no_such_depth
  if not header.can_hold(contents.colors) { fail :above_maximum }
  header
}

fn netpbm_shape(png: Outline) -> Shape {
  form: Form = match (png.header.color_type, png.transparency) {
    (:gray, none) => :pgm
    (:gray, _) | (:gray_alpha, _) => :gray_alpha
    (:rgb | :indexed, none) => :ppm
    (:rgb | :indexed | :rgb_alpha, _) => :rgb_alpha
  }

  max_sample = if png.header.color_type is :indexed { 255 } else { png.header.depth.max_sample }
  Shape { ..png.header.shape(), form, max_sample }
}

fn netpbm_color(color: Color, png: Outline) -> Color {
  (opaque, size) = if png.header.color_type is :indexed {
    (palette.color_at(png.palette, Size(color), 3), 3)
  } else {
    (color, png.header.shape().color_size())
  }

  alpha = match png.transparency {
    none => return opaque
    some(:key(key)) => if color == key { 0 } else { png.header.depth.max_sample }
    some(:alphas(alphas)) => Int(alphas.get(Size(color)) else 255)
  }

  opaque | Color(alpha) << (8 * size)
}
