// Puts a packed picture in the format that's asked for, exactly or not at all.
import ./container { Contents }
import ./png/header { Header }

pub type Format = png | netpbm

pub table Problem | message: Str {
  no_such_depth   | "a PNG's maximum sample value must be 255 or 65535, or with one channel 1, 3 or 15"
  above_maximum   | "a sample is above the picture's maximum, so a PNG can't hold it"
}

// The pixels to write, and their header if it's to be a PNG.
pub data Output { pixels: Contents, png: Header? }

pub fn convert(take contents: Contents, format: Format?) -> Output fails Problem {
  claim never panics

  match format else :netpbm {
    :png => Output { png: png_header(contents), pixels: contents }
    :netpbm => Output { pixels: contents, png: none }
  }
}

fn png_header(contents: Contents) -> Header fails Problem {
  header = Header.of(contents.shape, is_indexed: false) else fail :no_such_depth
  if not header.can_hold(contents.colors) { fail :above_maximum }
  header
}
