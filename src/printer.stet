// Turns the rows of a raster into the bytes of a picture's file.
import ./conversion { Output }
import ./netpbm
import ./png/writer { Writer }

pub type Printer { png: Writer? }

// Hands over what comes before the pixels.
pub fn start<E>(output: Output, add: fn([u8]) fails E) -> Printer fails E {
  if output.png is some(png) {
    add(writer.start(png.header))
    add(png.before)
    Printer { png: Writer.new(png.header) }
  } else {
    add(netpbm.header(output.pixels.shape))
    Printer { png: none }
  }
}

pub inline fn Printer.add_row<E>(edit self, row: [u8], add: fn([u8]) fails E) fails E {
  if edit @png is some(png) { png.add_row(row, add) } else { add(row) }
}

// Hands over what comes after the pixels.
pub fn end<E>(output: Output, add: fn([u8]) fails E) fails E {
  if output.png is some(png) {
    add(png.after)
    add(writer.end())
  }
}
