// Unpacks a picture into the bytes of its file, and hands them over as they're made.
import ./container { Problem }
import ./conversion { Output }
import ./netpbm
import ./png/writer { Writer }
import ./unpacker

pub fn print<E>(output: Output, add: fn([u8]) fails E) fails E | Problem {
  var rows = RowPrinter.new(output)
  each_part(output, part => match part {
    :bytes(bytes) => add(bytes)
    :rows => unpacker.unpack(output.pixels, row => rows.print(row, add))
  })
}

// Does the same, while another core decodes ahead. So `add` can't wait, and that difference in its
// type is why one function can't do both.
pub fn print_on_two_cores<E>(output: Output, add: nonblocking fn([u8]) fails E) fails E | Problem {
  var rows = RowPrinter.new(output)
  each_part(output, part => match part {
    :bytes(bytes) => add(bytes)
    :rows => unpacker.unpack_on_two_cores(output.pixels, row => rows.print(row, add))
  })
}

type Part = bytes([u8]) | rows

// Goes through the file's parts in order.
fn each_part<E>(output: Output, visit: fn(Part) fails E) fails E {
  if output.outline is some(outline) {
    visit(:bytes(writer.start(outline.header)))
    visit(:bytes(outline.before))
    visit(:rows)
    visit(:bytes(outline.after))
    visit(:bytes(writer.end()))
  } else {
    visit(:bytes(netpbm.header(output.pixels.shape)))
    visit(:rows)
  }
}

// Without a PNG's writer, the rows are handed over as they are.
type RowPrinter { png_writer: Writer? }

fn RowPrinter.new(output: Output) -> RowPrinter {
  RowPrinter { png_writer: output.outline.map(outline => Writer.new(outline.header)) }
}

inline fn RowPrinter.print<E>(edit self, row: [u8], add: fn([u8]) fails E) fails E {
  if edit @png_writer is some(png) { png.add_row(row, add) } else { add(row) }
}
