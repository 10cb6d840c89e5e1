// The layout of a packed file:
//
//   3 bytes    "FCP"
//   1 byte     the format's version
//   5 varints  the Netpbm form, width, height, maximum sample value and number of colors
//   palette    each color, as the bytes of a pixel
//   body       the arithmetic coder's output
//   4 bytes    the CRC-32 of all the above, lowest byte first
import crc
import leb128
import ./palette { Color, ColorCount, max_colors }
import ./picture { Form, MaxSample, Shape, Side }

const magic = "FCP"
const version = 1
const checksum_size = 4

pub table Problem | message: Str {
  not_packed      | "not a packed picture"
  other_version   | "packed in a version of the format that this program doesn't know"
  bad_checksum    | "damaged or cut short: its checksum doesn't match"
  bad_header      | "damaged: its header is impossible"
  bad_body        | "damaged: its pixels don't match its header"
}

pub data Contents { shape: Shape, colors: List<Color>, body: [u8] }
  where 1 <= colors.size <= max_colors

pub fn write(contents: Contents) -> List<u8> {
  Contents { shape, colors, body } = contents
  var file = concat([magic, [version]])
  for field in [Int(shape.form), shape.width, shape.height, shape.max_sample, colors.size] {
    leb128.put(edit file, u64(field))
  }

  for color in colors { file.extend(color.le_bytes()[..shape.color_size()]) }
  file.extend(body)
  file.put_le32(crc.crc32(0, file))
  file
}

pub fn read(file: [u8]) -> Contents fails Problem {
  claim never panics
  claim if succeeds { has_right_checksum(file) }

  if not file.starts_with(magic) { fail :not_packed }
  if file.get(magic.size) is some(found) and found != version { fail :other_version }
  if not has_right_checksum(file) { fail :bad_checksum }

  checked = file[..file.size - checksum_size]
  var at = magic.size + 1
  shape = Shape {
    form: Form.all.get(read_field(checked, edit at)) else fail :bad_header,
    width: Side.of(read_field(checked, edit at)) else fail :bad_header,
    height: Side.of(read_field(checked, edit at)) else fail :bad_header,
    max_sample: MaxSample.of(read_field(checked, edit at)) else fail :bad_header,
  }

  color_count = ColorCount.of(read_field(checked, edit at)) else fail :bad_header
  color_size = shape.color_size()
  body_start = at + color_count * color_size
  stored = checked.slice(at, body_start) else fail :bad_header
  colors = List.filled_by(color_count, i => palette.color_at(stored, i, color_size))
  Contents { shape, colors, body: checked[body_start..] }
}

fn has_right_checksum(file: [u8]) -> Bool {
  end = file.size - checksum_size
  end >= 0 and file.load_le32(end) == crc.crc32(0, file[..end])
}

fn read_field(bytes: [u8], edit at: Int) -> Size fails Problem {
  claim if succeeds { 0 <= at <= bytes.size }

  field = leb128.read(bytes, edit at) else fail :bad_header
  Size.of(field) else fail :bad_header
}
