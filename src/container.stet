// The layout of a packed file:
//
//   3 bytes    "FCP"
//   1 byte     the format's version, which is 1 for a Netpbm picture and 2 for a PNG
//   outline    only for a PNG: a varint, and that many bytes, as src/png/outline.stet describes
//   5 varints  the Netpbm form, width, height, maximum sample value and number of colors
//   palette    each color, as the bytes of a pixel
//   body       the arithmetic coder's output
//   4 bytes    the CRC-32 of all the above, lowest byte first
import crc
import leb128
import ./palette { Color, ColorCount, max_colors }
import ./picture { Form, MaxSample, Shape, Side }

const magic = "FCP"
const netpbm_version = 1
const png_version = 2
pub const header_start = magic.size + 1
const checksum_size = 4

pub table Problem | message: Str {
  not_packed      | "not a packed picture"
  other_version   | "packed in a version of the format that this program doesn't know"
  bad_checksum    | "damaged or cut short: its checksum doesn't match"
  bad_header      | "damaged: its header is impossible"
  bad_body        | "damaged: its pixels don't match its header"
}

// Only a PNG has an outline, which is never empty.
pub data Contents { shape: Shape, colors: List<Color>, body: [u8], outline_bytes: [u8]? = none }
  where 1 <= colors.size <= max_colors

pub fn write(contents: Contents) -> List<u8> {
  claim if read(result) returns back {
    back.shape == contents.shape
      and back.body == contents.body
      and back.outline_bytes == contents.outline_bytes
  }

  Contents { shape, colors, body, outline_bytes } = contents
  header = Header { shape, color_count: colors.size }
  var file = write_opening(outline_bytes)
  header.put(edit file)
  for done, color in colors {
    invariant file.size
      == opening(outline_bytes).size + header.bytes().size + done * shape.color_size()

    file.extend(color.le_bytes()[..shape.color_size()])
  }

  file.extend(body)
  file.put_le32(crc.crc32(0, file))
  file
}

pub fn read(file: [u8]) -> Contents fails Problem {
  claim never panics
  claim if succeeds { has_right_checksum(file) }
  claim every header: Header, outline_bytes: List<u8>? {
    (opened, end) = (opening(outline_bytes).size, file.size - checksum_size)
    if succeeds
        and end >= opened
        and file[..end].starts_with(opening(outline_bytes))
        and file[..end][opened..].starts_with(header.bytes()) {
      start = opened + header.bytes().size + header.color_count * header.shape.color_size()
      result.shape == header.shape
        and result.outline_bytes == outline_bytes
        and start <= end
        and result.body == file[start..end]
    }
  }

  check_start(file)
  if not has_right_checksum(file) { fail :bad_checksum }

  checked = file[..file.size - checksum_size]
  var at = header_start
  outline_bytes = read_outline_bytes(checked, edit at)
  Header { shape, color_count } = Header.read(checked, edit at)
  color_size = shape.color_size()
  body_start = at + color_count * color_size
  stored = checked.slice(at, body_start) else fail :bad_header
  colors = List.filled_by(color_count, i => palette.color_at(stored, i, color_size))
  Contents { shape, colors, body: checked[body_start..], outline_bytes }
}

// Refuses what isn't a packed file of a known version. It only needs the first `header_start`
// bytes.
pub fn check_start(file: [u8]) fails Problem {
  if not file.starts_with(magic) { fail :not_packed }
  if file.get(magic.size) is some(found) and found != netpbm_version and found != png_version {
    fail :other_version
  }
}

fn has_right_checksum(file: [u8]) -> Bool {
  end = file.size - checksum_size
  end >= 0 and file.load_le32(end) == crc.crc32(0, file[..end])
}

// The bytes before the header.
spec fn opening(outline_bytes: [u8]?) -> [u8] {
  bytes = outline_bytes else return magic.bytes + [netpbm_version]
  magic.bytes + [png_version] + leb128.encoding(bytes.size) + bytes
}

fn write_opening(outline_bytes: [u8]?) -> List<u8> {
  claim result == opening(outline_bytes)

  bytes = outline_bytes else return concat([magic, [netpbm_version]])
  var file = concat([magic, [png_version]])
  leb128.put(edit file, u64(bytes.size))
  file.extend(bytes)
  file
}

fn read_outline_bytes(file: [u8], edit at: Int) -> [u8]? fails Problem {
  proved require at == header_start
  claim every written: List<u8>? {
    if succeeds and file.starts_with(opening(written)) {
      result == written and at == opening(written).size
    }
  }

  if file.get(magic.size) != png_version { return none }
  size = read_field(file, edit at)
  bytes = file.slice(at, at + size) else fail :bad_header
  if bytes.is_empty() { fail :bad_header }
  at += size
  bytes
}

data Header { shape: Shape, color_count: ColorCount }

spec fn Header.bytes(self) -> [u8] {
  leb128.encoding(Int(@shape.form))
    + leb128.encoding(@shape.width)
    + leb128.encoding(@shape.height)
    + leb128.encoding(@shape.max_sample)
    + leb128.encoding(@color_count)
}

fn Header.put(self, edit file: List<u8>) {
  claim file == old file + @bytes()

  for field in [Int(@shape.form), @shape.width, @shape.height, @shape.max_sample, @color_count] {
    leb128.put(edit file, u64(field))
  }
}

fn Header.read(bytes: [u8], edit at: Int) -> Header fails Problem {
  claim if succeeds { 0 <= at <= bytes.size }
  claim every header: Header {
    if succeeds and 0 <= old at <= bytes.size and bytes[old at..].starts_with(header.bytes()) {
      result == header and at == old at + header.bytes().size
    }
  }

  shape = Shape {
    form: Form.all.get(read_field(bytes, edit at)) else fail :bad_header,
    width: Side.of(read_field(bytes, edit at)) else fail :bad_header,
    height: Side.of(read_field(bytes, edit at)) else fail :bad_header,
    max_sample: MaxSample.of(read_field(bytes, edit at)) else fail :bad_header,
  }

  Header { shape, color_count: ColorCount.of(read_field(bytes, edit at)) else fail :bad_header }
}

fn read_field(bytes: [u8], edit at: Int) -> Size fails Problem {
  claim if succeeds { 0 <= at <= bytes.size }

  claim every written: Size {
    if 0 <= old at <= bytes.size and bytes[old at..].starts_with(leb128.encoding(written)) {
      succeeds and result == written and bytes[old at..] == leb128.encoding(written) + bytes[at..]
    }
  }

  field = leb128.read(bytes, edit at) else fail :bad_header
  Size.of(field) else fail :bad_header
}
