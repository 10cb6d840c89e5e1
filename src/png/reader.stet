// Reads a PNG as it arrives. It gives its raster in spans, and keeps only its outline.
import crc
import /src/palette { Color }
import /src/picture { Shape, Side }
import ./chunks { Role, checksum_size, head_size, signature }
import ./header { ColorType, Depth, Header }
import ./outline { Outline }
import ./problem { Problem }
import ./scanner { Pace, Scanner }

const header_size = 13

// The signature and the IHDR chunk.
pub const start_size = signature.size + head_size + header_size + checksum_size

// The most bytes that a step can need.
pub const step_size = head_size

// What's left of a chunk's data, and the CRC-32 of what has been read.
data Progress { role: Role, left: u32, checksum: u32 }

pub type Reader {
  scanner: Scanner,
  outline_bytes: List<u8>,
  chunk: Progress? = none,
  last_role: Role? = none,
}
  claim @last_role != :end or @scanner.is_whole

// Reads the file's first `start_size` bytes, whose signature has been recognized.
pub fn Reader.new(start: [u8], pace: Pace = Pace {}) -> Reader fails Problem {
  claim never panics
  claim terminates
  claim if succeeds {
    start.size >= start_size
      and result.pixels_left() == result.shape().pixel_count()
      and not result.has_ended()
  }

  if start.size < start_size { fail :cut_short }
  first = start[signature.size..]
  if chunks.read_head(first) != chunks.Head { size: header_size, name: "IHDR" } { fail :bad_header }
  (found, is_interlaced) = read_header(chunks.read(first).data)
  Reader { scanner: Scanner.new(found, is_interlaced, pace), outline_bytes: outline.start(found) }
}

fn read_header(data: [u8]) -> (Header, Bool) fails Problem {
  [_, _, _, _, _, _, _, _, bits, code, 0, 0, interlacing] = data else fail :bad_header
  color_type = ColorType.all.first_where(known => known.code == code) else fail :bad_header
  depth = Depth.all.first_where(known => known.bits == bits) else fail :bad_header
  if not header.is_allowed(color_type, depth) or interlacing > 1 { fail :bad_header }

  width = Side.of(data.load_be32(0)) else fail :bad_side
  height = Side.of(data.load_be32(4)) else fail :bad_side
  (Header { width, height, color_type, depth }, interlacing == 1)
}

pub fn Reader.shape(self) -> Shape { @scanner.header.shape() }

pub spec fn Reader.pixels_left(self) -> Int { @scanner.pixels_left() }

pub fn Reader.has_ended(self) -> Bool { @last_role == :end }

// Reads some of the file's next bytes, and returns how many. It has to be given at least
// `step_size`, unless the file has fewer.
pub fn Reader.step(edit self, bytes: [u8]) -> Size fails Problem {
  claim never panics
  claim terminates
  claim if succeeds { 1 <= result <= bytes.size }

  chunk = @chunk else return @start_chunk(bytes)
  if chunk.left == 0 { return @end_chunk(chunk, bytes) }

  data = bytes.first_items(chunk.left)
  if data.is_empty() { fail :cut_short }
  if chunk.role is :kept { @outline_bytes.extend(data) }
  if chunk.role is :pixels { @scanner.add(data) }
  @chunk = Progress {
    ..chunk,
    left: chunk.left - u32(data.size),
    checksum: crc.crc32(chunk.checksum, data),
  }

  data.size
}

fn Reader.start_chunk(edit self, bytes: [u8]) -> Size fails Problem {
  head = chunks.read_head(bytes)
  role = chunks.role_of(head.name)
  match role {
    :kept => @outline_bytes.extend(bytes[..head_size])
    // If other chunks split the pixel data, the outline is refused for having two marks.
    :pixels => if @last_role != :pixels { outline.mark_pixels(edit @outline_bytes) }
    :end => if head.size > 0 { fail :bad_chunk }
    :dropped => {}
  }

  @chunk = Progress { role, left: head.size, checksum: crc.crc32(0, head.name) }
  head_size
}

fn Reader.end_chunk(edit self, chunk: Progress, bytes: [u8]) -> Size fails Problem {
  if (bytes.be32(0) else fail :cut_short) != chunk.checksum { fail :bad_checksum }
  if chunk.role is :kept { @outline_bytes.extend(bytes[..checksum_size]) }
  if chunk.role is :end {
    _ = Outline.read(@outline_bytes, @shape())
    @scanner.end_input()
  }

  (@chunk, @last_role) = (none, chunk.role)
  checksum_size
}

// Moves `span` on to the raster's next bytes, if the steps so far have brought them.
pub fn Reader.advance(edit self) -> Bool fails Problem { @scanner.advance() }

pub fn Reader.span(self) -> [u8] { @scanner.span }

// Returns the outline's bytes, given all the colors that the raster had. It's only stripped here,
// once every chunk has been checked.
pub fn Reader.finish(take self, colors: [Color], strip: Bool = false) -> List<u8> fails Problem {
  claim never panics
  claim terminates

  // Stripping has no say in what's refused, and without it the outline is whole.
  claim succeeds
    == (Outline.read(@outline_bytes, @shape()) returns outline and outline.allows(colors))
  claim if succeeds and not strip { result == @outline_bytes }

  outline = Outline.read(@outline_bytes, @shape())
  if not outline.allows(colors) { fail :bad_index }
  if strip { return outline.stripped(colors) }
  take @outline_bytes
}
