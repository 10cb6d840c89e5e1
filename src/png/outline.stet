// An outline is what a packed file keeps of a PNG besides its shape and its pixels. Its bytes are:
//
//   1 byte  1 if it's indexed, and otherwise 0
//   chunks  the kept ones, just as they were, with an empty IDAT in the place of the pixel data
//
// `pack` and `unpack` both check it here, so whatever one accepts, the other does too.
import /src/palette { Color }
import /src/picture { Shape }
import ./chunks
import ./header { Header }
import ./problem { Problem }

// A tRNS chunk has either the color that's transparent, or the alpha of a palette's first entries.
pub type Transparency = key(Color) | alphas([u8])

pub data Outline {
  header: Header,
  before: [u8] = [],  // The chunks on each side of the pixel data.
  after: [u8] = [],
  palette: [u8] = [],
  transparency: Transparency? = none,
}

// Whether its parts suit its color type.
pub spec fn Outline.is_sound(self) -> Bool {
  @palette.size <= 3 * 256 and match @transparency {
    none => true
    some(:key(_)) => @header.color_type is :gray | :rgb
    some(:alphas(_)) => @header.color_type is :indexed
  }
}

pub fn start(header: Header) -> List<u8> { [u8(Int(header.color_type is :indexed))] }

pub fn mark_pixels(edit bytes: List<u8>) { chunks.put("IDAT", [], edit bytes) }

pub fn Outline.read(bytes: [u8], shape: Shape) -> Outline fails Problem {
  claim never panics
  claim if succeeds { result.is_sound() and result.header.suits(shape) }

  (flag, all) = (bytes.first() else fail :cut_short, bytes[1..])
  if flag > 1 { fail :bad_header }
  var outline = Outline { header: Header.of(shape, flag == 1) else fail :bad_header }
  var is_after_pixels = false, rest = all
  while not rest.is_empty() {
    invariant outline.is_sound(), outline.header.suits(shape)

    chunks.Chunk { name, data, whole } = chunks.read(rest)
    next = rest[whole.size..]
    match name {
      "IDAT" | "PLTE" if is_after_pixels => fail :misplaced_chunk
      "tRNS" if is_after_pixels => fail :bad_transparency
      "IDAT" => {
        (outline.before, outline.after) = (all[..all.size - rest.size], next)
        is_after_pixels = true
      }
      "PLTE" => outline.palette = outline.checked_palette(data)
      "tRNS" => outline.transparency = outline.checked_transparency(data)
      else => if chunks.role_of(name) is not :kept { fail :misplaced_chunk }
    }

    rest = next
  }

  if not is_after_pixels { fail :missing_pixels }
  if outline.header.color_type is :indexed and outline.palette.is_empty() { fail :missing_palette }
  outline
}

// Whether each of these is a pixel that the picture can have.
pub fn Outline.allows(self, colors: [Color]) -> Bool {
  @header.can_hold(colors)
    and (@header.color_type is not :indexed or colors.all(index => index < @palette.size / 3))
}

// Whether tRNS makes a pixel of this color less than opaque.
pub fn Outline.makes_transparent(self, color: Color) -> Bool {
  match @transparency {
    none => false
    some(:key(key)) => color == key
    some(:alphas(alphas)) => color < alphas.size and alphas[color] < 255
  }
}

// The outline's bytes without its ancillary chunks, given all the colors that the picture has. A
// tRNS is ancillary too, but it stays if the pixels would change without it.
pub fn Outline.stripped(self, colors: [Color]) -> List<u8> {
  needs_transparency = colors.any(color => @makes_transparent(color))
  var bytes = start(@header), rest = @before
  while chunks.first_in(rest) is some(chunk) {
    is_needed = chunk.name == "PLTE" or (chunk.name == "tRNS" and needs_transparency)
    if is_needed { bytes.extend(chunk.whole) }
    rest = rest[chunk.whole.size..]
  }

  mark_pixels(edit bytes)
  bytes
}

fn Outline.checked_palette(self, data: [u8]) -> [u8] fails Problem {
  from data

  if @header.color_type is :gray | :gray_alpha or not @palette.is_empty() { fail :misplaced_chunk }
  if data.size % 3 != 0 or not (1 <= data.size / 3 <= 256) { fail :bad_palette }
  data
}

fn Outline.checked_transparency(self, data: [u8]) -> Transparency fails Problem {
  from data

  if @transparency is not none { fail :bad_transparency }
  match @header.color_type {
    :gray | :rgb => :key(key_in(data, @header) else fail :bad_transparency)
    :indexed if not @palette.is_empty() and data.size <= @palette.size / 3 => :alphas(data)
    else => fail :bad_transparency
  }
}

// The chunk has two bytes for each sample, even where a pixel has one.
fn key_in(data: [u8], header: Header) -> Color? {
  if data.size != 2 * header.color_type.form.channels { return none }
  if header.depth is :bits16 { return data.load_le64_padded() }

  var color = Color(0)
  for channel in 0..header.color_type.form.channels {
    sample = data.load_be16(2 * channel)
    if sample > header.depth.max_sample { return none }
    color |= Color(sample) << (8 * channel)
  }

  color
}
