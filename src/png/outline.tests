import ./header { ColorType, Depth }
import ./plain { Chunk, bytes_of, clear }

const pixels = Chunk { name: "IDAT" }

fn colors(count: Int) -> Chunk { Chunk { name: "PLTE", data: List.filled(3 * count, u8(7)) } }

fn check(color_type: ColorType, depth: Depth, kept: [Chunk], pixel: Color = 0) -> Bool {
  header = Header { width: 1, height: 1, color_type, depth }
  Outline.read(start(header) + bytes_of(kept), header.shape()).allows([0, pixel])
}

test "the chunks are found on each side of the pixel data" {
  header = Header { width: 3, height: 2, color_type: :indexed, depth: :bits1 }
  (before, after) = ([colors(2), clear([9])], [Chunk { name: "tEXt", data: [1] }])
  var bytes = start(header) + bytes_of(before)
  mark_pixels(edit bytes)
  bytes.append(bytes_of(after))
  expect Outline.read(bytes, header.shape()) == Outline {
    header,
    before: bytes_of(before),
    after: bytes_of(after),
    palette: colors(2).data,
    transparency: :alphas([9]),
  }
}

test "critical chunks have to be there, once and in order" {
  expect check(:rgb, :bits8, [colors(1)]) fails :missing_pixels
  expect check(:indexed, :bits8, [pixels]) fails :missing_palette
  expect check(each(:indexed, :rgb), :bits8, [pixels, colors(1)]) fails :misplaced_chunk
  expect check(:indexed, :bits8, [colors(1), colors(1), pixels]) fails :misplaced_chunk
  expect check(each(:gray, :gray_alpha), :bits8, [colors(1), pixels]) fails :misplaced_chunk
  expect check(:gray, :bits8, [
    pixels,
    Chunk { name: each("IDAT", "IEND", "prVT") },
  ]) fails :misplaced_chunk
}

test "a palette has 1 to 256 whole colors, and an index has to be in it" {
  expect check(:indexed, :bits8, [colors(256), pixels], 255)
  expect check(:indexed, :bits1, [colors(5), pixels], 1)
  expect check(:rgb, :bits8, [colors(1), pixels], 0xffffff)
  expect not check(:indexed, :bits8, [colors(3), pixels], 3)
  expect not check(:indexed, :bits1, [colors(5), pixels], 2)
  expect check(:indexed, :bits8, [colors(each(0, 257)), pixels]) fails :bad_palette
  expect check(:rgb, :bits8, [Chunk { name: "PLTE", data: [1, 2, 3, 4] }]) fails :bad_palette
}

test "a tRNS chunk has to fit the picture" {
  expect check(:gray, :bits2, [clear([0, 3]), pixels])
  expect check(:rgb, :bits16, [clear([1, 2, 3, 4, 5, 6]), pixels])
  expect check(:indexed, :bits8, [colors(2), clear([u8(1)].repeat(each(0, 1, 2))), pixels])

  misfits: List<(ColorType, Depth, List<Chunk>)> = [
    (:gray, :bits2, [clear([0, 4]), pixels]),
    (:gray, :bits8, [clear([0]), pixels]),
    (:gray, :bits8, [clear([0, 0]), clear([0, 0]), pixels]),
    (:gray, :bits8, [pixels, clear([0, 0])]),
    (:rgb, :bits8, [clear([0, 0]), pixels]),
    (:rgb, :bits8, [clear([0, 0, 0, 0, 1, 0]), pixels]),
    (:gray_alpha, :bits8, [clear([0, 0, 0, 0]), pixels]),
    (:rgb_alpha, :bits8, [clear([0, 0, 0, 0, 0, 0]), pixels]),
    (:indexed, :bits8, [colors(2), clear([1, 2, 3]), pixels]),
    (:indexed, :bits8, [clear([]), colors(2), pixels]),
  ]

  for (color_type, depth, kept) in misfits {
    expect check(color_type, depth, kept) fails :bad_transparency
  }
}

// The chunks that are left of these, in a picture with these colors.
fn stripped(color_type: ColorType, depth: Depth, kept: [Chunk], used: [Color]) -> List<Chunk> {
  header = Header { width: 2, height: 1, color_type, depth }
  bytes = Outline.read(start(header) + bytes_of(kept), header.shape()).stripped(used)
  expect Outline.read(bytes, header.shape()).header == header
  plain.chunks_of(concat([chunks.signature, bytes[1..]]))
}

test "stripping leaves the palette, and no extras on either side of the pixel data" {
  extra = Chunk { name: each("gAMA", "tEXt", "tIME", "hIST", "prVt", "plte", "trns"), data: "PLTE" }
  expect stripped(:gray, :bits8, [extra, pixels, extra], [0]) == [pixels]
  expect stripped(each(:indexed, :rgb), :bits8, [extra, colors(5), extra, pixels, extra], [0])
    == [colors(5), pixels]
}

test "stripping keeps a tRNS that makes a pixel transparent, whole and in its place" {
  cases: List<(ColorType, Depth, List<Chunk>, Color)> = [
    (:gray, :bits2, [clear([0, 3]), pixels], 3),
    (:gray, :bits16, [clear([1, 2]), pixels], 0x0201),
    (:rgb, :bits8, [colors(1), clear([0, 1, 0, 2, 0, 3]), pixels], 0x030201),
    (:rgb, :bits8, [clear([0, 1, 0, 2, 0, 3]), colors(1), pixels], 0x030201),
    (:indexed, :bits8, [colors(4), clear([255, 0, 9, 255]), pixels], 1),
    (:indexed, :bits8, [colors(4), clear([255, 254]), pixels], 1),
  ]

  note = Chunk { name: "tEXt", data: "a note" }
  for (color_type, depth, kept, color) in cases {
    expect stripped(color_type, depth, [note] + kept + [note], [0, color]) == kept
  }
}

test "stripping leaves out a tRNS that every pixel is opaque by" {
  expect stripped(:gray, :bits2, [clear([0, 3]), pixels], [0, 2]) == [pixels]
  expect stripped(:gray, :bits16, [clear([1, 2]), pixels], [0x0102]) == [pixels]
  harmless: List<List<u8>> = [[], [255, 255, 255], [255, 0]]
  for alphas in harmless {
    expect stripped(:indexed, :bits8, [colors(3), clear(alphas), pixels], [2, 0])
      == [colors(3), pixels]
  }
}
