import ./png/header { ColorType, Depth }
import ./png/plain { Chunk, bytes_of, clear }

fn packed_png(color_type: ColorType, depth: Depth, before: [Chunk]) -> (Shape, List<u8>) {
  header = Header { width: 2, height: 1, color_type, depth }
  (header.shape(), outline.start(header) + bytes_of(before.list() + [Chunk { name: "IDAT" }]))
}

// The Netpbm form, maximum and raster that a PNG of two pixels gives.
fn as_netpbm(
  color_type: ColorType,
  depth: Depth,
  before: [Chunk],
  raster: [u8],
) -> (Form, Int, List<u8>) {
  (shape, kept) = packed_png(color_type, depth, before)
  colors = raster.chunks(raster.size / 2).map(pixel => pixel.load_le64_padded())
  output = convert(Contents { shape, colors, body: [], outline_bytes: kept }, :netpbm)
  expect output.outline is none

  converted = output.pixels.shape
  painted =
    output.pixels.colors.flat_map(color => color.le_bytes()[..converted.color_size()].list())
  (converted.form, converted.max_sample, painted)
}

const three_colors = Chunk { name: "PLTE", data: [1, 2, 3, 4, 5, 6, 7, 8, 9] }

test "without tRNS, the samples stay as they are" {
  expect as_netpbm(:gray, :bits1, [], [1, 0]) == (:pgm, 1, [1, 0])
  expect as_netpbm(:gray, :bits16, [], [1, 2, 3, 4]) == (:pgm, 65535, [1, 2, 3, 4])
  expect as_netpbm(:gray_alpha, :bits8, [], [9, 0, 8, 7]) == (:gray_alpha, 255, [9, 0, 8, 7])
  expect as_netpbm(:rgb, :bits8, [three_colors], "redsky") == (:ppm, 255, "redsky".bytes.list())
  wide = "0123456789abcdef".bytes.list()
  expect as_netpbm(:rgb_alpha, :bits16, [], wide) == (:rgb_alpha, 65535, wide)
}

test "the tRNS color is kept with alpha 0, and the rest are opaque" {
  expect as_netpbm(:gray, :bits2, [clear([0, 2])], [2, 1]) == (:gray_alpha, 3, [2, 0, 1, 3])
  expect as_netpbm(:gray, :bits16, [clear([1, 2])], [1, 2, 2, 1])
    == (:gray_alpha, 65535, [1, 2, 0, 0, 2, 1, 255, 255])
  expect as_netpbm(:rgb, :bits8, [clear([0, 1, 0, 2, 0, 3])], [1, 2, 3, 1, 2, 4])
    == (:rgb_alpha, 255, [1, 2, 3, 0, 1, 2, 4, 255])
  expect as_netpbm(:rgb, :bits16, [clear([1, 2, 3, 4, 5, 6])], [1, 2, 3, 4, 5, 6, 1, 2, 3, 4, 5, 7])
    == (:rgb_alpha, 65535, [1, 2, 3, 4, 5, 6, 0, 0, 1, 2, 3, 4, 5, 7, 255, 255])
}

test "an indexed picture gives its colors at maximum 255" {
  expect as_netpbm(:indexed, :bits2, [three_colors], [2, 0]) == (:ppm, 255, [7, 8, 9, 1, 2, 3])
  expect as_netpbm(:indexed, :bits2, [three_colors, clear([0, 50])], [2, 1])
    == (:rgb_alpha, 255, [7, 8, 9, 255, 4, 5, 6, 50])
  expect as_netpbm(:indexed, :bits8, [three_colors, clear([])], [0, 0])
    == (:rgb_alpha, 255, [1, 2, 3, 255, 1, 2, 3, 255])
}

test "a PNG stays a PNG, with its indexes and chunks" {
  (shape, kept) = packed_png(:indexed, :bits2, [three_colors])
  contents = Contents { shape, colors: [2, 0], body: [], outline_bytes: kept }
  output = convert(contents, each(none, some(Format.png)))
  expect output.pixels == contents and output.outline?.before == bytes_of([three_colors])
}

test "a forged outline is refused, in any format" {
  format: Format? = each(none, some(Format.png), some(Format.netpbm))
  (shape, kept) = packed_png(:indexed, :bits2, [three_colors])
  sound = Contents { shape, colors: [0], body: [], outline_bytes: kept }
  for forged in [
    Contents { ..sound, colors: [3] },
    Contents { ..sound, outline_bytes: kept[..kept.size - 1] },
    Contents { ..sound, shape: Shape { ..shape, form: :ppm } },
    Contents { ..sound, shape: Shape { ..shape, max_sample: 7 } },
  ] {
    expect convert(forged, format) fails :bad_outline
  }
}
