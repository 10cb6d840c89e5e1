import codec
import random
import ./drawings { dithered, gray, grid_of, raster_of }
import ./picture { Form, MaxSample, Shape }
import ./plain
import ./unpacker { unpack }

type SmallSide = Int where 1 <= it <= 20

fn unpacked(contents: Contents) -> List<u8> {
  var raster = List<u8>()
  unpack(contents, row => raster.extend(row))
  raster
}

fn expect_round_trip(shape: Shape, raster: [u8]) {
  file = pack(grid_of(shape, raster))
  contents = container.read(file)
  expect contents.shape == shape and unpacked(contents) == raster
}

test "every pixel of any form of picture comes back" (
  form: Form,
  width: SmallSide,
  height: SmallSide,
  max_sample: MaxSample,
  largest_byte: u8,
  seed: u64,
) {
  shape = Shape { form, width, height, max_sample }
  var rng = random.new(seed)
  expect_round_trip(shape, List.filled_by(shape.raster_size(), _ => {
    u8(rng.below(Int(largest_byte) + 1))
  }))
}

test "the colors under full transparency come back" {
  shape = Shape { form: :rgb_alpha, width: 2, height: 2, max_sample: 255 }
  expect_round_trip(shape, [255, 0, 0, 0, 0, 255, 0, 0, 0, 0, 0, 0, 255, 0, 0, 255])
}

test "a body that's too short or too long is refused" {
  file = pack(grid_of(gray(3, 3), [1, 2, 3, 3, 1, 2, 1, 1, 3]))
  contents = container.read(file)
  longer = concat([contents.body, [0]])
  expect unpacked(Contents { ..contents, body: longer }) fails container.Problem.bad_body
  expect unpacked(Contents { ..contents, body: [] }) fails container.Problem.bad_body
  expect unpacked(Contents {
    ..contents,
    shape: gray(300, 1 << 24),
  }) fails container.Problem.bad_body
}

// A checksum doesn't stop a forger, so the decoder has to stand up to any body.
test "a forged body is refused, or gives only the palette's colors" (
  width: SmallSide,
  height: SmallSide,
  body: List<u8>,
) {
  var rows = 0
  unpack(Contents { shape: gray(width, height), colors: [1, 2, 3, 4, 5], body }, row => {
    expect row.size == width and row.all(color => 1 <= color <= 5)
    rows += 1
  }) catch e {
    expect e == container.Problem.bad_body
    return
  }

  expect rows == height
}

// Any change to the model changes these bytes, and so needs a new version of the format.
test "a file of version 1, with both narrow and wide regions, still unpacks" {
  set_time_limit(120s)
  hex = "46435001004030ff01040001020330b0b25fdfda7e4bd3efe28972ecbcd158fcb77161ff0bd0b4ac45f6026b"
    + "9048978bec4d368951073af3d111f5bdd62c39843719e0d4ae969be3e291b06aa7fe"
  file = codec.from_hex(hex) else panic("the sample is hex")
  raster = raster_of(64, 48, (x, y) => {
    if x < 48 { dithered(x, y, 1 + (x + y) / 6) } else { (x / 5 + y / 9) % 4 }
  })

  picture = grid_of(gray(64, 48), raster)
  expect unpacked(container.read(file)) == raster
  expect pack(picture) == file

  // The file has regions of both kinds.
  for is_wide in [[false; 12].list(), [true; 12].list()] {
    expect plain.encode(picture, is_wide).body != container.read(file).body
  }
}

test "a palette that just fits a width of number comes back, and so does one that just doesn't" {
  set_time_limit(120s)
  count = each(256, 257, 65_536, 65_537)

  // The last color comes once more at the end, away from where it first was.
  colors = List.filled_by(count, i => u32(i)) + [0, 0, u32(count - 1)]
  shape = Shape { form: :rgb_alpha, width: colors.size, height: 1, max_sample: 255 }
  expect_round_trip(shape, colors.flat_map(color => color.le_bytes().list()))
}
