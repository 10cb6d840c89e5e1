const shape = Shape { form: :ppm, width: 300, height: 2, max_sample: 255 }

fn sample() -> List<u8> {
  write(Contents { shape, colors: [0x030201, 0x060504], body: [7, 8] })
}

fn with_checksum(bytes: [u8]) -> List<u8> { concat([bytes, crc.crc32(0, bytes).le_bytes()]) }

test "the layout, worked by hand" {
  fields = [u8(1), 0xac, 0x02, 2, 0xff, 0x01, 2]
  expect sample() == with_checksum(concat(["FCP", [1], fields, [1, 2, 3, 4, 5, 6], [7, 8]]))
}

test "a PNG's outline comes first, in version 2" {
  file = write(Contents { ..read(sample()), outline_bytes: some([5, 6, 7]) })
  expect file == with_checksum(concat(["FCP", [2, 3, 5, 6, 7], sample()[4..sample().size - 4]]))
}

test "an outline that's empty or runs past the end is refused" {
  rest = sample()[4..sample().size - 4].list()
  expect read(with_checksum(concat(["FCP", [2, each(0, 100)], rest]))) fails :bad_header
}

test "what was written reads back" (any_shape: Shape, first: u8, more: List<u8>, body: List<u8>) {
  colors = concat([[first], more]).map(byte => u64(byte) << (8 * any_shape.color_size() - 8))
  repeated = more.repeat(each(0, 1, 200))
  outline_bytes: [u8]? = if repeated.is_empty() { none } else { repeated }
  contents = Contents { shape: any_shape, colors, body, outline_bytes }
  file = write(contents)
  expect read(file) == contents
}

test "a file with any bit flipped, or cut or extended anywhere, is refused" {
  file = sample()
  for at in 0..file.size {
    expect read(file[..at]) fails _
    expect read(concat([file[..=at], [0], file[at + 1..]])) fails _
    for bit in 0..8 {
      var flipped = copy file
      flipped[at] ^= u8(1) << bit
      expect read(flipped) fails _
    }
  }
}

test "other files and other versions are told apart from damage" {
  expect read("P6 1 1 255 abc") fails :not_packed
  expect read(concat(["FCP", [each(0, 3)], "later"])) fails :other_version
  expect read("FCP") fails :bad_checksum
}

fn forged(fields: [u64]) -> List<u8> {
  var file = concat(["FCP", [1]])
  for field in fields { leb128.put(edit file, field) }
  with_checksum(file)
}

test "an impossible header is refused, even with a right checksum" {
  // The last field stands in for a palette of one gray.
  expect read(forged([0, 1, 1, 1, 1, 9])).colors == [9]
  expect read(forged([0, 1, 1])) fails :bad_header
  expect read(forged([8, 1, 1, 1, 1, 9])) fails :bad_header
  expect read(forged([0, each(0, 1 << 24 | 1, u64.max_value()), 1, 1, 1, 9])) fails :bad_header
  expect read(forged([0, 1, 0, 1, 1, 9])) fails :bad_header
  expect read(forged([0, 1, 1, 65536, 1, 9])) fails :bad_header
  expect read(forged([0, 1, 1, 1, each(0, 2, 1 << 32), 9])) fails :bad_header
}
