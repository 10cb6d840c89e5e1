import ./plain { Chunk, bytes_of, chunks_for, file_of }

// A file's raster and outline, when each step sees at most this many bytes.
fn read_all(file: [u8], seen: Int = 1 << 20) -> (List<u8>, List<u8>) {
  var reader = Reader.new(file), at = start_size, raster = List<u8>()
  while not reader.has_ended() {
    at += reader.step(file[at..].first_items(seen))
    while reader.advance() { raster.extend(reader.span()) }
  }

  expect at == file.size
  colors = raster.chunks(reader.shape().color_size()).map(pixel => pixel.load_le64_padded())
  (raster, reader.finish(colors))
}

const tiny = Header { width: 3, height: 2, color_type: :indexed, depth: :bits2 }
const indexes: List<u8> = [0, 1, 2, 2, 1, 0]
const note = Chunk { name: "tEXt", data: "Title and some more words" }

// IHDR, PLTE, IDAT and IEND.
fn sound() -> List<Chunk> { chunks_for(tiny, indexes) }

fn with_chunk(at: Size, chunk: Chunk) -> List<u8> {
  var all = sound()
  all.insert(at, chunk)
  file_of(all)
}

test "the pixel data may be cut up anyhow, and the kept chunks stay in order" {
  [first, colors, pixels, last] = sound() else panic("there are four")
  (unsafe, time) = (Chunk { name: "prVT", data: [1] }, Chunk { name: "tIME", data: [2] })
  empty = Chunk { name: "IDAT" }
  parts = pixels.data.chunks(each(1, 99)).map(data => Chunk { name: "IDAT", data })
  before: List<Chunk> = [first, note, unsafe, colors, time, empty]
  file = file_of(before + parts + [empty, unsafe, time, note, last])
  kept = bytes_of([note, colors, time, empty, time, note])
  expect read_all(file, each(step_size, 1000)) == (indexes, concat([[1], kept]))
}

test "a file that's cut short, or has any bit flipped, is refused" {
  var file = with_chunk(3, Chunk { name: each("tEXt", "prVT"), data: [1, 2] })
  for at in signature.size..file.size {
    expect read_all(file[..at]) fails :cut_short
    for bit in 0..8 {
      file[at] ^= u8(1) << bit
      expect read_all(file) fails _
      file[at] ^= u8(1) << bit
    }
  }
}

fn with_field(at: Size, bytes: [u8]) -> List<u8> {
  var all = sound()
  all[0].data[at..at + bytes.size].copy_from(bytes)
  file_of(all)
}

test "an impossible header is refused" {
  side = each(u32(0), (1 << 24) + 1, u32.max_value())
  expect read_all(with_field(each(0, 4), side.be_bytes())) fails :bad_side

  faults: List<List<u8>> = [
    [3, 0],
    [16, 3],
    [4, 2],
    [1, 4],
    [2, 6],
    [8, 1],
    [8, 7],
    [2, 3, 1],
    [2, 3, 0, 1],
    [2, 3, 0, 0, 2],
  ]

  for fields in faults { expect read_all(with_field(8, fields)) fails :bad_header }
  expect read_all(with_chunk(0, note)) fails :bad_header
  expect read_all(with_chunk(0, Chunk { name: "IHDR", data: tiny.bytes() + [0] })) fails :bad_header
}

test "a critical chunk that's unknown, missing or out of place is refused" {
  [first, colors, pixels, last] = sound() else panic("there are four")
  expect read_all(with_chunk(each(1, 3), Chunk { name: "NEWs" })) fails :unknown_chunk
  expect read_all(file_of([first, pixels, last])) fails :missing_palette
  expect read_all(file_of([first, colors, last])) fails :missing_pixels
  expect read_all(file_of([first, pixels, colors, last])) fails :misplaced_chunk
  expect read_all(with_chunk(each(1, 3), first)) fails :misplaced_chunk
  expect read_all(with_chunk(3, Chunk { name: "IEND", data: [0] })) fails :bad_chunk

  between = Chunk { name: each("tEXt", "prVT") }
  split = file_of([first, colors, pixels, between, Chunk { name: "IDAT" }, last])
  expect read_all(split) fails :misplaced_chunk
}

test "an index outside the palette, a misfit tRNS and animation are refused" {
  var all = sound()
  all[1].data.truncate(6)
  expect read_all(file_of(all)) fails :bad_index
  expect read_all(with_chunk(2, Chunk { name: "tRNS", data: "12345" })) fails :bad_transparency
  expect read_all(with_chunk(each(1, 3), Chunk { name: each("acTL", "fdAT") })) fails :animated
}
