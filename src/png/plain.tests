// A slow, plain version of PNG's layout, written from its standard for the tests of several
// modules.
import crc
import random
import /src/zlib/deflater
import /src/zlib/format
import /src/zlib/streams { inflate_whole }
import ./header { Header }

pub data Chunk { name: Text, data: List<u8> = [] }

// A chunk that makes some colors transparent.
pub fn clear(data: [u8]) -> Chunk { Chunk { name: "tRNS", data } }

pub fn bytes_of(chunks: [Chunk]) -> List<u8> {
  chunks.flat_map(chunk => {
    named = concat([chunk.name, chunk.data])
    concat([u32(chunk.data.size).be_bytes(), named, crc.crc32(0, named).be_bytes()])
  })
}

pub fn chunks_of(file: [u8]) -> List<Chunk> {
  expect file.starts_with([137, 80, 78, 71, 13, 10, 26, 10])
  var found = List<Chunk>(), at = 8
  while at < file.size {
    end = at + 8 + file.load_be32(at)
    expect file.load_be32(end) == crc.crc32(0, file[at + 4..end])
    found.push(Chunk { name: file[at + 4..at + 8].utf8_lossy(), data: file[at + 8..end].list() })
    at = end + 4
  }

  found
}

fn bits_in_pixel(header: Header) -> Int {
  header.depth.bits * [1, 0, 3, 1, 2, 0, 4][header.color_type.code]
}

// What a filter subtracts from a byte of a row.
fn guess(header: Header, filter: Int, row: [u8], above: [u8], at: Int) -> u8 {
  step = max(bits_in_pixel(header) / 8, 1)
  (a, b, c) =
    (Int(row.get(at - step) else 0), Int(above.get(at) else 0), Int(above.get(at - step) else 0))

  paeth = [a, b, c].min_by(byte => (a + b - c - byte).abs()) else 0
  u8([0, a, b, (a + b) / 2, paeth][filter])
}

// The raster of a PNG that isn't interlaced.
pub fn raster_in(file: [u8], header: Header) -> List<u8> {
  stream = chunks_of(file).filter(chunk => chunk.name == "IDAT").flat_map(chunk => chunk.data)
  size = 1 + (header.width * bits_in_pixel(header) + 7) / 8
  lines = inflate_whole(stream)
  expect lines.size == size * header.height

  var raster = List<u8>(), above = List<u8>()
  bits = header.depth.bits
  for line in lines.chunks(size) {
    var row = List<u8>()
    for at, byte in line[1..] { row.push(byte +% guess(header, line[0], row, above, at)) }
    raster.append(
      if bits >= 8 {
        row
      } else {
        List.filled_by(header.width, x => (row[x * bits / 8] <<% (x * bits % 8)) >> (8 - bits))
      }
    )

    above = row
  }

  raster
}

// The pass that each pixel of an interlaced picture is in.
const adam7: List<Text> = [
  "16462646", "77777777", "56565656", "77777777", "36463646", "77777777", "56565656", "77777777",
]

// A picture's rows before they're compressed. They take turns with the filters, and any spare bits
// are set.
pub fn filtered_rows(header: Header, raster: [u8], is_interlaced: Bool) -> List<u8> {
  var all = List<u8>(), filter = header.width
  for pass in "1234567".bytes {
    var above = List<u8>()
    for y in 0..header.height {
      var samples = List<u8>()
      for x in 0..header.width {
        if pass != if is_interlaced { adam7[y % 8][x % 8] } else { '1' } { continue }
        samples.extend(raster.chunk(y * header.width + x, header.shape().color_size()))
      }

      if samples.is_empty() { continue }
      row = row_of(samples, min(header.depth.bits, 8))
      filter = (filter + 1) % 5
      all.push(u8(filter))
      for at, byte in row { all.push(byte -% guess(header, filter, row, above, at)) }
      above = row
    }
  }

  all
}

fn row_of(samples: [u8], bits: Int) -> List<u8> {
  samples.chunks(8 / bits).map(group => {
    var byte = 0
    for i in 0..8 / bits {
      byte = (byte << bits) + (Int(group.get(i) else 255) % (1 << bits))
    }

    u8(byte)
  })
}

pub fn compressed(bytes: [u8]) -> List<u8> {
  concat([
    deflater.header,
    deflater.compress(deflater.Stretch { bytes }) else panic("it has no limit"),
    format.adler32(1, bytes).be_bytes(),
  ])
}

pub fn file_of(chunks: [Chunk]) -> List<u8> {
  concat([[137, 80, 78, 71, 13, 10, 26, 10], bytes_of(chunks)])
}

// The chunks of a picture with no others than it needs. A palette has every index's color.
pub fn chunks_for(header: Header, raster: [u8], is_interlaced: Bool = false) -> List<Chunk> {
  fields = concat([header.bytes()[..12], [u8(Int(is_interlaced))]])
  var chunks: List<Chunk> = [Chunk { name: "IHDR", data: fields }]
  if header.color_type is :indexed {
    chunks.push(Chunk {
      name: "PLTE",
      data: List.filled_by(3 << header.depth.bits, i => u8(i % 9)),
    })
  }

  chunks.push(Chunk {
    name: "IDAT",
    data: compressed(filtered_rows(header, raster, is_interlaced)),
  })

  chunks + [Chunk { name: "IEND" }]
}

// The same picture, cut down to a size that's quick to test.
pub fn small(header: Header) -> Header {
  Header { ..header, width: 1 + header.width % 19, height: 1 + header.height % 11 }
}

// Noise, with some slopes so that each filter has its turn.
pub fn any_raster(header: Header, seed: u64) -> List<u8> {
  var rng = random.new(seed)
  spread = 1 << rng.below(9)
  List.filled_by(header.shape().raster_size(), i => {
    u8.wrap((i + rng.below(spread)) & header.depth.max_sample)
  })
}
