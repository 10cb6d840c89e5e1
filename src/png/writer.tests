import random
import ./plain

fn written(header: Header, raster: [u8], bytes_in_band: Size) -> List<u8> {
  var file = start(header), writer = Writer.new(header, bytes_in_band)
  for row in raster.chunks(raster.size / header.height) {
    writer.add_row(row, chunk => file.extend(chunk))
  }

  file + end()
}

test "the plain version reads every kind of picture back, whatever the size of a band" (
  any_header: Header,
  seed: u64,
) {
  header = plain.small(any_header)
  raster = plain.any_raster(header, seed)
  file = written(header, raster, each(1, 50, band_size))
  expect plain.raster_in(file, header) == raster

  found = plain.chunks_of(file)
  expect found[0] == plain.Chunk { name: "IHDR", data: header.bytes() }
  expect found.last() == plain.Chunk { name: "IEND" }
}

test "a smooth picture is filtered, and scattered tiles aren't" {
  header = Header { width: 128, height: 128, color_type: :gray, depth: :bits8 }
  bowl = List.filled_by(128 * 128, i => u8(((i % 128).pow(2) + (i / 128).pow(2)) / 128))
  expect written(header, bowl, band_size).size < 5000

  noise = plain.any_raster(header, 3)
  tiles = List.filled_by(128 * 128, i => noise[Int(noise[i / 16]) % 16 * 16 + i % 16] *% 77)
  expect written(header, tiles, band_size).size < 2500
}

test "a band that's far larger than the last comes back, by its best attempt" {
  header = Header { width: 40_000, height: 9, color_type: :gray, depth: :bits8 }
  var rng = random.new(1)
  noise = List.filled_by(header.width, _ => u8(rng.below(256)))

  // Each band has three like rows. They're wider than a match can reach, so they need a filter.
  blank = List.filled(3 * header.width, u8(0))
  raster = concat([blank, noise.repeat(3), blank])
  file = written(header, raster, 3 * header.width)
  expect plain.raster_in(file, header) == raster
  expect header.width < file.size < header.width + 2000
}
