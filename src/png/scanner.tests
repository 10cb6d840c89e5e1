import ./plain { compressed, filtered_rows }

fn scanned(header: Header, is_interlaced: Bool, stream: [u8], piece_size: Int) -> List<u8> {
  var scanner = Scanner.new(header, is_interlaced, Pace { span_width: 64, batch_size: piece_size })
  var raster = List<u8>()
  for piece in stream.chunks(piece_size) {
    scanner.add(piece)
    while scanner.advance() { raster.extend(scanner.span) }
  }

  scanner.end_input()
  while scanner.advance() { raster.extend(scanner.span) }
  raster
}

fn expect_raster(header: Header, seed: u64) {
  (raster, is_interlaced) = (plain.any_raster(header, seed), each(false, true))
  stream = compressed(filtered_rows(header, raster, is_interlaced))
  expect scanned(header, is_interlaced, stream, each(7, 1 << 20)) == raster
}

test "every kind of picture is read, interlaced or not" (header: Header, seed: u64) {
  expect_raster(plain.small(header), seed)
}

test "a row of several spans is read" (header: Header, seed: u64) {
  expect_raster(Header { ..header, width: 120 + header.width % 16, height: 5 }, seed)
}

test "a picture can be too small to have some of the passes" {
  expect_raster(
    Header { width: each(1..=5), height: each(1..=5), color_type: :gray, depth: :bits2 },
    1,
  )
}

const square = Header { width: 9, height: 9, color_type: :gray, depth: :bits8 }

test "anything but just the picture's rows is refused" {
  (is_interlaced, piece_size) = (each(false, true), each(1, 1 << 20))
  rows = filtered_rows(square, plain.any_raster(square, 1), is_interlaced)
  stream = compressed(rows)
  var faults: List<(List<u8>, Problem)> = [
    (compressed(rows + [0]), :too_many_pixels),
    (compressed(concat([[5], rows[1..]])), :bad_filter),
    (stream + [0], :bad_compression),
    (concat([[0], stream[1..]]), :bad_compression),
    (concat([stream[..stream.size - 1], [~stream[stream.size - 1]]]), :bad_data_checksum),
  ]

  for size in 0..rows.size { faults.push((compressed(rows[..size]), :too_few_pixels)) }
  for size in 0..stream.size { faults.push((stream[..size].list(), :short_data)) }
  for (faulty, expected) in faults {
    found: Problem? = {
      _ = scanned(square, is_interlaced, faulty, piece_size)
      none
    } catch e {
      e
    }

    expect found == expected
  }
}

test "a huge picture with little data is refused at once" {
  huge = Header { width: 1 << 16, height: 1 << 24, color_type: :rgb_alpha, depth: :bits16 }
  stream = compressed(List.filled(5000, u8(0)))
  expect scanned(huge, each(false, true), stream, 100) fails :too_few_pixels
}
