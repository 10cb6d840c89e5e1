fn squeezed(samples: [u8], depth: Depth) -> List<u8> {
  var row = List<u8>()
  squeeze(samples, depth, edit row)
  row
}

test squeezed {
  [1, 0, 1, 1, 0, 0, 0, 0, 1], :bits1 => [0b1011_0000, 0b1000_0000]
  [1, 2, 3, 3, 1], :bits2             => [0b0110_1111, 0b0100_0000]
  [10, 11, 12], :bits4                => [0xab, 0xc0]
  [1, 2], :bits16                     => [1, 2]
}

test "samples come back from a row" (bytes: List<u8>, depth: Depth) {
  samples = bytes.map(byte => byte & u8.wrap(depth.max_sample))
  var back = List.filled(samples.size, u8(0))
  spread(squeezed(samples, depth), depth, edit back)
  expect back == samples
}
