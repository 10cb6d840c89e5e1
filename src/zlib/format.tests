test "the ranges are those of RFC 1951" {
  expect length_ranges[8] == Range { first: 11, extra_bits: 1 }
  expect length_ranges[27] == Range { first: 227, extra_bits: 5 }
  expect distance_ranges[4] == Range { first: 5, extra_bits: 1 }
  expect distance_ranges[29] == Range { first: 24577, extra_bits: 13 }
  expect literal_symbols == 286
}

test "the checksum is zlib's, in one step or in two" {
  expect adler32(1, "Wikipedia") == 0x11e60398
  expect adler32(adler32(1, "Wiki"), "pedia") == 0x11e60398
  expect adler32(1, List.filled(100_000, u8(255))) == 0x149a302c
}
