import codec

// Gives the stream to an inflater in pieces of this size. It's none if the stream doesn't end.
fn inflated(stream: [u8], piece_size: Int = 1 << 20) -> List<u8>? {
  var inflater = Inflater.new(), input = List<u8>(), all = List<u8>()
  for piece in stream.chunks(piece_size) {
    inflater.release(edit input)
    input.extend(piece)
    while inflater.fill(input, 1) {
      all.extend(inflater.ready())
      inflater.skip(inflater.ready().size)
    }
  }

  if inflater.has_ended() and inflater.has_read_all(input) { all } else { none }
}

fn bytes_of(hex: Str) -> List<u8> { codec.from_hex(hex) else panic("the sample is hex") }

// These are zlib's own, with a stored block, a fixed code and a code of the block's own.
const samples: List<(Text, Text)> = [
  ("7801010600f9ff73746f726564093c0292", "stored"),
  ("78da4b4c4a4e44428a0033d505e0", "abcabcabcabcabc!"),
  (
    "780105c1010100000082a0add8ff0f018401010560200440c001ce631729",
    "aaaabaaacaaaaaabaaaaaabbaaaaaaaaacaaaaabaaabaaaaaaaaaabaaaaaa",
  ),
]

test "each kind of block is read, however the input is cut up" {
  for (hex, text) in samples {
    expect inflated(bytes_of(hex), each(1, 2, 7, 99)) == text.bytes
  }
}

test "a stream that's cut short or goes on is no whole stream" {
  for (hex, _) in samples {
    stream = bytes_of(hex)
    for size in 0..stream.size { expect inflated(stream[..size]) is none }
    expect inflated(stream + [0]) is none
  }
}

test "a flipped bit never gives other bytes" {
  for (hex, text) in samples {
    var stream = bytes_of(hex)
    for bit in 0..8 * stream.size {
      stream[bit / 8] ^= u8(1) << (bit % 8)
      found = inflated(stream) catch _ { none }
      expect found is none or found == text.bytes
      stream[bit / 8] ^= u8(1) << (bit % 8)
    }
  }
}

test "a wrong header or checksum is refused" {
  // Another method, too large a window, a preset dictionary and wrong check bits.
  for header in ["7918", "881c", "7820", "7802"] {
    expect inflated(bytes_of("{header}030000000001")) fails :broken
  }

  expect inflated(bytes_of("7801030000000001")) == []
  expect inflated(bytes_of("7801030000000002")) fails :bad_checksum
}

// A last block with these fields, each of which is a value and its number of bits.
fn block_of(fields: [(Int, Int)]) -> List<u8> {
  var out = low_bits.Writer.append_to([0x78, 0x01])
  out.put(1, 1)
  for (value, size) in fields { out.put(value, size) }
  out.finish() + List.filled(20, u8(0))
}

test "an impossible block is refused" {
  fixed = (1, 2)
  own = (2, 2)
  letter = (0b1000_1001, 8)
  length_3 = (0b100_0000, 7)
  expect inflated(block_of([(3, 2)])) fails :broken
  expect inflated(block_of([(0, 7), (1, 16), (1, 16)])) fails :broken

  // A match from before the start, and the unused symbols of length and distance.
  expect inflated(block_of([fixed, letter, length_3, (0b10000, 5)])) fails :broken
  expect inflated(block_of([fixed, letter, (0b0110_0011, 8)])) fails :broken
  expect inflated(block_of([fixed, letter, length_3, (0b01111, 5)])) fails :broken

  // Too many symbols.
  expect inflated(block_of([own, (30, 5), (0, 5)])) fails :broken
  expect inflated(block_of([own, (0, 5), (30, 5)])) fails :broken

  // A repeat of no length, zeros past the last symbol, and no code for the end of the block.
  repeats_and_zeros = (0b000_001_000_001, 12)
  zeros = (1, 1)
  start = [own, (0, 14), repeats_and_zeros].list()
  expect inflated(block_of(start + [(0, 1)])) fails :broken
  expect inflated(block_of(start + [zeros, (127, 7), zeros, (each(127, 109), 7)])) fails :broken
}

test "a match reaches the whole window back, after older output has been dropped" {
  window = List.filled_by(window_size, i => u8(i * i / 7 % 251))
  var out = low_bits.Writer.append_to(concat([[0x78, 0x01, 0, 0, 0x80, 0xff, 0x7f], window]))
  out.put(0b011, 3)
  for _ in 0..2000 {
    out.put(0b1010_0011, 8)
    out.put(0b10111, 5)
    out.put(8191, 13)
  }

  out.put(0, 7)
  expected = window.repeat(20)[..window_size + 2000 * 258].list()
  expect inflated(concat([out.finish(), format.adler32(1, expected).be_bytes()])) == expected
}
