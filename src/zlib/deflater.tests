import random
import ./format { window_size }
import ./streams { inflate_whole }

fn compress_all(stretch: Stretch) -> List<u8> { compress(stretch) else panic("it has no limit") }

// Compresses the bytes in two stretches, and returns the size of the stream.
fn expect_read_back(bytes: [u8], cut: Size, likely_distance: Size) -> Size {
  stream = concat([
    header,
    compress_all(Stretch { bytes: bytes[..cut], likely_distance, is_last: false }),
    compress_all(Stretch { bytes, start: cut, likely_distance }),
    format.adler32(1, bytes).be_bytes(),
  ])

  expect inflate_whole(stream) == bytes
  stream.size
}

test "any bytes come back" (runs: List<(u8, u8)>, cut: u16, likely_distance: u8) {
  bytes = runs.flat_map(((byte, count)) => [byte % 3, byte % 2].repeat(count))
  _ = expect_read_back(bytes, Int(cut) % (bytes.size + 1), likely_distance)
}

fn noise(size: Size) -> List<u8> {
  var rng = random.new(1)
  List.filled_by(size, _ => u8(rng.below(256)))
}

test "a repeat is found as far back as the window reaches, even in the stretch before" {
  near = expect_read_back(noise(window_size).repeat(2), window_size, each(0, window_size))
  expect near < window_size + 1000

  too_far = window_size + 1
  expect expect_read_back(noise(too_far).repeat(2), too_far, too_far) < 2 * too_far + 1000
}

test "a long run takes about two bits for each match" {
  expect expect_read_back(List.filled(258_000, u8(7)), 0, 1000) < 300
}

test "short repeats are still found after a long stretch of noise" {
  (count, size) = (200, 20)
  words = noise(count * size)
  shuffled = List.filled_by(words.size, i => words[i / size * 77 % count * size + i % size])
  expect expect_read_back(words + shuffled, 0, 0) < words.size + 4 * count
}

test "it gives up just if the result is too large" {
  // Noise is all literals, and a grain of a few values is nearly all matches.
  values = each(256, 4)
  bytes = noise(each(0, 100, 3 * tokens_in_block)).map(byte => u8(Int(byte) % values))
  whole = compress_all(Stretch { bytes })
  expect compress(Stretch { bytes }, whole.size) == whole
  expect compress(Stretch { bytes }, each(0, whole.size / 2, whole.size - 1)) is none
}
