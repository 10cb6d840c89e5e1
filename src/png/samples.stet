// In a PNG's row, samples of fewer than 8 bits share bytes, with the first one highest. In a
// raster, each has a byte to itself. Larger samples are the same in both.
import ./header { Depth }

// Adds a raster's samples to a row. They mustn't be above the depth's largest value.
pub fn squeeze(samples: [u8], depth: Depth, edit row: List<u8>) {
  match depth {
    :bits1 => squeeze_by(samples, 1, edit row)
    :bits2 => squeeze_by(samples, 2, edit row)
    :bits4 => squeeze_by(samples, 4, edit row)
    :bits8 | :bits16 => row.extend(samples)
  }
}

inline fn squeeze_by(samples: [u8], bits: Int, edit row: List<u8>) {
  for group in samples.chunks(8 / bits) {
    var byte = u8(0)
    for i, sample in group { byte |= sample <<% shift_of(i, bits) }
    row.push(byte)
  }
}

// Fills a raster with a row's samples. Any bits after them are ignored.
pub fn spread(row: [u8], depth: Depth, edit samples: [u8]) {
  require row.size == (samples.size * min(depth.bits, 8)).ceil_div(8)

  match depth {
    :bits1 => spread_by(row, 1, edit samples)
    :bits2 => spread_by(row, 2, edit samples)
    :bits4 => spread_by(row, 4, edit samples)
    :bits8 | :bits16 => samples.copy_from(row)
  }
}

inline fn spread_by(row: [u8], bits: Int, edit samples: [u8]) {
  for i in 0..samples.size {
    samples[i] = (row[i * bits / 8] >> shift_of(i, bits)) & u8((1 << bits) - 1)
  }
}

inline fn shift_of(sample: Int, bits: Int) -> Int { 8 - bits - sample * bits % 8 }
