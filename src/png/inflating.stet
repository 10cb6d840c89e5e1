// Decompresses a PNG's pixel data, where a fault of the stream counts as one of the PNG.
import /src/zlib/inflater { Inflater }
import ./problem { Problem }

// Whether this many bytes are ready. If not, the inflater has ended or needs more input.
pub fn fill(edit source: Inflater, input: [u8], wanted: u32) -> Bool fails Problem {
  source.fill(input, wanted) catch problem {
    fail match problem {
      :broken => Problem.bad_compression
      :bad_checksum => Problem.bad_data_checksum
    }
  }
}
