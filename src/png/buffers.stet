// The scanner and its passes both keep buffers of pixels, and draw on an inflater's.
import /src/zlib/inflater { Inflater }
import ./problem { Problem }

pub fn resize(edit bytes: List<u8>, size: Size) {
  bytes.truncate(size)
  bytes.grow_to(size, 0)
}

// Whether this many bytes are ready. If not, the inflater has ended or needs more input.
pub fn fill(edit source: Inflater, input: [u8], wanted: u32) -> Bool fails Problem {
  source.fill(input, wanted) catch problem {
    fail match problem {
      :broken => Problem.bad_compression
      :bad_checksum => Problem.bad_data_checksum
    }
  }
}
