// After its signature, a PNG is a series of chunks. Each has its data's size, a name of four
// letters, the data, and the CRC-32 of the name and the data.
import crc
import ./problem { Problem }

must not panic

pub const signature: [u8; 8] = [0x89, 'P', 'N', 'G', '\r', '\n', 0x1a, '\n']

pub const head_size = 8
pub const checksum_size = 4
pub const max_size = (1 << 31) - 1

pub fn put(name: Str, data: [u8], edit file: List<u8>) {
  require data.size <= max_size

  file.put_be32(u32(data.size))
  file.extend(name)
  file.extend(data)
  file.put_be32(crc.crc32(crc.crc32(0, name), data))
}

pub data Head { size: u32, name: [u8] }

// Reads the size and the name of the chunk that the bytes start with.
pub fn read_head(bytes: [u8]) -> Head fails Problem {
  claim if succeeds { bytes.size >= head_size }

  if bytes.size < head_size { fail :cut_short }
  head = Head { size: bytes.load_be32(0), name: bytes[4..head_size] }
  if head.size > max_size or not head.name.all(byte => byte.is_letter()) { fail :bad_chunk }
  head
}

// Returns the data of the chunk that the bytes start with, if its checksum is right.
pub fn read_data(bytes: [u8]) -> [u8] fails Problem {
  claim if succeeds { head_size + result.size + checksum_size <= bytes.size }

  end = head_size + Int(read_head(bytes).size)
  checksum = bytes.be32(end) else fail :cut_short
  if checksum != crc.crc32(0, bytes[4..end]) { fail :bad_checksum }
  bytes[head_size..end]
}

// What becomes of a chunk that comes after the header.
pub type Role = pixels | end | kept | dropped

// These are marked unsafe to copy, but still hold of the same samples.
const still_true: List<Text> = [
  "PLTE", "tRNS", "gAMA", "cHRM", "sRGB", "iCCP", "cICP", "mDCV", "cLLI", "sBIT", "bKGD", "hIST",
  "sPLT", "tIME", "sCAL", "pCAL", "sTER",
]

pub fn role_of(name: [u8]) -> Role fails Problem {
  match name {
    "IDAT" => :pixels
    "IEND" => :end
    "IHDR" => fail :misplaced_chunk
    "acTL" | "fcTL" | "fdAT" => fail :animated
    _ if still_true.any(known => known.bytes == name) => :kept
    // A capital first marks a critical chunk, and a capital last one that's unsafe to copy.
    ['A'..='Z', ..] => fail :unknown_chunk
    [.., 'A'..='Z'] => :dropped
    else => :kept
  }
}
