// After its signature, a PNG is a series of chunks. Each has its data's size, a name of four
// letters, the data, and the CRC-32 of the name and the data.
import crc
import ./problem { Problem }

must not panic

pub const signature: [u8; 8] = [0x89, 'P', 'N', 'G', '\r', '\n', 0x1a, '\n']

pub const head_size = 8
pub const checksum_size = 4
pub const max_size = (1 << 31) - 1

pub fn put(name: Str, data: [u8], edit file: List<u8>) {
  require data.size <= max_size

  file.put_be32(u32(data.size))
  file.extend(name)
  file.extend(data)
  file.put_be32(crc.crc32(crc.crc32(0, name), data))
}

pub data Head { size: u32, name: [u8] }

// Reads the size and the name of the chunk that the bytes start with.
pub fn read_head(bytes: [u8]) -> Head fails Problem {
  claim if succeeds { bytes.size >= head_size }

  if bytes.size < head_size { fail :cut_short }
  head = Head { size: bytes.load_be32(0), name: bytes[4..head_size] }
  if head.size > max_size or not head.name.all(byte => byte.is_letter()) { fail :bad_chunk }
  head
}

pub data Chunk { name: [u8], data: [u8], whole: [u8] }

// The chunk that the bytes start with, if they have all of it. Nothing in it is checked.
pub fn first_in(bytes: [u8]) -> Chunk? {
  claim if result is some(chunk) { head_size + checksum_size <= chunk.whole.size <= bytes.size }

  end = head_size + Int(try bytes.be32(0))
  whole = try bytes.slice(0, end + checksum_size)
  Chunk { name: whole[4..head_size], data: whole[head_size..end], whole }
}

// Reads the chunk that the bytes start with, if its head is possible and its checksum is right.
pub fn read(bytes: [u8]) -> Chunk fails Problem {
  claim if succeeds {
    head_size + result.data.size + checksum_size == result.whole.size <= bytes.size
  }

  _ = read_head(bytes)
  chunk = first_in(bytes) else fail :cut_short
  end = head_size + chunk.data.size
  if bytes.load_be32(end) != crc.crc32(0, bytes[4..end]) { fail :bad_checksum }
  chunk
}

// What becomes of a chunk that comes after the header.
pub type Role = pixels | end | kept | dropped

// These are marked unsafe to copy, but still hold of the same samples.
const still_true: List<Text> = [
  "PLTE", "tRNS", "gAMA", "cHRM", "sRGB", "iCCP", "cICP", "mDCV", "cLLI", "sBIT", "bKGD", "hIST",
  "sPLT", "tIME", "sCAL", "pCAL", "sTER",
]

pub fn role_of(name: [u8]) -> Role fails Problem {
  match name {
    "IDAT" => :pixels
    "IEND" => :end
    "IHDR" => fail :misplaced_chunk
    "acTL" | "fcTL" | "fdAT" => fail :animated
    _ if still_true.any(known => known.bytes == name) => :kept
    // A capital first marks a critical chunk, and a capital last one that's unsafe to copy.
    ['A'..='Z', ..] => fail :unknown_chunk
    [.., 'A'..='Z'] => :dropped
    else => :kept
  }
}
