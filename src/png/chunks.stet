// After its signature, a PNG is a series of chunks. Each has its data's size, a name of four
// letters, the data, and the CRC-32 of the name and the data.
import crc

must not panic

pub const signature: [u8; 8] = [0x89, 'P', 'N', 'G', '\r', '\n', 0x1a, '\n']

pub const max_size = (1 << 31) - 1

pub fn put(name: Str, data: [u8], edit file: List<u8>) {
  require data.size <= max_size

  file.put_be32(u32(data.size))
  file.extend(name)
  file.extend(data)
  file.put_be32(crc.crc32(crc.crc32(0, name), data))
}
