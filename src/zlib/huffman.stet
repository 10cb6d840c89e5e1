// Huffman codes as DEFLATE has them (RFC 1951), where the codes follow from their lengths alone.
must not panic

pub const max_length = 15
pub const max_symbols = 288

// A symbol that has no code has the length 0.
pub type Length = u8 where it <= max_length

// Each symbol's code, with its first bit lowest. It's none unless the codes use up all the patterns
// of bits, and share none. The exceptions are an empty set and a lone code of one bit.
pub fn codes_for(lengths: [Length]) -> List<u16>? {
  claim if result is some(codes) { codes.size == lengths.size }

  all_patterns = 1 << 16
  var codes = List.filled(lengths.size, u16(0)), used = 0
  for wanted in 1..=max_length {
    for symbol, length in lengths {
      if length != wanted { continue }
      codes[symbol] = (try u16.of(used)).reverse_bits()
      used += all_patterns >> length
    }
  }

  if used == all_patterns or (lengths.max() else 0) <= 1 { codes } else { none }
}

// Finds a symbol by the bits that come next. An entry has the symbol above the code's length.
pub type Table { entries: List<u16> } where entries.size >= 1

pub fn Table.of(lengths: [Length]) -> Table? {
  require lengths.size <= max_symbols

  codes = try codes_for(lengths)
  var entries = List.filled(1 << (lengths.max() else 0), u16(0))
  for symbol, length in lengths {
    if length == 0 { continue }
    for at in Int(codes[symbol])..entries.size by 1 << length {
      entries[at] = u16(16 * symbol + length)
    }
  }

  Table { entries }
}

// The symbol whose code the bits start with, and that code's length.
pub inline fn Table.find(self, bits: u64) -> (Size, Length)? {
  claim if result is some((_, length)) { length >= 1 }

  entry = @entries[bits & u64(@entries.size - 1)]
  if entry % 16 == 0 { none } else { (Int(entry / 16), u8(entry % 16)) }
}
