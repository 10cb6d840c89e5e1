test "a chunk reads back" (data: List<u8>, more: List<u8>) {
  var file = List<u8>()
  put("tEXt", data, edit file)
  expect read_head(file + more) == Head { size: u32(data.size), name: "tEXt" }
  expect read(file + more) == Chunk { name: "tEXt", data, whole: file }
  expect read(file[..file.size - 1]) fails :cut_short
}

test "a wrong checksum, name or size is refused" {
  expect read(concat([[0, 0, 0, 0], "IEND", [0xae, 0x42, 0x60, 0x82]])).data == []
  expect read(concat([[0, 0, 0, 0], "IEND", [0xae, 0x42, 0x60, 0x83]])) fails :bad_checksum
  expect read_head(concat([[0, 0, 0, 0], each("tEX1", "t Xt", "té!")])) fails :bad_chunk
  expect read_head(concat([[0x80, 0, 0, 0], "tEXt"])) fails :bad_chunk
}

test "chunks that are safe to copy are kept, and of the others just those that still hold" {
  listed = "PLTE tRNS gAMA cHRM sRGB iCCP cICP mDCV cLLI sBIT bKGD hIST sPLT tIME sCAL pCAL sTER"
  for name in "{listed} tEXt zTXt iTXt pHYs eXIf prVt abcd gama".words() {
    expect role_of(name) == :kept
  }

  expect role_of(each("prVT", "sCaL", "dSIG", "iDOT", "gAmA")) == :dropped
  expect role_of(each("CgBI", "ABCd", "Plte")) fails :unknown_chunk
  expect role_of(each("acTL", "fcTL", "fdAT")) fails :animated
}
