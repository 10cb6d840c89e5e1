import ./streams { inflate_whole }

// What the tokens stand for.
fn spelled_out(tokens: [Token]) -> List<u8> {
  var bytes = List<u8>()
  for token in tokens {
    match token {
      :literal(byte) => bytes.push(byte)
      :repeat(length, distance) => for _ in 0..length { bytes.push(bytes[bytes.size - distance]) }
    }
  }

  bytes
}

fn expect_read_back(tokens: [Token]) {
  var out = Writer.append_to([0x78, 0x01])
  write_padding(edit out)
  write(tokens, true, edit out)
  bytes = spelled_out(tokens)
  stream = concat([out.finish(), format.adler32(1, bytes).be_bytes()])
  expect inflate_whole(stream) == bytes
}

test "any literals read back, with the fixed codes or their own" (bytes: List<u8>) {
  expect_read_back(bytes.repeat(each(1, 40)).map(byte => Token.literal(byte)))
}

test "every length and both ends of each range of distances read back" {
  var tokens = List.filled_by(1000, i => Token.literal(u8(i * i / 3 % 256)))
  for length in 3..=258 { tokens.push(:repeat(u16(length), u16(length + 700))) }
  for range in format.distance_ranges {
    tokens.push(:repeat(5, range.first))
    tokens.push(:repeat(5, range.first + u16((1 << range.extra_bits) - 1)))
  }

  expect_read_back(tokens)
}

test "any counts have a complete code" (first: Count, more: [Count; 18]) {
  expect Code.best_for([first].list() + more.list(), each(Length(7), 15)) is not none
}

test "the commonest symbol gets the shortest code" {
  expect Code.best_for([1, 0, 9, 4, 2], 15)?.lengths == [3, 0, 1, 2, 3]
  expect Code.best_for([0, 0, 5], 15)?.lengths == [1, 0, 1]
}

test "however uneven the counts, no code is above the limit" {
  limit = each(Length(7), 15)
  counts: List<Count> = [
    1, 1, 2, 3, 5, 8, 13, 21, 34, 55, 89, 144, 233, 377, 610, 987, 1597, 2584, 4181,
  ]
  expect Code.best_for(counts, limit) is some(code) and code.lengths.all(n => 1 <= n <= limit)
}
