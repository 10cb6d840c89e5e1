test "the example in RFC 1951" {
  lengths: List<Length> = [3, 3, 3, 3, 3, 2, 4, 4]
  codes = codes_for(lengths) else []
  expect codes == [0b010, 0b110, 0b001, 0b101, 0b011, 0b00, 0b0111, 0b1111]

  decoder = Table.of(lengths) else panic("the code is complete")
  for symbol, code in codes {
    later_bits = each(0, 0b1011, u64.max_value()) <<% lengths[symbol]
    expect decoder.find(later_bits | code) == (symbol, lengths[symbol])
  }
}

test "lengths that give too many codes or too few are refused" {
  expect codes_for([1, 1, 1]) is none
  expect codes_for([1, 1, 15]) is none
  expect codes_for([1, 2]) is none
  expect codes_for([0, 2]) is none
}

test "a lone code or an empty set is allowed, and other bits find nothing" {
  expect Table.of([0, 1])?.find(0) == (1, 1)
  expect Table.of([0, 1]) is some(lone) and lone.find(1) is none
  expect Table.of([0, 0]) is some(empty) and empty.find(0) is none
}
