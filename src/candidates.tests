type FewColors = u32 where it < 5

test "the list keeps the first proposal of each color" (proposals: [FewColors; capacity]) {
  var candidates = Candidates.new(), seen = Set<u32>()
  for color in proposals {
    expect candidates.add(color) == not seen.has(color)
    seen.add(color)
  }

  expect candidates.colors() == seen.keys()
}

test "color 0 isn't mistaken for an empty slot, and the list can be filled" {
  var candidates = Candidates.new()
  for color in reverse 0..capacity { expect candidates.add(u32(color)) }
  expect candidates.size == capacity
}
