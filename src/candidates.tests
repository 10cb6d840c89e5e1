type FewColors = u32 where it < 5

fn listed(candidates: Candidates<u32>) -> List<u32> {
  var rest = copy candidates, list = List<u32>()
  while rest.next() is some((color, _)) { list.push(color) }
  list
}

test "the list keeps the first open proposal of each color that isn't ruled out" (
  few: [FewColors; capacity],
  is_open: [Bool; capacity],
  ruled_out: FewColors,
) {
  var proposals = [u32(0); capacity], seen = Set<u32>()
  for turn, color in few {
    proposals[turn] = color
    if is_open[turn] { seen.add(color) }
  }

  var candidates = Candidates.new(proposals, masks.bitmask_x16(turn => is_open[turn]))
  expect listed(candidates) == seen.keys()
  candidates.strike(ruled_out)
  expect listed(candidates) == seen.keys().filter(color => color != ruled_out)
}

test "color 0 isn't mistaken for an empty slot, and the list can be filled" {
  var proposals = [u32(0); capacity]
  for turn in 0..capacity { proposals[turn] = u32(capacity - 1 - turn) }
  expect listed(Candidates.new(proposals, 0xffff)) == proposals
}
