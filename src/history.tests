fn after(colors: [u32]) -> (u32, u32, Record) {
  var history = History.new<u32>()
  key = key_of([u8(1), 2])
  for color in colors { history.learn(key, color) }
  found = history.followers(key)
  (found.latest, found.earlier, found.record)
}

test after {
  []                 => (0, 0, 0)
  [7]                => (7, 7, 0b1)
  [7, 7]             => (7, 7, 0b11)
  [7, 8, 8]          => (8, 7, 0b101)
  [7, 8, 8, 9, 9, 9] => (9, 8, 0b1011)
}

test "a neighborhood that takes over a slot inherits nothing" {
  var history = History.new<u32>()
  (first, second) = (u64(1) << 40, u64(2) << 40)
  history.learn(first, 7)
  expect history.followers(second).record == 0
  history.learn(second, 8)
  expect history.followers(second).earlier == 8 and history.followers(first).record == 0
}

test "the order of the colors matters to a key" { expect key_of([u8(1), 2]) != key_of([u8(2), 1]) }

test "a streak counts repeats up to 255, and another color ends it" {
  var history = History.new<u32>()
  for repeats in 0..300 {
    history.learn(5, 7)
    expect history.followers(5).streak == min(repeats, 255)
  }

  history.learn(5, 8)
  expect history.followers(5).streak == 0
}
