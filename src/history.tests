fn History.learn(edit self, key: u64, color: N) { @put(key, @followers(key).after(color)) }

fn key_of(first: u32, second: u32) -> u64 { extend_key(extend_key(0, first), second) }

fn after(colors: [u32]) -> (u32, u32, Record) {
  var history = History.new<u32>()
  key = key_of(1, 2)
  for color in colors { history.learn(key, color) }
  found = history.followers(key)
  (found.latest, found.earlier, found.record)
}

test after {
  []                 => (0, 0, 0)
  [7]                => (7, 7, 0b1)
  [7, 7]             => (7, 7, 0b11)
  [7, 8, 8]          => (8, 7, 0b101)
  [7, 8, 8, 9, 9, 9] => (9, 8, 0b1011)
}

test "a neighborhood that takes over a slot inherits nothing" {
  var history = History.new<u32>()
  (first, second) = (u64(1) << 40, u64(2) << 40)
  history.learn(first, 7)
  expect history.followers(second).record == 0
  history.learn(second, 8)
  expect history.followers(second).earlier == 8 and history.followers(first).record == 0
}

test "the order of the colors matters to a key" { expect key_of(1, 2) != key_of(2, 1) }

test "a streak counts repeats up to 128, and another color ends it" {
  var history = History.new<u32>()
  for repeats in 0..300 {
    history.learn(5, 7)
    found = history.followers(5)
    expect found.has_streak(3) == (repeats >= 3)
    if repeats >= 3 { expect found.long_streak() == min(repeats, 128) }
    expect found.confirmed() == found.after(7)
  }

  history.learn(5, 8)
  expect history.followers(5).record == 0b1110
}
