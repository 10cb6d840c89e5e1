fn window_of(rows: [List<u32>]) -> Window<u32> {
  var window = Window.new<u32>(rows[0].size)
  for row in rows {
    window.advance()
    window.set_row(row)
  }

  window
}

test "the narrow neighborhood is the six nearest pixels that came before" {
  window = window_of([[1, 2, 3, 4], [5, 6, 7, 8], [9, 10, 11, 12]])
  expect window.narrow(2).colors == [10, 7, 8, 6, 9, 3]
  expect window.narrow(2).pattern == 0
}

test "whatever is outside the picture is color 0" {
  window = window_of([[1], [2]])
  expect window.narrow(0).colors == [0, 1, 0, 0, 0, 0]
}

test "the pattern depends on which neighbors are equal, and not on their colors" (a: u32, b: u32) {
  checkers = window_of([[a, b, a, b], [b, a, b, a], [a, b, a, b]])
  expect checkers.narrow(2).pattern == if a == b { 0xff } else { 0b0010_0001 }
}

test "the wide neighborhood adds the pixels that are two and four away" {
  // The pixel at (x, y) has the color 10 * y + x, and the one being coded is 44.
  window = window_of(List.filled_by(5, y => List.filled_by(9, x => u32(10 * y + x))))
  expect window.wide(4).colors == [40, 4, 22, 26, 42, 24, 33, 35, 43, 34, 0, 8]
}
