import ./window { Window }

fn patch_of(size: Size, rows: [List<u32>]) -> Patch<u32> {
  var window = Window.new<u32>(rows[0].size)
  for row in rows {
    window.advance()
    var span = [u32(0); region_side]
    span[..row.size].copy_from(row)
    window.set_span(0, span)
  }

  var patch: Patch<u32> = Patch {}
  window.cut(0, size, edit patch)
  patch
}

fn Patch.neighbors(self, size: Size, x: Place) -> List<N> {
  @neighbors_after(size, x, [0; 4])[4..4 + size].list()
}

test "the narrow neighborhood is the six nearest pixels that came before" {
  patch = patch_of(narrow_size, [[1, 2, 3, 4], [5, 6, 7, 8], [9, 10, 11, 12]])
  expect patch.neighbors(narrow_size, 2) == [10, 7, 8, 6, 9, 3]
  expect patch.pattern(narrow_size, 2) == 0
}

test "whatever is outside the picture is color 0" {
  patch = patch_of(narrow_size, [[1], [2]])
  expect patch.neighbors(narrow_size, 0) == [0, 1, 0, 0, 0, 0]
}

test "the pattern depends on which neighbors are equal, and not on their colors" (a: u32, b: u32) {
  checkers = patch_of(narrow_size, [[a, b, a, b], [b, a, b, a], [a, b, a, b]])
  expect checkers.pattern(narrow_size, 2) == if a == b { 0xff } else { 0b0001_0001 }
}

test "the wide neighborhood adds the pixels that are two and four away" {
  // The pixel at (x, y) has the color 10 * y + x, and the one being coded is 44.
  patch = patch_of(wide_size, List.filled_by(5, y => List.filled_by(9, x => u32(10 * y + x))))
  expect patch.neighbors(wide_size, 4) == [40, 4, 22, 26, 42, 24, 33, 35, 43, 34, 0, 8]
}
