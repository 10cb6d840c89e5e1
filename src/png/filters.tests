fn applied(filter: Filter) -> List<u8> {
  var filtered = List.filled(4, u8(0))
  apply(filter, [0, 10, 200, 250, 5], [0, 20, 30, 255, 252], 1, edit filtered)
  filtered
}

test applied {
  :plain   => [10, 200, 250, 5]
  :sub     => [10, 190, 50, 11]
  :up      => [246, 170, 251, 9]
  :average => [0, 180, 23, 10]
  :paeth   => [246, 180, 251, 11]
}

// A tie goes to the left, and then to the pixel above.
test nearest_to_slope {
  10, 25, 20 => 10
  25, 10, 20 => 10
  10, 30, 20 => 20
}

test "a filter can be undone" (filter: Filter, margin: ColorSize, row: [u8; 20], above: [u8; 20]) {
  var filtered = List.filled(20 - margin, u8(0)), back = copy row[..margin]
  apply(filter, row, above, margin, edit filtered)
  back.grow_to(20, 0)
  undo(filter, filtered, above, margin, edit back)
  expect back == row
}
