import ./drawings { numbers_of }

test "a cursor can start anywhere, and read any amount at a time" (start: u8, counts: List<u8>) {
  grid = drawings.drawn(900, 1, (x, _) => if x % 400 < 350 { x % 8 } else { x % 37 })
  all = numbers_of(grid)
  var cursor = Cursor.at<u8>(grid, start), at = Int(start), out = [u8(0); 256 + block_size]
  for wanted in counts {
    count = min(Int(wanted), all.size - at)
    cursor.read(grid, count, edit out)
    expect out[..count].map(number => u32(number)) == all[at..at + count]
    at += count
  }
}
