import ./arithmetic { Decoder, Encoder }

fn encoded(color_count: ColorCount, colors: [u32]) -> List<u8> {
  var encoder = Encoder.new(), escape = Escape.new<u32>(color_count)
  for color in colors { expect escape.code(edit encoder, color) == color }
  encoder.finish()
}

test "any color of any palette comes back" (picks: List<u32>) {
  color_count = each(1, 2, 5, 65_536, 65_537, 1 << 32)
  colors = picks.map(pick => u32(Int(pick) % color_count))
  bytes = encoded(color_count, colors)
  var decoder = Decoder.new(bytes), escape = Escape.new<u32>(color_count)
  for color in colors { expect escape.code(edit decoder, 0) == color }
}

test "colors that appear in the palette's order cost almost nothing" {
  expect encoded(1001, List.filled_by(1000, i => u32(i + 1))).size <= 2
}
