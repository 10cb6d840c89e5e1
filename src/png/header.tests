fn kind_for(form: Form, max_sample: MaxSample) -> (u8, Int)? {
  header = try Header.of(Shape { form, width: 1, height: 1, max_sample }, false)
  (header.color_type.code, header.depth.bits)
}

test kind_for {
  :pgm, 1               => (0, 1)
  :black_white, 1       => (0, 1)
  :gray, 3              => (0, 2)
  :pgm, 15              => (0, 4)
  :pgm, 255             => (0, 8)
  :gray_alpha, 65535    => (4, 16)
  :ppm, 255             => (2, 8)
  :rgb, 65535           => (2, 16)
  :rgb_alpha, 255       => (6, 8)
  :pgm, 7               => none
  :pgm, 256             => none
  :ppm, 15              => none
  :black_white_alpha, 1 => none
}

test "a header is known by its shape, and whether it's indexed" (header: Header) {
  expect Header.of(header.shape(), header.color_type is :indexed) == header
}

test "the layout, worked by hand" {
  header = Header { width: 258, height: 2, color_type: :indexed, depth: :bits2 }
  expect header.bytes() == [0, 0, 1, 2, 0, 0, 0, 2, 2, 3, 0, 0, 0]
  expect header.size_of(258) == 65
}
