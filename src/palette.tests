import ./picture { Form, MaxSample, Shape }

test "colors are numbered as they first appear, and hidden colors stay apart" {
  shape = Shape { form: :gray_alpha, width: 2, height: 2, max_sample: 255 }
  grid = grid_of(Picture { shape, raster: [9, 0, 7, 0, 9, 0, 9, 255] })
  expect grid.colors == [9, 7, 0xff09]
  expect grid.row(0) == [0, 1] and grid.row(1) == [0, 2]
}

test "painting a grid gives back the raster" (form: Form, max_sample: MaxSample, bytes: [u8; 24]) {
  shape = Shape { form, width: 3, height: 2, max_sample }
  raster = List.filled_by(shape.raster_size(), i => bytes[i % 24])
  grid = grid_of(Picture { shape, raster })
  expect Set.of(grid.colors).size == grid.colors.size

  var painted = List.filled(each(0, 100), u8(1))
  paint(grid.numbers, grid.colors, shape.color_size(), edit painted)
  expect painted == raster
}

test "a number outside the palette is refused" {
  var raster = List<u8>()
  expect paint([u8(0), 2], [5, 6], 1, edit raster) fails UnknownColor {}
}
