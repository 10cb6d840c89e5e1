test "a number outside the palette is refused" {
  var raster = List<u8>()
  expect paint([u8(0), 2], [5, 6], 1, edit raster) fails UnknownColor {}
}
