import ./drawings { gray, grid_of, raster_of }

test "the grid is the same, however the raster is cut up" {
  height = each(1, 256, 257)
  raster = raster_of(256, height, (x, y) => (x / 7 + y) % 251)
  var gatherer = Gatherer.new(gray(256, height))
  for span in raster.chunks(each(255, 1 << 20)) { gatherer.add(span) }
  expect gatherer.finish() == grid_of(gray(256, height), raster)
}
