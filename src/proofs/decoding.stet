// The steps of `every_pixel_comes_back`.
part of decoding

proof fn comes_back<N: Unsigned>(
  raster: [u8],
  grid: Grid,
  contents: Contents,
  y: Size,
  bytes: [u8],
) {
  (width, color_size) = (grid.shape.width, grid.shape.color_size())

  require grid.shows(raster), decodes_to<N>(contents, grid), y < grid.shape.height

  claim is_sound<N>(contents)
  claim if is_row<N>(contents, y, bytes) {
    bytes.size == width * color_size and appears_at(raster, bytes, y * (width * color_size))
  }

  prove every row in 0..grid.shape.height { has_sound_row<N>(contents, row) } by {
    row_is_sound<N>(raster, grid, contents, row)
  }

  if is_row<N>(contents, y, bytes) {
    first_pixels_come_back<N>(raster, grid, contents, y, bytes, width)
  }
}

proof fn row_is_sound<N: Unsigned>(raster: [u8], grid: Grid, contents: Contents, y: Int) {
  require grid.shows(raster), decodes_to<N>(contents, grid), 0 <= y < grid.shape.height
  claim has_sound_row<N>(contents, y)

  prove has_row<N>(contents.body, grid, y)
}

proof fn first_pixels_come_back<N: Unsigned>(
  raster: [u8],
  grid: Grid,
  contents: Contents,
  y: Size,
  bytes: [u8],
  count: Int,
) {
  (width, color_size) = (grid.shape.width, grid.shape.color_size())

  require grid.shows(raster), decodes_to<N>(contents, grid), y < grid.shape.height
  require is_row<N>(contents, y, bytes), 0 <= count <= width
  decreases count

  claim count * color_size <= bytes.size
    and appears_at(raster, bytes[..count * color_size], y * width * color_size)

  unfold is_row<N>(contents, y, bytes)
  if count == 0 { return }

  x = count - 1
  first_pixels_come_back<N>(raster, grid, contents, y, bytes, x)
  prove has_row<N>(contents.body, grid, y), grid.shows_pixel(raster, y * width + x)
}
