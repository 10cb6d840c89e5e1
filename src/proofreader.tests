import ./drawings { gray, grid_of }
import ./packer

fn unpacks_to(file: [u8], grid: Grid) -> Bool {
  Proofreader.new<u8>(Frozen.of(grid)).approves(file, grid)
}

test "the check notices a wrong pixel or shape" {
  file = packer.pack(grid_of(gray(2, 2), [1, 2, 3, 1]))
  expect unpacks_to(file, grid_of(gray(2, 2), [1, 2, 3, 1]))
  expect not unpacks_to(file, grid_of(gray(2, 2), [1, 2, 5, 1]))
  expect not unpacks_to(file, grid_of(gray(2, 2), [1, 2, 3, 2]))
  expect not unpacks_to(file, grid_of(gray(4, 1), [1, 2, 3, 1]))
  expect not unpacks_to(file[1..], grid_of(gray(2, 2), [1, 2, 3, 1]))
}

fn approves_after(start: [u8], file: [u8], grid: Grid) -> Bool {
  var reader = Proofreader.new<u8>(Frozen.of(grid))
  reader.check_rows(start, 2)
  reader.approves(file, grid)
}

test "a head start only counts if it was right, and was on the file's own bytes" {
  raster = List.filled_by(64, i => u8(i * i * i / 5 % 11))
  grid = grid_of(gray(8, 8), raster)
  file = packer.pack(grid)
  body = container.read(file).body
  expect approves_after(body[..body.size - 2], file, grid)
  expect not approves_after(body[..2], file, grid)
  expect not approves_after(concat([body[..body.size - 2], [~body[body.size - 2]]]), file, grid)
}

test "a head start on another picture doesn't count" {
  (grid, other) = (grid_of(gray(2, 2), [1, 2, 3, 1]), grid_of(gray(2, 2), [1, 2, 3, 2]))
  expect not Proofreader.new<u8>(Frozen.of(other)).approves(packer.pack(other), grid)
}

test "the check notices a body that's too long or too short, or a wrong last row" {
  raster = List.filled_by(64, i => u8(i * i * i / 5 % 11))
  grid = grid_of(gray(8, 8), raster)
  file = packer.pack(grid)
  contents = container.read(file)
  for body in [concat([contents.body, [0]]), contents.body[..contents.body.size - 1].list()] {
    expect not unpacks_to(container.write(Contents { ..contents, body }), grid)
  }

  expect not unpacks_to(file, grid_of(gray(8, 8), concat([raster[..63], [raster[62]]])))
}
