import system { FakeDisk }
import ./drawings { gray, grid_of, raster_of }
import ./png/header { Header }
import ./png/plain

with Fs, Disk, FileInfo, FileControl = FakeDisk.new()

fn loaded(bytes: [u8], is_large: Bool) -> Grid {
  Fs.files["picture"] = copy bytes
  load("picture", if is_large { 0 } else { bytes.size + 1 }).grid
}

test "a picture of several pieces is read the same way in order and on all cores" {
  raster = raster_of(300, 220, (x, y) => (x / 7 + y) % 251)
  expect loaded(concat(["P5 300 220 255 ", raster]), each(false, true))
    == grid_of(gray(300, 220), raster)
}

test "a header can have long comments" {
  comment = "x".repeat(each(250, 4090, 100_000))
  expect loaded("P5 #{comment}\n2 1 255 ab", each(false, true)) == grid_of(gray(2, 1), "ab")
}

test "a header can take 16 MiB, and no more" {
  is_large = each(false, true)
  comment = "x".repeat((1 << 24) - "P5 #\n2 1 255 ".size)
  expect loaded("P5 #{comment}\n2 1 255 ab", is_large) == grid_of(gray(2, 1), "ab")
  expect loaded("P5 #{comment}x\n2 1 255 ab", is_large) fails Problem.bad_header
}

test "a bad picture is refused, however it's read" {
  is_large = each(false, true)
  expect loaded("", is_large) fails Problem.unknown_format
  expect loaded("P5 x {"a".repeat(9000)}", is_large) fails Problem.bad_header
  expect loaded("P5 2 1 255 a", is_large) fails Problem.missing_pixels
  expect loaded("P6 16777216 16777216 65535 a", is_large) fails Problem.missing_pixels
  expect loaded("P5 1 1 255 ab", is_large) fails Problem.trailing_bytes
}

test "a PNG gives the same grid as its samples do from Netpbm" (any_header: Header, seed: u64) {
  header = plain.small(any_header)
  raster = plain.any_raster(header, seed)
  file = plain.file_of(plain.chunks_for(header, raster, each(false, true)))
  expect loaded(file, each(false, true)) == grid_of(header.shape(), raster)
}
