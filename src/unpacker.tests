import ./drawings { gray, grid_of, raster_of }
import ./packer

test "the rows come in order, whatever the size of a batch" {
  raster = raster_of(5, 19, (x, y) => x * y % 7)
  file = packer.pack(grid_of(gray(5, 19), raster))
  var back = List<u8>()
  unpack_on_two_cores(container.read(file), each(0, 5, 16, 94, 95), row => back.extend(row))
  expect back == raster
}

type SmallSide = Int where 1 <= it <= 40

test "no forged body crashes the decoder, and two cores do just what one does" (
  width: SmallSide,
  height: SmallSide,
  body: List<u8>,
  pixels_in_batch: u8,
) {
  colors = List.filled_by(each(1, 5, 256, 300, 65_537), i => u64(i))
  contents = Contents { shape: gray(width, height), colors, body }
  var on_one = List<u8>(), on_two = List<u8>()
  unpack(contents, row => on_one.extend(row)) catch _ { on_one.extend("damaged") }
  unpack_on_two_cores(contents, pixels_in_batch, row => on_two.extend(row)) catch _ {
    on_two.extend("damaged")
  }

  expect on_one == on_two
}
