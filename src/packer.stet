// Packs a picture into a file's bytes.
import ./container { Contents }
import ./grid { Grid }
import ./numbers { Unsigned }
import ./proofreader { Proofreader }
import ./workshop

// Enough work that handing it to a core costs next to nothing.
const step_size = 1 << 16

// The size of a step only affects the speed.
pub fn pack(grid: Grid, pixels_in_step: Size = step_size) -> List<u8> {
  match numbers.width_for(grid.colors.size) {
    :bits8 => pack_as<u8>(grid, pixels_in_step)
    :bits16 => pack_as<u16>(grid, pixels_in_step)
    :bits32 => pack_as<u32>(grid, pixels_in_step)
  }
}

fn pack_as<N: Unsigned>(grid: Grid, pixels_in_step: Size) -> List<u8> {
  // The coder isn't proved, so each file is unpacked and compared before anyone can rely on it.
  claim Proofreader.approves(file: result) returned true

  var (body, reader) = workshop.encode<N>(grid, pixels_in_step)
  file = container.write(Contents { shape: grid.shape, colors: grid.colors, body })
  if not reader.approves(file, grid) { panic("a bug: the packed picture doesn't unpack exactly") }
  file
}
