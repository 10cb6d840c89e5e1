// Packs a picture into a file's bytes.
import ./container { Contents }
import ./grid { Grid }
import ./numbers { Unsigned }
import ./plan { Plan }
import ./proofreader { Proofreader }
import ./workshop { Workshop }

// Enough work that handing it to a core costs next to nothing.
const step_size = 1 << 16

// The size of a step only affects the speed.
pub fn pack(grid: Grid, pixels_in_step: Size = step_size) -> List<u8> {
  match numbers.width_for(grid.colors.size) {
    :bits8 => checked_file(workshop.on_all_cores<u8>(grid, pixels_in_step), grid)
    :bits16 => checked_file(workshop.on_all_cores<u16>(grid, pixels_in_step), grid)
    :bits32 => checked_file(workshop.on_all_cores<u32>(grid, pixels_in_step), grid)
  }
}

fn checked_file<N: Unsigned>(take done: Workshop<N>, grid: Grid) -> List<u8> {
  // The coder isn't proved, so each file is unpacked and compared before anyone can rely on it.
  claim Proofreader.approves(file: result) returned true
  claim container.read(result).body == done.body()

  file = container.write(Contents { shape: grid.shape, colors: grid.colors, body: done.body() })
  var reader = done.into_proofreader() else Proofreader.new<N>(grid)
  if not reader.approves(file, grid) { panic("a bug: the packed picture doesn't unpack exactly") }
  file
}

// This is `pack`, with the order of its jobs chosen by the caller and not by the cores. It's
// for proofs and tests.
pub fn pack_in_any_order(grid: Grid, pixels_in_step: Size, choices: [u8]) -> List<u8> {
  match numbers.width_for(grid.colors.size) {
    :bits8 => pack_in_any_order_as<u8>(grid, pixels_in_step, choices)
    :bits16 => pack_in_any_order_as<u16>(grid, pixels_in_step, choices)
    :bits32 => pack_in_any_order_as<u32>(grid, pixels_in_step, choices)
  }
}

fn pack_in_any_order_as<N: Unsigned>(grid: Grid, pixels_in_step: Size, choices: [u8]) -> List<u8> {
  // The file has the plan's body, in which a region is wide only if its own trial cost was lower.
  claim Plan.of<N>(grid, pixels_in_step).has_body<N>(grid, container.read(result).body)

  checked_file(workshop.in_any_order<N>(grid, pixels_in_step, choices), grid)
}
