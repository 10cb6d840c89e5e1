// Packs a picture into a file's bytes.
import ./container { Contents }
import ./decoding { decodes_to, is_packing_of }
import ./grid { Grid }
import ./numbers { Unsigned }
import ./plan { Plan }
import ./proofreader { Proofreader }
import ./workshop { Workshop }

// Enough work that handing it to a core costs next to nothing.
const step_size = 1 << 16

// Only a PNG has an outline. The size of a step only affects the speed.
pub fn pack(
  take grid: Grid,
  outline_bytes: [u8]? = none,
  pixels_in_step: Size = step_size,
) -> List<u8> {
  // The file unpacks to the picture. This is checked on every call, and the check is proved.
  claim is_packing_of(container.read(result), grid)
  claim container.read(result).outline_bytes == outline_bytes

  frozen = Frozen.of(grid)
  match numbers.width_for(frozen.colors.size) {
    :bits8 => checked_file(workshop.on_all_cores<u8>(frozen, pixels_in_step), frozen, outline_bytes)
    :bits16 =>
      checked_file(workshop.on_all_cores<u16>(frozen, pixels_in_step), frozen, outline_bytes)
    :bits32 =>
      checked_file(workshop.on_all_cores<u32>(frozen, pixels_in_step), frozen, outline_bytes)
  }
}

fn checked_file<N: Unsigned>(
  take done: Workshop<N>,
  grid: Frozen<Grid>,
  outline_bytes: [u8]?,
) -> List<u8> {
  // The coder isn't proved, so each file is unpacked and compared before anyone can rely on it.
  claim decodes_to<N>(container.read(result), grid)
  claim container.read(result).body == done.body(),
    container.read(result).outline_bytes == outline_bytes

  file = container.write(Contents {
    shape: grid.shape,
    colors: grid.colors,
    body: done.body(),
    outline_bytes,
  })

  reader = done.into_proofreader() else Proofreader.new<N>(grid)
  if not reader.approves(file, grid) { panic("a bug: the packed picture doesn't unpack exactly") }
  file
}

// This is `pack`, with the order of its jobs chosen by the caller and not by the cores. It's
// for proofs and tests.
pub fn pack_in_any_order(take grid: Grid, pixels_in_step: Size, choices: [u8]) -> List<u8> {
  frozen = Frozen.of(grid)
  match numbers.width_for(frozen.colors.size) {
    :bits8 => pack_in_any_order_as<u8>(frozen, pixels_in_step, choices)
    :bits16 => pack_in_any_order_as<u16>(frozen, pixels_in_step, choices)
    :bits32 => pack_in_any_order_as<u32>(frozen, pixels_in_step, choices)
  }
}

fn pack_in_any_order_as<N: Unsigned>(
  grid: Frozen<Grid>,
  pixels_in_step: Size,
  choices: [u8],
) -> List<u8> {
  // The file has the plan's body, in which a region is wide only if its own trial cost was lower.
  claim Plan.of<N>(grid, pixels_in_step).has_body<N>(grid, container.read(result).body)

  checked_file(workshop.in_any_order<N>(grid, pixels_in_step, choices), grid, none)
}
