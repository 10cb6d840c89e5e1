// Says what a picture's three codings are, whatever the order of their steps. The claims of
// src/trials.stet and src/workshop.stet are in these terms.
import ./coding { Writer, Written }
import ./grid { Grid }
import ./numbers { Unsigned }
import ./regions

// The first two are the trials.
pub type Coding = narrow | wide | mixed

pub data Plan { checkered: List<Bool>, regions_in_step: Size } where regions_in_step > 0

pub fn Plan.of<N: Unsigned>(grid: Grid, pixels_in_step: Size) -> Plan {
  claim result.checkered == regions.find_checkered<N>(grid)

  width = grid.shape.width
  Plan {
    checkered: regions.find_checkered<N>(grid),
    regions_in_step: regions.bands_for(pixels_in_step, width) * regions.count_along(width),
  }
}

pub fn Plan.step_count(self) -> Size { @checkered.size.ceil_div(@regions_in_step) }

// Whether this is the body that the file should have. It has wide regions only if they shrink it.
pub spec fn Plan.has_body<N: Unsigned>(self, grid: Grid, body: [u8]) -> Bool {
  narrow = @bytes<N>(grid, :narrow, @step_count()) else return false
  if not @checkered.has(true) { return body == narrow }
  mixed = @bytes<N>(grid, :mixed, @step_count()) else return false
  body == if mixed.size < narrow.size { mixed } else { narrow }
}

// Which of a step's regions are wide.
pub spec fn Plan.wide_regions<N: Unsigned>(self, grid: Grid, coding: Coding, step: Int) -> [Bool]? {
  require step >= 0
  decreases (Int(coding), step, 0)
  claim if result is some(flags) { flags.size <= @checkered.size }

  start = min(step * @regions_in_step, @checkered.size)
  checkered = @checkered[start..min(start + @regions_in_step, @checkered.size)]
  match coding {
    :narrow => checkered.map(_ => false)
    :wide => checkered
    :mixed => {
      // A region is wide only if it's checkered, and its own trial cost is lower that way.
      narrow_costs = (try @step<N>(grid, :narrow, step)).written.costs
      wide_costs = (try @step<N>(grid, :wide, step)).written.costs
      if narrow_costs.size != checkered.size or wide_costs.size != checkered.size { return none }
      range_list(0, checkered.size).map(at => checkered[at] and wide_costs[at] < narrow_costs[at])
    }
  }
}

pub data Step<N: Unsigned> { writer: Writer<N>, written: Written }

// One of a coding's steps, with the writer that it leaves. It's none if the writer would panic.
pub spec fn Plan.step<N: Unsigned>(self, grid: Grid, coding: Coding, step: Int) -> Step<N>? {
  require step >= 0
  decreases (Int(coding), step, 1)

  is_wide = try @wide_regions<N>(grid, coding, step)
  if step == 0 { return step_from<N>(none, grid, is_wide) }
  step_from<N>((try @step<N>(grid, coding, step - 1)).writer, grid, is_wide)
}

// The bytes of a coding's first steps.
pub spec fn Plan.bytes<N: Unsigned>(self, grid: Grid, coding: Coding, steps: Int) -> [u8]? {
  if steps <= 0 { return some([]) }
  (try @bytes<N>(grid, coding, steps - 1)) + (try @step<N>(grid, coding, steps - 1)).written.bytes
}

// Only proofs call this. To them, an optional result is none if the call doesn't return.
fn step_from<N: Unsigned>(started: Writer<N>?, grid: Grid, is_wide: [Bool]) -> Step<N>? {
  var writer = copy started else Writer.new<N>(grid)
  written = writer.write(grid, is_wide)
  Step { writer, written }
}
