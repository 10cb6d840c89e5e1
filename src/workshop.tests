import random
import ./container { Contents }
import ./drawings { dithered, drawn }
import ./packer
import ./plain

fn expect_approval(take reader: Proofreader<u8>, body: [u8], grid: Grid) {
  expect reader.approves(
    container.write(Contents { shape: grid.shape, colors: grid.colors, body }),
    grid,
  )
}

// The narrow coding leads in the checkerboard, and may be overtaken in the dither below it.
fn board_then_dither(dither_from: Int, seed: u64) -> Frozen<Grid> {
  var rng = random.new(seed)
  Frozen.of(drawn(20, 90, (x, y) => {
    if rng.below(150) == 0 { return rng.below(4) }
    if y < dither_from { (x + y) % 2 } else { dithered(x, y, 1 + (x + y) / 6) }
  }))
}

test "the body is the plain version's, whatever the size of a step" (dither_from: u8, seed: u64) {
  set_time_limit(120s)
  grid = board_then_dither(dither_from % 100, seed)
  expected = plain.best_body(grid)
  for pixels_in_step in [1, 700, 100_000] {
    done = on_all_cores<u8>(grid, pixels_in_step)
    expect done.body() == expected
    expect_approval(done.into_proofreader() else Proofreader.new(grid), expected, grid)
  }
}

test "the file has the plain version's body, whenever its jobs start and end" (seed: u64) {
  set_time_limit(120s)
  var rng = random.new(seed)
  grid = board_then_dither(rng.below(100), seed)
  file = packer.pack_in_any_order(grid, 1, List.filled_by(60, _ => u8(rng.below(5))))
  expect container.read(file).body == plain.best_body(grid)
}

test "jobs can overlap and end in any order, and the proofreader follows the lead" {
  set_time_limit(120s)
  grid = board_then_dither(32, 1)
  expected = plain.best_body(grid)
  var restarts = 0
  for seed in 0..12 {
    var workshop = Workshop.new<u8>(grid, 1)
    var rng = random.new(u64(seed)), under_way = List<Job<u8>>()
    loop {
      (was_checked, had_started) = (workshop.checked, workshop.steps_checked > 0)
      while workshop.next_job() is some(job) { under_way.push(job) }
      restarts += Int(had_started and workshop.checked != was_checked)
      if under_way.is_empty() { break }
      workshop.finish(run(under_way.swap_remove(rng.below(under_way.size)), grid, 1))
    }

    expect workshop.checked == :mixed and workshop.trials.body(:mixed).bytes == expected
    expect_approval(workshop.proofreader.take() else panic("it has started"), expected, grid)
  }

  expect restarts > 0
}
