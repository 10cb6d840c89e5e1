import ./coding { Writer }
import ./drawings { dithered, drawn }

data Run { trials: Trials, is_wide: List<Bool>, costs: [List<Cost>; 3] }

// Runs each coding to its end, a band at a time.
fn run(grid: Grid) -> Run {
  var trials = Trials.new(Plan.of<u8>(grid, 1))
  var is_wide = List<Bool>(), costs = [List<Cost>(); 3]
  for each_coding in Coding.all {
    var writer = Writer.new<u8>(grid)
    while trials.next_step(each_coding) is some(step) {
      written = writer.write(grid, step)
      costs[Int(each_coding)].extend(written.costs)
      if each_coding is :mixed { is_wide.extend(step) }
      trials.add_step(each_coding, written)
    }
  }

  expect trials.favorite() == trials.best()
  Run { trials, is_wide, costs }
}

test "only a checkered region with a lower cost wins, and a tie doesn't" {
  expect find_winners([true, true, true, false], [5, 5, 5, 5], [4, 5, 6, 4])
    == [true, false, false, false]
}

test "in a picture that's half dithered, only that half goes wide, and the file shrinks" {
  grid = drawn(128, 96, (x, y) => if x < 64 { dithered(x, y, 1 + (x + y) / 11) } else { x / 24 })
  Run { trials, is_wide, costs: [narrow, wide, _] } = run(grid)
  expect trials.best() == :mixed and is_wide.count(flag => flag) >= 12
  for region, flag in is_wide {
    expect flag == (region % 8 < 4 and wide[region] < narrow[region])
  }

  expect trials.body(:mixed).bytes.size < trials.body(:narrow).bytes.size * 9 / 10
}

test "a plain checkerboard is checkered, but the narrow neighborhood already does as well" {
  trials = run(drawn(32, 32, (x, y) => (x + y) % 2)).trials
  expect trials.plan.checkered == [true; 4] and trials.best() == :narrow
}

test "a picture with no checkers stays narrow, and is only encoded once" {
  Run { trials, costs: [_, wide, mixed], .. } = run(drawn(32, 32, (x, y) => x / 5 + y / 7))
  expect trials.best() == :narrow and wide.is_empty() and mixed.is_empty()
}

test "the mixed coding waits for both trials" {
  var trials = Trials.new(Plan { checkered: [true, true], regions_in_step: 1 })
  trials.add_step(:narrow, Written { bytes: [], costs: [5] })
  trials.add_step(:narrow, Written { bytes: [], costs: [3] })
  expect trials.next_step(:mixed) is none
  trials.add_step(:wide, Written { bytes: [], costs: [4] })
  expect trials.next_step(:mixed) == [true]
  trials.add_step(:mixed, Written { bytes: [], costs: [4] })
  expect trials.next_step(:mixed) is none
}
