// Decides which regions use the wide neighborhood, by trying it.
//
// The picture is encoded with every region narrow, and again with every checkered region wide. A
// region's trial costs are what its pixels took in those two. Trying whole pictures, and not one
// region at a time, gives the wide ranker the chance to learn before it's judged.
import parallel
import ./arithmetic { Cost }
import ./coding { Coding }
import ./grid { Grid }
import ./regions

pub fn best_coding(grid: Grid) -> Coding {
  // A region is wide only if it's checkered, and its trial cost is lower that way.
  claim every region, is_wide in result.is_wide {
    if is_wide {
      regions.find_checkered<u32>(grid)[region]
        and wide_trial(grid).costs[region] < narrow_trial(grid).costs[region]
    }
  }

  // The body really was coded with those regions wide.
  claim result == coding.encode(grid, result.is_wide)

  // The wide neighborhood never makes a file larger.
  claim result.body.size <= narrow_trial(grid).body.size

  checkered = regions.find_checkered<u32>(grid)
  if not checkered.has(true) { return narrow_trial(grid) }

  (narrow, wide) =
    parallel.both_complete(() => narrow_trial(grid), () => coding.encode(grid, checkered))

  winners = find_winners(checkered, narrow.costs, wide.costs)
  if not winners.has(true) { return narrow }
  mixed = if winners == checkered { wide } else { coding.encode(grid, winners) }

  // Marking regions costs a little, and each ranker now learns from fewer pixels than in its trial.
  // That can outweigh a small win.
  if mixed.body.size < narrow.body.size { mixed } else { narrow }
}

fn narrow_trial(grid: Grid) -> Coding {
  coding.encode(grid, List.filled(regions.count_in(grid), false))
}

spec fn wide_trial(grid: Grid) -> Coding { coding.encode(grid, regions.find_checkered<u32>(grid)) }

// A tie goes to the narrow neighborhood, which is quicker to decode.
fn find_winners(checkered: [Bool], narrow_costs: [Cost], wide_costs: [Cost]) -> List<Bool> {
  require narrow_costs.size == checkered.size, wide_costs.size == checkered.size

  List.filled_by(checkered.size, region => {
    checkered[region] and wide_costs[region] < narrow_costs[region]
  })
}
