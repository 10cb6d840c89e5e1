// Decides which regions use the wide neighborhood, by trying it.
//
// The picture is encoded with every region narrow, and again with every checkered region wide. A
// region's trial costs are what its pixels took in those two. Trying whole pictures, and not one
// region at a time, gives the wide ranker the chance to learn before it's judged. A third, mixed
// coding has just the winners wide.
//
// A region's costs don't depend on the bands below it. So the codings go a step of a few bands at a
// time, and all three can run at once, with the mixed one a little behind.
import ./arithmetic { Cost }
import ./coding { Written }
import ./grid { Grid }
import ./numbers { Unsigned }
import ./plan { Coding, Plan }

// A coding's bytes so far, and how many there were after each of its steps.
pub data Body { bytes: List<u8> = [], sizes: List<Size> = [] }

// `costs` has those of the steps that the mixed coding hasn't taken yet.
data Progress { body: Body = Body {}, costs: Deque<List<Cost>> = Deque() }

pub type Trials {
  pub readonly plan: Plan,
  has_checkers: Bool,
  narrow: Progress = Progress {},
  wide: Progress = Progress {},
  mixed: Body = Body {},
}
  claim @has_checkers == @plan.checkered.has(true)

pub fn Trials.new(take plan: Plan) -> Trials {
  has_checkers = plan.checkered.has(true)
  Trials { plan, has_checkers }
}

// Whether the bytes and the costs so far are those of the plan's steps, each in its own place.
pub spec fn Trials.follow_plan<N: Unsigned>(self, grid: Grid) -> Bool {
  @plan.bytes<N>(grid, :narrow, @steps(:narrow)) == @narrow.body.bytes
    and @plan.bytes<N>(grid, :mixed, @steps(:mixed)) == @mixed.bytes
    and @are_waiting<N>(grid, :narrow, @narrow.costs.items())
    and @are_waiting<N>(grid, :wide, @wide.costs.items())
}

// Whether these are a trial's costs, for the steps that the mixed coding hasn't taken.
spec fn Trials.are_waiting<N: Unsigned>(
  self,
  grid: Grid,
  trial: Coding,
  costs: [List<Cost>],
) -> Bool {
  @steps(:mixed) + costs.size == @steps(trial) and every ahead, waiting in costs {
    @plan.step<N>(grid, trial, @steps(:mixed) + ahead) is some(step)
      and step.written.costs == waiting
  }
}

// Whether a coding has a step left, and all that it needs for it.
pub spec fn Trials.can_step(self, coding: Coding) -> Bool {
  @steps(coding) != @plan.step_count() and match coding {
    :narrow => true
    :wide => @plan.checkered.has(true)
    :mixed => @steps(:mixed) < min(@steps(:narrow), @steps(:wide))
  }
}

// The wide trial's bytes are never wanted, and aren't kept.
pub fn Trials.body(self, coding: Coding) -> read Body {
  match coding {
    :narrow => @narrow.body
    :wide => @wide.body
    :mixed => @mixed
  }
}

pub fn Trials.steps(self, coding: Coding) -> Size { @body(coding).sizes.size }

pub fn Trials.has_ended(self, coding: Coding) -> Bool { @steps(coding) == @plan.step_count() }

// Which regions are wide in a coding's next step, or none if it can't take one now.
pub fn Trials.next_step(self, coding: Coding) -> List<Bool>? {
  if @has_ended(coding) { return none }
  checkered = @plan.checkered.chunk_up_to(@steps(coding), @plan.regions_in_step)
  match coding {
    :narrow => List.filled(checkered.size, false)
    :wide => if @has_checkers { checkered.list() } else { none }
    :mixed => find_winners(checkered, try @narrow.costs.first(), try @wide.costs.first())
  }
}

pub fn Trials.add_step(edit self, coding: Coding, take written: Written) {
  Written { bytes, costs } = take written
  match coding {
    :narrow => {
      @narrow.body.add(bytes)
      @narrow.costs.push_back(costs)
    }
    :wide => {
      @wide.body.add([])
      @wide.costs.push_back(costs)
    }
    :mixed => {
      @mixed.add(bytes)
      _ = @narrow.costs.pop_front()
      _ = @wide.costs.pop_front()
    }
  }
}

fn Body.add(edit self, bytes: [u8]) {
  @bytes.extend(bytes)
  @sizes.push(@bytes.size)
}

// The coding to keep, once all have ended.
//
// Marking regions costs a little, and each ranker now learns from fewer pixels than in its trial.
// That can outweigh a small win.
pub fn Trials.best(self) -> Coding {
  // The wide neighborhood never makes a file larger, and its trial is never the one that's kept.
  claim result is not :wide and @body(result).bytes.size <= @narrow.body.bytes.size

  if @has_checkers and @mixed.bytes.size < @narrow.body.bytes.size { :mixed } else { :narrow }
}

// The coding that looks set to be the best, if the rest goes like the later half of the steps so
// far.
pub fn Trials.favorite(self) -> Coding {
  done = @mixed.sizes.size
  if done == 0 { return :narrow }
  left = @plan.step_count() - done
  gain_in_step = (@lead_after(done) - @lead_after(done / 2)) / (done - done / 2)
  if @lead_after(done) + left * gain_in_step > 0 { :mixed } else { :narrow }
}

// How many bytes the mixed coding had saved.
fn Trials.lead_after(self, steps: Size) -> Int {
  if steps == 0 { 0 } else { @narrow.body.sizes[steps - 1] - @mixed.sizes[steps - 1] }
}

// A tie goes to the narrow neighborhood, which is quicker to decode.
fn find_winners(checkered: [Bool], narrow_costs: [Cost], wide_costs: [Cost]) -> List<Bool> {
  require narrow_costs.size == checkered.size, wide_costs.size == checkered.size

  // A region is wide only if it's checkered, and its trial cost is lower that way.
  claim every region, is_wide in result {
    if is_wide {
      checkered[region] and wide_costs[region] < narrow_costs[region]
    }
  }

  List.filled_by(checkered.size, region => {
    checkered[region] and wide_costs[region] < narrow_costs[region]
  })
}
