// Runs the three codings and the proofreader side by side, each as far as the others allow.
//
// The order of the jobs varies from run to run, but only the proofreader's head start depends on
// it.
import parallel
import ./arithmetic { lookahead }
import ./coding { Writer, Written }
import ./grid { Grid }
import ./numbers { Unsigned }
import ./plan { Coding, Plan, Step }
import ./proofreader { Proofreader }
import ./regions { region_side }
import ./trials { Trials }

// A proof can't see into `work_through`, so the claims about this are on `in_any_order`.
pub fn on_all_cores<N: Unsigned>(grid: Frozen<Grid>, pixels_in_step: Size) -> Workshop<N> {
  parallel.work_through(
    Workshop.new<N>(grid, pixels_in_step),
    at_once: Coding.all.size + 1,
    next: workshop => workshop.next_job(),
    run: job => run<N>(job, grid, pixels_in_step),
    finish: (workshop, outcome) => workshop.finish(outcome),
  )
}

// Makes the calls that `work_through` could make, on one core. A choice that's the position of a
// job under way finishes that job, and any other starts one. When they run out, the jobs go in
// turn.
pub fn in_any_order<N: Unsigned>(
  grid: Frozen<Grid>,
  pixels_in_step: Size,
  choices: [u8],
) -> Workshop<N> {
  claim Plan.of<N>(grid, pixels_in_step).has_body<N>(grid, result.body())

  var workshop = Workshop.new<N>(grid, pixels_in_step), under_way = List<Job<N>>()
  var choices_left = choices.reversed()
  spec plan = workshop.trials.plan
  loop {
    invariant workshop.trials.plan == plan, workshop.grid == grid, workshop.follows_plan()
    invariant workshop.awaits(under_way)

    choice = choices_left.pop() else 0
    if choice < under_way.size {
      job = under_way.remove(choice)
      prove every other in under_way { other.is_due(workshop.trials, grid) }
      prove every other in under_way { other.coding() is none or other.coding() != job.coding() }
      workshop.finish(run<N>(job, grid, pixels_in_step))
      prove every other in under_way { other.is_due(workshop.trials, grid) }
    } else if workshop.next_job() is some(job) {
      under_way.push(job)
    } else if under_way.is_empty() {
      return workshop
    }
  }
}

// A job has a worker to itself, and makes it if this is its first step.
type Job<N: Unsigned> =
  | write(Coding, Writer<N>?, is_wide: List<Bool>)
  | check(Proofreader<N>?, new_bytes: List<u8>)

type Outcome<N: Unsigned> = wrote(Coding, Writer<N>, Written) | checked(Proofreader<N>)

pub type Workshop<N: Unsigned> {
  grid: ProofOnly<Grid>,
  trials: Trials,
  writers: [Writer<N>?; 3] = [none, none, none],
  is_writing: [Bool; 3] = [false; 3],
  just_written: Coding? = none,
  proofreader: Proofreader<N>? = none,
  is_checking: Bool = false,
  // What the proofreader has been given.
  checked: Coding = :narrow,
  steps_checked: Size = 0,
  bytes_seen: Size = 0,
}

fn Workshop.new<N: Unsigned>(grid: Grid, pixels_in_step: Size) -> Workshop<N> {
  Workshop { grid: proof_only(grid), trials: Trials.new(Plan.of<N>(grid, pixels_in_step)) }
}

// The best coding's body, once the work is done.
pub fn Workshop.body(self) -> [u8] { @trials.body(@trials.best()).bytes }

// Returns the proofreader, if one has checked the first rows of that body.
pub fn Workshop.into_proofreader(take self) -> Proofreader<N>? {
  if @checked == @trials.best() { take @proofreader } else { none }
}

spec fn Workshop.follows_plan(self) -> Bool {
  @trials.follow_plan<N>(@grid) and every coding: Coding {
    @is_writing[Int(coding)]
      or @trials.has_ended(coding)
      or is_ready(@writers[Int(coding)], @trials.plan, @grid, coding, @trials.steps(coding))
  }
}

// Whether a writer is the one that a coding's first steps leave.
spec fn is_ready<N: Unsigned>(
  writer: Writer<N>?,
  plan: Plan,
  grid: Grid,
  coding: Coding,
  steps: Size,
) -> Bool {
  if steps == 0 { return writer is none }
  plan.step<N>(grid, coding, steps - 1) is some(step) and writer == some(step.writer)
}

spec fn Job.coding(self) -> Coding? {
  if self is :write(coding, _, _) { coding } else { none }
}

// Whether a job that writes is its coding's next step.
spec fn Job.is_due(self, trials: Trials, grid: Grid) -> Bool {
  :write(coding, writer, is_wide) = self else return true
  trials.can_step(coding)
    and is_ready(writer, trials.plan, grid, coding, trials.steps(coding))
    and trials.plan.wide_regions<N>(grid, coding, trials.steps(coding)) == is_wide
}

spec fn Outcome.coding(self) -> Coding? {
  if self is :wrote(coding, _, _) { coding } else { none }
}

spec fn Outcome.is_due(self, trials: Trials, grid: Grid) -> Bool {
  :wrote(coding, writer, written) = self else return true
  trials.can_step(coding)
    and trials.plan.step<N>(grid, coding, trials.steps(coding)) == Step { writer, written }
}

// Whether these jobs are all due, and there's just one for each coding that's being written.
spec fn Workshop.awaits(self, jobs: [Job<N>]) -> Bool {
  (every job in jobs { job.is_due(@trials, @grid) }) and every coding: Coding {
    jobs.count(job => job.coding() == coding) == Int(@is_writing[Int(coding)])
  }
}

// Whether the job is due, and all that has changed for the codings is that it's under way.
spec fn Workshop.has_handed_out(self, given: Job<N>?, before: Workshop<N>) -> Bool {
  identical(@trials, before.trials)
    and @grid == before.grid
    and (every coding: Coding {
      Int(@is_writing[Int(coding)])
        == Int(before.is_writing[Int(coding)]) + Int(given?.coding() == coding)
    })
    and (not before.follows_plan()
      or (@follows_plan() and (given?.is_due(@trials, @grid) else true)))
}

fn Workshop.next_job(edit self) -> Job<N>? {
  claim @has_handed_out(result, old self)
  claim if result is none and (old self).follows_plan() {
    every coding: Coding { @is_writing[Int(coding)] or not @trials.can_step(coding) }
  }

  // The core that has just ended a step asks first, and has that coding's tables in its cache.
  if @just_written.take() is some(coding) and @next_write(coding) is some(job) { return job }
  @next_check() else @next_write(:mixed) else @next_write(:wide) else @next_write(:narrow)
}

fn Workshop.next_write(edit self, coding: Coding) -> Job<N>? {
  claim @has_handed_out(result, old self)
  claim if result is none and @follows_plan() {
    @is_writing[Int(coding)] or not @trials.can_step(coding)
  }

  if @is_writing[Int(coding)] { return none }
  is_wide = try @trials.next_step(coding)
  @is_writing[Int(coding)] = true
  :write(coding, @writers[Int(coding)].take(), is_wide)
}

fn Workshop.next_check(edit self) -> Job<N>? {
  if @is_checking { return none }

  // If another coding has taken the lead, the proofreader has to start again.
  favorite = @trials.favorite()
  if favorite != @checked {
    (@checked, @proofreader, @steps_checked, @bytes_seen) = (favorite, none, 0, 0)
  }

  // A decoder looks past a step's last settled byte, so the last step is left for the whole file.
  body = @trials.body(@checked)
  if body.bytes.size <= (try body.sizes.get(@steps_checked)) + lookahead { return none }
  new_bytes = body.bytes[@bytes_seen..].list()
  (@is_checking, @steps_checked, @bytes_seen) = (true, @steps_checked + 1, body.bytes.size)
  :check(@proofreader.take(), new_bytes)
}

fn run<N: Unsigned>(take job: Job<N>, grid: Frozen<Grid>, pixels_in_step: Size) -> Outcome<N> {
  claim result.coding() == job.coding()
  claim every trials: Trials {
    if job.is_due(trials, grid) { result.is_due(trials, grid) }
  }

  match take job {
    :write(coding, started, is_wide) => {
      var writer = started else Writer.new<N>(grid)
      written = writer.write(grid, is_wide)
      :wrote(coding, writer, written)
    }
    :check(started, new_bytes) => {
      var reader = started else Proofreader.new<N>(grid)
      rows = region_side * regions.bands_for(pixels_in_step, grid.shape.width)
      reader.check_rows(new_bytes, rows)
      :checked(reader)
    }
  }
}

fn Workshop.finish(edit self, take outcome: Outcome<N>) {
  claim @trials.plan == old @trials.plan, @grid == old @grid
  claim every coding: Coding {
    if outcome.coding() == coding {
      not @is_writing[Int(coding)] and @trials.steps(coding) == (old @trials).steps(coding) + 1
    } else {
      @is_writing[Int(coding)] == (old @is_writing)[Int(coding)]
        and @trials.steps(coding) == (old @trials).steps(coding)
    }
  }

  claim if (old self).follows_plan() and outcome.is_due(old @trials, @grid) { @follows_plan() }

  match take outcome {
    :wrote(coding, writer, written) => {
      @trials.add_step(coding, written)
      if not @trials.has_ended(coding) { @writers[Int(coding)] = writer }
      (@is_writing[Int(coding)], @just_written) = (false, coding)
    }
    :checked(reader) => (@proofreader, @is_checking) = (reader, false)
  }
}
