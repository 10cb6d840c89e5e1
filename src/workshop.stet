// Runs the three codings and the proofreader side by side, each as far as the others allow.
//
// The order of the jobs varies from run to run, but only the proofreader's head start depends on
// it.
import parallel
import ./arithmetic { lookahead }
import ./coding { Writer, Written }
import ./grid { Grid }
import ./numbers { Unsigned }
import ./proofreader { Proofreader }
import ./regions { region_side }
import ./trials { Coding, Trials }

// Returns the best coding's body, and a proofreader that may have checked the first of its rows.
pub fn encode<N: Unsigned>(grid: Grid, pixels_in_step: Size) -> (List<u8>, Proofreader<N>) {
  bands = regions.bands_for(pixels_in_step, grid.shape.width)
  trials =
    Trials.new(regions.find_checkered<N>(grid), bands * regions.count_along(grid.shape.width))
  start: Workshop<N> = Workshop { trials }
  var done = parallel.work_through(
    start,
    at_once: Coding.all.size + 1,
    next: workshop => workshop.next_job(),
    run: job => run<N>(job, grid, bands * region_side),
    finish: (workshop, outcome) => workshop.finish(outcome),
  )

  best = done.trials.best()
  started = if done.checked == best { done.proofreader.take() } else { none }
  (done.trials.body(best).bytes, started else Proofreader.new(grid))
}

// A job has a worker to itself, and makes it if this is its first step.
type Job<N: Unsigned> =
  | write(Coding, Writer<N>?, is_wide: List<Bool>)
  | check(Proofreader<N>?, new_bytes: List<u8>)

type Outcome<N: Unsigned> = wrote(Coding, Writer<N>, Written) | checked(Proofreader<N>)

type Workshop<N: Unsigned> {
  trials: Trials,
  writers: [Writer<N>?; 3] = [none, none, none],
  is_writing: [Bool; 3] = [false; 3],
  just_written: Coding? = none,
  proofreader: Proofreader<N>? = none,
  is_checking: Bool = false,
  // What the proofreader has been given.
  checked: Coding = :narrow,
  steps_checked: Size = 0,
  bytes_seen: Size = 0,
}

fn Workshop.next_job(edit self) -> Job<N>? {
  // The core that has just ended a step asks first, and has that coding's tables in its cache.
  if @just_written.take() is some(coding) and @next_write(coding) is some(job) { return job }
  @next_check() else @next_write(:mixed) else @next_write(:wide) else @next_write(:narrow)
}

fn Workshop.next_write(edit self, coding: Coding) -> Job<N>? {
  if @is_writing[Int(coding)] { return none }
  is_wide = try @trials.next_step(coding)
  @is_writing[Int(coding)] = true
  :write(coding, @writers[Int(coding)].take(), is_wide)
}

fn Workshop.next_check(edit self) -> Job<N>? {
  if @is_checking { return none }

  // If another coding has taken the lead, the proofreader has to start again.
  favorite = @trials.favorite()
  if favorite != @checked {
    (@checked, @proofreader, @steps_checked, @bytes_seen) = (favorite, none, 0, 0)
  }

  // A decoder looks past a step's last settled byte, so the last step is left for the whole file.
  body = @trials.body(@checked)
  if body.bytes.size <= (try body.sizes.get(@steps_checked)) + lookahead { return none }
  new_bytes = body.bytes[@bytes_seen..].list()
  (@is_checking, @steps_checked, @bytes_seen) = (true, @steps_checked + 1, body.bytes.size)
  :check(@proofreader.take(), new_bytes)
}

fn run<N: Unsigned>(take job: Job<N>, grid: Grid, rows_in_step: Size) -> Outcome<N> {
  match take job {
    :write(coding, started, is_wide) => {
      var writer = started else Writer.new<N>(grid)
      written = writer.write(grid, is_wide)
      :wrote(coding, writer, written)
    }
    :check(started, new_bytes) => {
      var reader = started else Proofreader.new<N>(grid)
      reader.check_rows(new_bytes, grid, rows_in_step)
      :checked(reader)
    }
  }
}

fn Workshop.finish(edit self, take outcome: Outcome<N>) {
  match take outcome {
    :wrote(coding, writer, written) => {
      @trials.add_step(coding, written)
      if not @trials.has_ended(coding) { @writers[Int(coding)] = writer }
      (@is_writing[Int(coding)], @just_written) = (false, coding)
    }
    :checked(reader) => (@proofreader, @is_checking) = (reader, false)
  }
}
