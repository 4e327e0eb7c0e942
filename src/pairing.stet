// Makes one pair of runs, and lets it count only if nothing disturbed it.
import tasks
import ./lookout { Lookout }
import ./printed { Times }
import ./shell { Job, Outcome }
import ./verdicts { Micros }
import ./warnings { Warnings }

pub type Side = baseline | candidate

pub data Plan { baseline: Job, candidate: Job, first: Side, timeout: Duration }

// A clean pair has what each side's run gave.
pub type Attempt<T> = clean(baseline: T, candidate: T) | lost(Loss)
pub type Loss = failed(Side, Text) | spoiled

// The sides take turns to go first, so that neither always finds the caches warm.
pub fn first_side(pairs_so_far: Size) -> Side {
  if pairs_so_far % 2 == 0 { :baseline } else { :candidate }
}

// A --bench is timed from start to exit.
pub fn attempt_bench(edit lookout: Lookout, plan: Plan) -> Attempt<Micros> {
  claim if succeeds and result is not :lost(:spoiled) { stayed_quiet(old lookout.is_disturbed) }
  claim Lookout.settle never called
  claim before shell.time(job, _) {
    Lookout.is_still_quiet never called and is_in_turn(job, plan, is_first: shell.time never called)
  }

  claim if succeeds and result is :clean(baseline, candidate) {
    took(plan.baseline, baseline) and took(plan.candidate, candidate)
  }

  attempt(edit lookout, plan, job => shell.time(job, plan.timeout))
}

// A suite prints times of its own. If either run of the suite `name` has a stray one, that's warned
// of even if the pair is lost.
pub fn attempt_suite(
  edit lookout: Lookout,
  plan: Plan,
  name: Str,
  edit warnings: Warnings,
) -> Attempt<Times> {
  claim if succeeds and result is not :lost(:spoiled) { stayed_quiet(old lookout.is_disturbed) }
  claim Lookout.settle never called
  claim before shell.run_suite(job, _) {
    Lookout.is_still_quiet never called
      and is_in_turn(job, plan, is_first: shell.run_suite never called)
  }

  claim if succeeds and result is :clean(baseline, candidate) {
    gave(plan.baseline, baseline) and gave(plan.candidate, candidate)
  }

  // The warning waits for the end of the pair, so that lull prints nothing between its runs.
  var has_stray_time = false
  outcome = attempt(edit lookout, plan, job => {
    run = shell.run_suite(job, plan.timeout)
    if run.has_stray_time { has_stray_time = true }
    run.outcome
  })

  if has_stray_time { warnings.tell_of_stray_time(name, plan.baseline.log) }
  outcome
}

// Nothing counts, not even a failure, unless the tree was quiet before the first run and is found
// to have stayed so after the last.
spec fn stayed_quiet(was_disturbed: Bool) -> Bool {
  not was_disturbed and Lookout.is_still_quiet returned true
}

spec fn is_in_turn(job: Job, plan: Plan, is_first: Bool) -> Bool {
  is_baseline = (plan.first is :baseline) == is_first
  job.folder == if is_baseline { plan.baseline.folder } else { plan.candidate.folder }
}

// Whether a timing came from a run of this job.
spec fn took(job: Job, micros: Micros) -> Bool {
  any shell.time(timed, _) returned outcome {
    timed.folder == job.folder and timed.line == job.line and outcome == :done(micros)
  }
}

// Whether these times are all that one run of this job printed.
spec fn gave(job: Job, times: Times) -> Bool {
  any shell.run_suite(ran, _) returned run {
    ran.folder == job.folder and ran.line == job.line and run.outcome == :done(times)
  }
}

// `run` runs one side's job.
fn attempt<T: Owned, E>(
  edit lookout: Lookout,
  plan: Plan,
  run: fn(Job) -> Outcome<T> fails E,
) -> Attempt<T> {
  if lookout.is_disturbed { return :lost(:spoiled) }

  // Activity stops the runs at once, to give the machine back to the user.
  outcome = tasks.cancel_when_with(
    edit lookout,
    () => run_both(plan, run),
    (edit watching) => watching.wait_for_activity(),
  )

  if lookout.is_still_quiet() { outcome } else { :lost(:spoiled) }
}

fn run_both<T: Owned, E>(plan: Plan, run: fn(Job) -> Outcome<T> fails E) -> Attempt<T> {
  second: Side = if plan.first is :baseline { :candidate } else { :baseline }
  earlier = match take run(plan.job(plan.first)) {
    :done(value) => value
    :failed(reason) => return :lost(:failed(plan.first, reason))
    :canceled => return :lost(:spoiled)
  }

  match take run(plan.job(second)) {
    :done(later) => if second is :candidate {
      :clean(earlier, later)
    } else {
      :clean(later, earlier)
    }
    :failed(reason) => :lost(:failed(second, reason))
    :canceled => :lost(:spoiled)
  }
}

fn Plan.job(self, side: Side) -> Job {
  if side is :baseline { @baseline } else { @candidate }
}
