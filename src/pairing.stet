// Times one pair of runs, and lets it count only if nothing disturbed it.
import tasks
import ./lookout { Lookout }
import ./printed { Times }
import ./shell { Job }
import ./suites { SuitePair }
import ./verdicts { Micros, Pair, Timing }

pub type Side = baseline | candidate

// A bench is timed from start to exit, and a suite prints times of its own.
pub type Kind = bench | suite

pub data Plan { kind: Kind, baseline: Job, candidate: Job, first: Side, timeout: Duration }

pub type Attempt = clean(Pair) | clean_suite(SuitePair) | failed(Side, Text) | spoiled

// The sides take turns to go first, so that neither always finds the caches warm.
pub fn first_side(pairs_so_far: Size) -> Side {
  if pairs_so_far % 2 == 0 { :baseline } else { :candidate }
}

// Sets `has_stray_time` if either run of a suite printed one, even if the pair doesn't count.
pub fn attempt(edit lookout: Lookout, plan: Plan, edit has_stray_time: Bool) -> Attempt {
  // Nothing counts, not even a failure, unless the tree was quiet before the first run and is found
  // to have stayed so after the last.
  claim if succeeds and result is not :spoiled {
    not old lookout.is_disturbed and Lookout.is_still_quiet returned true
  }

  claim before shell.time(_, _) { Lookout.is_still_quiet never called }
  claim before shell.run_suite(_, _, _) { Lookout.is_still_quiet never called }
  claim Lookout.settle never called
  claim before run_both(passed) { passed.first == plan.first }
  claim before run_both_suites(passed) { passed.first == plan.first }
  claim if succeeds and result is :clean(pair) { plan.kind is :bench and was_timed(plan, pair) }
  claim if succeeds and result is :clean_suite(pair) {
    plan.kind is :suite and was_printed(plan, pair)
  }

  if lookout.is_disturbed { return :spoiled }

  // Activity stops the runs at once, to give the machine back to the user.
  (outcome, is_stray) = tasks.cancel_when_with(
    edit lookout,
    () => if plan.kind is :suite { run_both_suites(plan) } else { (run_both(plan), false) },
    (edit watching) => watching.wait_for_activity(),
  )

  if is_stray { has_stray_time = true }
  if lookout.is_still_quiet() { outcome } else { :spoiled }
}

// Whether each of a pair's timings came from a run of its own side's job.
spec fn was_timed(plan: Plan, pair: Pair) -> Bool {
  took(plan.baseline, pair.baseline) and took(plan.candidate, pair.candidate)
}

spec fn took(job: Job, timing: Timing) -> Bool {
  any shell.time(timed, _) returned outcome {
    timed.folder == job.folder
      and timed.line == job.line
      and outcome is :took(micros)
      and micros == timing
  }
}

fn run_both(plan: Plan) -> Attempt {
  claim if succeeds and result is :clean(pair) { was_timed(plan, pair) }
  claim before shell.time(job, _) {
    is_baseline = (plan.first is :baseline) == (shell.time never called)
    job.folder == if is_baseline { plan.baseline.folder } else { plan.candidate.folder }
  }

  var timings = List<Micros>()
  for side in plan.order() {
    match shell.time(plan.job(side), plan.timeout) {
      :took(micros) => timings.push(micros)
      :failed(reason) => return :failed(side, reason)
      :canceled => return :spoiled
    }
  }

  if plan.first is :candidate { timings.reverse() }
  :clean(Pair { baseline: timings[0], candidate: timings[1] })
}

// Whether each side's times are all that one run of its own job printed.
spec fn was_printed(plan: Plan, pair: SuitePair) -> Bool {
  gave(plan.baseline, pair.baseline) and gave(plan.candidate, pair.candidate)
}

spec fn gave(job: Job, times: Times) -> Bool {
  any shell.run_suite(ran, _, _) returned outcome {
    ran.folder == job.folder and ran.line == job.line and outcome == :printed(times)
  }
}

// Also returns whether either run printed a stray time.
fn run_both_suites(plan: Plan) -> (Attempt, Bool) {
  claim if succeeds and result.0 is :clean_suite(pair) { was_printed(plan, pair) }
  claim before shell.run_suite(job, _, _) {
    is_baseline = (plan.first is :baseline) == (shell.run_suite never called)
    job.folder == if is_baseline { plan.baseline.folder } else { plan.candidate.folder }
  }

  var runs = List<Times>(), has_stray_time = false
  for side in plan.order() {
    match shell.run_suite(plan.job(side), plan.timeout, edit has_stray_time) {
      :printed(times) => runs.push(times)
      :failed(reason) => return (:failed(side, reason), has_stray_time)
      :canceled => return (:spoiled, has_stray_time)
    }
  }

  if plan.first is :candidate { runs.reverse() }
  (:clean_suite(SuitePair { baseline: runs[0], candidate: runs[1] }), has_stray_time)
}

fn Plan.order(self) -> [Side; 2] {
  if @first is :baseline { [:baseline, :candidate] } else { [:candidate, :baseline] }
}

fn Plan.job(self, side: Side) -> Job {
  if side is :baseline { @baseline } else { @candidate }
}
