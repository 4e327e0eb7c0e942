// Waits for quiet spells, and spends them on building and timing.
import error
import io
import system
import tasks
import ./build_folders
import ./builds { Built }
import ./copies { Builds, Copies }
import ./ignoring { Ignored }
import ./lookout { Lookout }
import ./pairing { Attempt, Kind, Side }
import ./report { Report }
import ./samples { Pool }
import ./schedule
import ./series { Pairs, Series, Stage }
import ./shell { Job }
import ./sources { Snapshot, Survey, Version }
import ./suites { Suite }
import ./verdicts { Pair, Policy }
import ./warnings { Warnings }
import ./workspace { Draft, Workspace }

// A --bench or a --suite.
pub data Benchmark { kind: Kind, name: Text, line: Text }

pub data Settings {
  tree: Path,
  ignored: Ignored,
  build_folders: List<system.Setting>,
  build_line: Text?,
  benchmarks: List<Benchmark>,
  policy: Policy,
  quiet: Duration,
  timeout: Duration,
  once: Bool,
}

// A build folder's path may lead somewhere else than it did at the last scan.
fn Settings.scan_tree(self) -> Survey {
  sources.survey(@tree, :sources(@ignored, build_folders.names_in(@tree, @build_folders)))
}

// How a quiet spell ended. After `measured` or `failed`, there's nothing to do until the next save.
// After `unfinished`, the work goes on in the next quiet spell.
pub type Ending = measured | failed | unfinished

pub type Session {
  settings: Settings,
  workspace: Workspace,
  lookout: Lookout,
  baseline: Snapshot,
  report: Report?,
  warnings: Warnings = Warnings.new(),
}

// One version of the tree, and what's known of it.
type Trial {
  version: Version,
  // What follows the digest in the version's line.
  note: Text,
  copies: Copies,
  series: List<Series>,
}
  claim every series in @series { series.pool.candidate == @version }

pub fn Session.new(
  settings: Settings,
  take workspace: Workspace,
  take lookout: Lookout,
  baseline: Snapshot,
  take report: Report?,
) -> Session {
  Session { settings, workspace, lookout, baseline, report }
}

// Goes on until it's canceled, which is a failure, or with `once` until there's nothing to do.
// There's a `draft` of the baseline unless it was pinned by an earlier run.
pub fn Session.run(edit self, take draft: Draft?) -> Ending {
  claim before verdicts.judge(_, policy) { policy == (old @settings).policy }

  if @report is some(kept) {
    kept.write([@heading()])
    @lookout.overlook_report(kept.file)
  }

  // Nothing that could refuse the start is left, so a new baseline can take the old one's place.
  match take draft {
    some(new) => @workspace.pin_baseline(new, () => say(@heading()))
    none => say(@heading())
  }

  var trial: Trial? = none
  loop {
    @lookout.settle(@settings.quiet)
    ending = @use_quiet_spell(edit trial)
    if ending is :unfinished { continue }
    if @settings.once { return ending }
    @lookout.idle()
  }
}

fn Session.use_quiet_spell(edit self, edit latest: Trial?) -> Ending {
  // What's timed is what the tree holds now, and both sides were built before this quiet spell.
  claim before Session.add_pair(_, series) { is_built(old latest, series.pool.candidate) }

  claim before Session.add_pair(_, series) {
    last sources.survey(_, _) returned found and found.snapshot.version() == series.pool.candidate
  }

  // A pair finds no leavings but those of this version's clean pairs, which ran in both copies.
  claim before Session.add_pair(_, series) {
    (old self).has_even_copies(old latest, series.pool.candidate)
  }

  claim if succeeds and latest is some(trial) and trial.copies is :even(_) {
    (old self).has_even_copies(old latest, trial.version)
  }

  // A scan that a save overlapped may have parts of two versions, so it begins no trial.
  claim before Session.begin_trial(_, _, _) {
    after sources.survey(_, _) returned _ { Lookout.is_still_quiet returned true }
  }

  // Each pair goes to the benchmark that the scheduler has just picked.
  claim before Session.add_pair(_, series) {
    last schedule.least_clear(findings) returned some(at)
      and at < findings.size
      and findings[at] == series.finding((old @settings).policy)
  }

  // The report is brought up to date after a new version, and after a pair however that ended.
  claim after Session.begin_trial(_, _, _) returned begun { Session.update_report(_, begun) called }
  claim after Session.add_pair(_, _) returned _ { Session.update_report called }

  // Nothing but a finished build makes either side count as built.
  claim if latest is some(trial) and trial.copies.are_built() {
    is_built(old latest, trial.version) or (old self).has_built(trial.version)
  }

  claim if is_baseline_built(latest) {
    is_baseline_built(old latest) or (old self).has_built(@baseline.version())
  }

  survey = @settings.scan_tree() catch e {
    if @lookout.explains_failure() { return :unfinished }
    io.print_error(error_line(e))
    return :failed
  }

  if not @lookout.is_still_quiet() { return :unfinished }
  @check_listed(survey)

  version = survey.snapshot.version()
  if latest?.version != version {
    if latest is some(earlier) { @remove_build(earlier.version) }
    begun = @begin_trial(version, latest?.copies.for_next_version() else :unbuilt)
    @update_report(begun)
    begun.announce(@settings.policy)
    latest = begun
  }

  edit trial = latest else panic("it was just begun")
  policy = @settings.policy
  while schedule.least_clear(trial.series.map(series => series.finding(policy))) is some(at) {
    invariant trial.version == version
      and if trial.copies.are_built() { is_built(old latest, version) }
    invariant if trial.copies is :even(_) { (old self).has_even_copies(old latest, version) }

    match @prepare(edit trial, survey.snapshot) {
      :ready => {}
      :needs_quiet => return :unfinished
      :failed => return :failed
    }

    @check_listed(survey)  // No event says that a folder outside the tree has been made.
    stages = trial.series[at].stages(policy)
    pair = @add_pair(edit trial.series[at])
    if pair is not :clean { trial.copies.spoil() }
    @update_report(trial)
    if pair is :spoiled { return :unfinished }
    trial.print(trial.series[at], stages, policy)
  }

  if trial.series.all(series => series.failure is none) { :measured } else { :failed }
}

spec fn is_baseline_built(latest: Trial?) -> Bool {
  latest is some(trial) and trial.copies is not :unbuilt
}

spec fn is_built(latest: Trial?, version: Version) -> Bool {
  latest is some(trial) and trial.version == version and trial.copies.are_built()
}

// Whether both copies have been restored since the version began, and since any pair that wasn't
// clean. `earlier` is the trial as it was before this quiet spell.
spec fn Session.has_even_copies(self, earlier: Trial?, version: Version) -> Bool {
  were_even = earlier is some(trial) and trial.version == version and trial.copies is :even(_)
  (were_even or @has_restored(version))
    and after Session.add_pair(_, _) returned ending { ending is :clean or @has_restored(version) }
}

spec fn Session.has_restored(self, version: Version) -> Bool {
  (any Workspace.restore(_, restored, _) returned _ { restored == @baseline.version() })
    and any Workspace.restore(_, restored, _) returned _ { restored == version }
}

fn Session.check_listed(edit self, survey: Survey) {
  @warnings.check_listed(@settings.tree, survey, @settings.ignored, @settings.build_folders)
}

fn error_line<E: Shown>(failure: E) -> Text { "lull: {failure}" }

fn Session.begin_trial(self, version: Version, copies: Copies) -> Trial {
  claim if succeeds { result.version == version and result.copies == copies }

  if version == @baseline.version() {
    return Trial {
      version,
      note: " is the baseline, so there's nothing to compare",
      copies,
      series: [],
    }
  }

  all_series = @settings.benchmarks.map(benchmark => @load_series(benchmark, version))
  recovered = all_series.sum(series => series.pairs.count())
  note = if recovered > 0 {
    ", with {recovered.with_noun("earlier pair", "earlier pairs")}"
  } else {
    ""
  }

  Trial { version, note, copies, series: all_series }
}

fn Session.load_series(self, benchmark: Benchmark, version: Version) -> Series {
  claim if succeeds {
    result.pool.baseline == @baseline.version()
      and result.pool.candidate == version
      and result.pool.build_line == @settings.build_line
      and result.pool.benchmark_line == benchmark.line
  }

  // A series starts with the pairs that were saved for its own pool, and no others.
  claim if succeeds and result.pairs is :bench(pairs) {
    last samples.load(_, pool) returned loaded and pool == result.pool and loaded == pairs
  }

  claim if succeeds and result.pairs is :suite(suite) {
    last samples.load_suite_pairs(_, pool) returned loaded
      and pool == result.pool
      and last Suite.of(pairs, _) returned made
      and pairs == loaded
      and made == suite
  }

  claim if succeeds { result.pairs.kind() == benchmark.kind }

  pool = Pool {
    baseline: @baseline.version(),
    candidate: version,
    build_line: @settings.build_line,
    benchmark_line: benchmark.line,
  }

  folder = @workspace.samples()
  pairs: Pairs = match benchmark.kind {
    :bench => :bench(samples.load(folder, pool))
    :suite => :suite(Suite.of(samples.load_suite_pairs(folder, pool), @settings.policy))
  }

  Series { name: benchmark.name, pool, pairs }
}

fn Session.remove_build(self, version: Version) {
  if version != @baseline.version() { @workspace.remove_build(version) }
}

// Whether a version's folder was given that version's sources, and any build of it ran to its end.
spec fn Session.has_built(self, version: Version) -> Bool {
  folder = @workspace.build_folder(version)
  was_copied = any Snapshot.copy_files(copied, _, to) returned _ {
    copied.version() == version and to == folder
  }

  was_built = any shell.build(job) returned :took(_) {
    job.folder == folder and job.line == @settings.build_line
  }

  was_copied and (was_built or @settings.build_line is none)
}

// After `needs_quiet`, the tree has to settle and be looked at again, as after any build.
type Readiness = ready | needs_quiet | failed

// Does whatever the copies need next. `snapshot` has the version's sources.
fn Session.prepare(edit self, edit trial: Trial, snapshot: Snapshot) -> Readiness {
  match trial.copies {
    :unbuilt => {
      @build_baseline(edit trial)
      :needs_quiet
    }
    :baseline_built(baseline) | :copy_failed(baseline, _) =>
      @build_candidate(edit trial, snapshot, baseline)
    :build_failed(_, _) => :failed
    :uneven(both) | :restore_failed(both, _) => @restore(edit trial, both)
    :even(_) => :ready
  }
}

fn Session.build_baseline(edit self, edit trial: Trial) {
  claim trial.copies == old trial.copies
    or (trial.copies is :baseline_built(_) and (old self).has_built(@baseline.version()))
  claim before shell.build(_) { Snapshot.copy_files returned _ }

  @baseline.copy_files(@workspace.baseline(), @workspace.build_folder(@baseline.version()))
  match @build(:baseline, @baseline) {
    :built(built) => trial.copies = :baseline_built(built)
    :canceled => {}
    :failed(reason, log) => {
      problem: LogLine = "the baseline's build {system.unquoted_line(reason)}"
      fail error.other("{problem}; see {log.display()}, or choose another with --baseline")
    }
  }
}

fn Session.build_candidate(
  edit self,
  edit trial: Trial,
  snapshot: Snapshot,
  baseline: Frozen<Built>,
) -> Readiness {
  proved require snapshot.version() == trial.version and not trial.copies.are_built()

  // A build that was stopped or that failed, or a copy that did, leaves nothing to time.
  claim if trial.copies.are_built() { (old self).has_built(trial.version) }
  claim before shell.build(_) { Snapshot.copy_files returned _ }

  // The wait beside a build uses up activity, so the tree is looked at again however that ends.
  claim if succeeds and shell.build called { result is :needs_quiet }

  snapshot.copy_files(@settings.tree, @workspace.build_folder(trial.version)) catch e {
    return @fail_copy(edit trial, :copy_failed(baseline, error_line(e)))
  }

  @set_copies(edit trial, :baseline_built(baseline))
  match @build(:candidate, snapshot) {
    :built(candidate) => trial.copies = :uneven(Builds { baseline, candidate })
    :canceled => {}
    :failed(reason, log) => {
      line = "  the build {reason}; see {log.display()}"
      @set_copies(edit trial, :build_failed(baseline, line))
      say(line)
    }
  }

  :needs_quiet
}

type BuildOutcome = built(Frozen<Built>) | failed(reason: Text, log: Path) | canceled

// Runs any build line in the copy that has just been made of `snapshot`, and sets the result aside.
fn Session.build(edit self, side: Side, snapshot: Snapshot) -> BuildOutcome {
  version = snapshot.version()
  if @settings.build_line is some(line) {
    log = @workspace.log(if side is :baseline { "build-baseline" } else { "build" })
    job = Job { line, folder: @workspace.build_folder(version), log }
    outcome = match side {
      :baseline => shell.build(job)  // Every version needs this one, so no edit stops it.
      :candidate => tasks.cancel_when_with(
        edit @lookout,
        () => shell.build(job),
        // Whatever fails here fails again in the next quiet spell, which reports it.
        (edit watching) => wait_for_other_version(edit watching, @settings, version) catch _ {},
      )
    }

    match outcome {
      :took(_) => @warnings.check_build(snapshot, job.folder)
      :failed(reason) => return :failed(reason, log)
      :canceled => return :canceled
    }
  }

  :built(Frozen.of(@workspace.set_aside(version)))
}

// Puts both copies back as their builds left them.
fn Session.restore(edit self, edit trial: Trial, both: Builds) -> Readiness {
  @workspace.restore(@baseline.version(), both.baseline.value)
  @workspace.restore(trial.version, both.candidate.value) catch e {
    return @fail_copy(edit trial, :restore_failed(both, error_line(e)))
  }

  @set_copies(edit trial, :even(both))
  if @lookout.is_still_quiet() { :ready } else { :needs_quiet }
}

// A copy is expected to fail if a save got in the way. Otherwise the user is told, and `failed` is
// where the copies stand.
fn Session.fail_copy(edit self, edit trial: Trial, failed: Copies) -> Readiness {
  if @lookout.explains_failure() { return :needs_quiet }
  if failed.failure() is some(line) { io.print_error(line) }
  @set_copies(edit trial, failed)
  :failed
}

// The report shows a failure for as long as it stands.
fn Session.set_copies(edit self, edit trial: Trial, copies: Copies) {
  had_failed = trial.copies.failure() is not none
  trial.copies = copies
  if had_failed or copies.failure() is not none { @update_report(trial) }
}

// A build isn't timed, so it can go on through activity for as long as its version is wanted.
fn wait_for_other_version(edit watching: Lookout, settings: Settings, version: Version) {
  loop {
    watching.wait_for_activity()
    watching.settle(settings.quiet)
    if settings.scan_tree().snapshot.version() != version { return }
  }
}

type PairEnding = clean | failed | spoiled

fn Session.add_pair(edit self, edit series: Series) -> PairEnding {
  // A series gains a pair only if it was clean, and never loses one.
  claim series.pairs == old series.pairs or any pairing.attempt(_, _, _) returned outcome {
    match (outcome, old series.pairs, series.pairs) {
      (:clean(pair), :bench(before), :bench(after)) => after == before + [pair]
      (:clean_suite(_), :suite(before), :suite(after)) => after.pair_count == before.pair_count + 1
      else => false
    }
  }

  claim if succeeds and result is :clean {
    last pairing.attempt(_, _, _) returned outcome and outcome is :clean(_) | :clean_suite(_)
  }

  // A suite is given just the pair that was saved.
  claim before Suite.add(_, pair, _) {
    last samples.add_suite_pair(_, _, saved) returned _ and saved == pair
  }

  claim before Session.attempt(_, pool, kind, _, _, _) {
    pool == (old series).pool and kind == (old series).pairs.kind()
  }

  // The sides take turns to go first. A spoiled pair doesn't use up a turn.
  claim before pairing.attempt(_, plan, _) {
    (plan.first is :baseline) == ((old series).pairs.count() % 2 == 0)
  }

  kind = series.pairs.kind()
  log = @workspace.log("{kind.name}-{series.name}")
  first = pairing.first_side(series.pairs.count())
  var has_stray_time = false
  outcome = @attempt(series.pool, kind, first, log, edit has_stray_time)
  if has_stray_time { @warnings.tell_of_stray_time(series.name, log) }
  match outcome {
    :clean(pair) => {
      samples.add(@workspace.samples(), series.pool, pair)
      if edit series.pairs is :bench(pairs) { pairs.push(pair) } else { panic("a bench was run") }
    }
    :clean_suite(pair) => {
      samples.add_suite_pair(@workspace.samples(), series.pool, pair)
      if edit series.pairs is :suite(suite) {
        suite.add(pair, @settings.policy)
      } else {
        panic("a suite was run")
      }
    }
    :failed(side, reason) => {
      who = if side is :baseline { "the baseline" } else { "this version" }
      series.failure = "{who} {reason}; see {log.display()}"
      return :failed
    }
    :spoiled => {
      series.discarded += 1
      Log.line("lull: discarded a pair of {series.name}, as {@lookout.culprit()} changed")
      return :spoiled
    }
  }

  :clean
}

// The pool chooses what's run, so a pair can't be filed under other sources than it timed.
fn Session.attempt(
  edit self,
  pool: Pool,
  kind: Kind,
  first: pairing.Side,
  log: Path,
  edit has_stray_time: Bool,
) -> Attempt {
  claim if succeeds {
    last pairing.attempt(_, _, _) returned outcome and outcome == result
  }

  claim before pairing.attempt(_, plan, _) {
    plan.baseline.folder == (old @workspace).build_folder(pool.baseline)
      and plan.candidate.folder == (old @workspace).build_folder(pool.candidate)
      and plan.baseline.line == pool.benchmark_line
      and plan.candidate.line == pool.benchmark_line
      and plan.kind == kind
      and plan.first == first
  }

  baseline = Job { line: pool.benchmark_line, folder: @workspace.build_folder(pool.baseline), log }
  candidate = Job { ..baseline, folder: @workspace.build_folder(pool.candidate) }
  plan = pairing.Plan { kind, baseline, candidate, first, timeout: @settings.timeout }
  pairing.attempt(edit @lookout, plan, edit has_stray_time)
}

fn Session.heading(self) -> Text { "baseline {@baseline.version().short()}" }

// Call this before a row is printed, so that whoever sees it there finds it in the file too.
fn Session.update_report(edit self, trial: Trial) {
  heading = @heading()
  edit kept = @report else return
  kept.update([heading] + trial.standing(@settings.policy))
  @lookout.overlook_report(kept.file)
}

fn Trial.heading(self) -> Text { "version {@version.short()}{@note}" }

// The version's line, and all that the report has under it.
fn Trial.standing(self, policy: Policy) -> List<Text> {
  // Every row under that line is of pairs that were timed for that version.
  claim result.size > 0 and result[0] == @heading()
  claim before Series.standing(series, _, _) { series.pool.candidate == @version }

  if @copies.failure() is some(line) { return [@heading(), line] }
  name_width = @name_width()
  [@heading()] + @row_order().flat_map(at => @series[at].standing(policy, name_width))
}

// Prints the version's line, and the rows that its earlier pairs have earned.
fn Trial.announce(self, policy: Policy) {
  say(@heading())
  for at in @row_order() { @print(@series[at], Map(), policy) }
}

fn Trial.print(self, series: Series, earlier: Map<Text, Stage>, policy: Policy) {
  for line in series.report(earlier, policy, @name_width()) { say(line) }
}

// Each --bench keeps its place on the command line. The suites follow, in their rows' order.
fn Trial.row_order(self) -> List<Int> {
  List
    .filled_by(@series.size, at => at)
    .sorted_by(at => if @series[at].pairs is :suite(_) { "{@series[at].name}/" } else { "" })
}

fn Trial.name_width(self) -> Int { @series.map(series => series.name_width()).max() else 0 }

fn say(line: Str) { io.write_stdout("{line}\n") }
