// Waits for quiet spells, and spends them on building and timing.
import error
import io
import system
import tasks
import ./builds { Built }
import ./copies { Builds, Copies }
import ./display { Display, error_line, say }
import ./lookout { Lookout }
import ./measuring
import ./pairing { Side }
import ./report { Report }
import ./schedule
import ./setups { Settings, Setup }
import ./shell { Job }
import ./sources { Snapshot, Survey, Version }
import ./trials { Trial }
import ./verdicts
import ./workspace { Draft, Workspace }

// How a quiet spell ended. After `measured` or `failed`, there's nothing to do until the next save.
// After `unfinished`, the work goes on in the next quiet spell.
pub type Ending = measured | failed | unfinished

pub type Session { setup: Setup, lookout: Lookout, display: Display }

// There's a `draft` of the baseline unless it was pinned by an earlier run.
pub fn Session.start(
  take setup: Setup,
  take lookout: Lookout,
  take report: Report?,
  take draft: Draft?,
) -> Session {
  shown = Display.start(setup.baseline.version(), report, edit lookout)

  // Nothing that could refuse the start is left, so a new baseline can take the old one's place.
  match take draft {
    some(new) => setup.workspace.pin_baseline(new, () => shown.print_baseline())
    none => shown.print_baseline()
  }

  Session { setup, lookout, display: shown }
}

// Goes on until it's canceled, which is a failure, or with `once` until there's nothing to do.
pub fn Session.run(edit self) -> Ending {
  claim before verdicts.judge(_, policy) { policy == (old @setup).settings.policy }

  var trial: Trial? = none
  loop {
    @lookout.settle(@setup.settings.quiet)
    ending = @use_quiet_spell(edit trial)
    if ending is :unfinished { continue }
    if @setup.settings.once { return ending }
    @lookout.idle()
  }
}

fn Session.use_quiet_spell(edit self, edit latest: Trial?) -> Ending {
  // What's timed is what the tree holds now, and both sides were built before this quiet spell.
  claim before measuring.add_pair(series, _, _, _) { is_built(old latest, series.pool.candidate) }

  claim before measuring.add_pair(series, _, _, _) {
    last sources.survey(_, _) returned found and found.snapshot.version() == series.pool.candidate
  }

  // A pair finds no leavings but those of this version's clean pairs, which ran in both copies.
  claim before measuring.add_pair(series, _, _, _) {
    (old self).has_even_copies(old latest, series.pool.candidate)
  }

  claim if succeeds and latest is some(trial) and trial.copies is :even(_) {
    (old self).has_even_copies(old latest, trial.version)
  }

  // A scan that a save overlapped may have parts of two versions, so it begins no trial.
  claim before Trial.begin(_, _, _) {
    after sources.survey(_, _) returned _ { Lookout.is_still_quiet returned true }
  }

  // Each pair goes to the benchmark that the scheduler has just picked.
  claim before measuring.add_pair(series, _, _, _) {
    last schedule.least_clear(findings) returned some(at)
      and at < findings.size
      and findings[at] == series.finding((old @setup).settings.policy)
  }

  // The report is brought up to date after a new version, and after a pair however that ended.
  claim after Trial.begin(_, _, _) returned begun { Display.update_report(_, begun) called }
  claim after measuring.add_pair returned _ { Display.update_report called }

  // Nothing but a finished build makes either side count as built.
  claim if latest is some(trial) and trial.copies.are_built() {
    is_built(old latest, trial.version) or (old self).has_built(trial.version)
  }

  claim if is_baseline_built(latest) {
    is_baseline_built(old latest) or (old self).has_built(@setup.baseline.version())
  }

  survey = @setup.settings.scan_tree() catch e {
    if @lookout.explains_failure() { return :unfinished }
    io.print_error(error_line(e))
    return :failed
  }

  if not @lookout.is_still_quiet() { return :unfinished }
  @check_listed(survey)

  (version, policy) = (survey.snapshot.version(), @setup.settings.policy)
  if latest?.version != version {
    if latest is some(earlier) { @remove_build(earlier.version) }
    begun = Trial.begin(version, latest?.copies.for_next_version() else :unbuilt, @setup)
    @display.update_report(begun, policy, edit @lookout)
    display.print_version(begun, policy)
    latest = begun
  }

  edit trial = latest else panic("it was just begun")
  while schedule.least_clear(trial.series.map(series => series.finding(policy))) is some(at) {
    invariant trial.version == version
      and if trial.copies.are_built() { is_built(old latest, version) }
    invariant if trial.copies is :even(_) { (old self).has_even_copies(old latest, version) }

    match @prepare(edit trial, survey.snapshot) {
      :ready => {}
      :needs_quiet => return :unfinished
      :failed => return :failed
    }

    @check_listed(survey)  // No event says that a folder outside the tree has been made.
    stages = trial.series[at].stages(policy)
    pair = trial.add_pair(at, @setup, edit @lookout, edit @display.warnings)
    @display.update_report(trial, policy, edit @lookout)
    if pair is :spoiled { return :unfinished }
    display.print_rows(trial, at, stages, policy)
  }

  if trial.series.all(series => series.failure is none) { :measured } else { :failed }
}

spec fn is_baseline_built(latest: Trial?) -> Bool {
  latest is some(trial) and trial.copies is not :unbuilt
}

spec fn is_built(latest: Trial?, version: Version) -> Bool {
  latest is some(trial) and trial.version == version and trial.copies.are_built()
}

// Whether both copies have been restored since the version began, and since any pair that wasn't
// clean. `earlier` is the trial as it was before this quiet spell.
spec fn Session.has_even_copies(self, earlier: Trial?, version: Version) -> Bool {
  were_even = earlier is some(trial) and trial.version == version and trial.copies is :even(_)
  (were_even or @has_restored(version))
    and after measuring.add_pair returned ending { ending is :clean or @has_restored(version) }
}

spec fn Session.has_restored(self, version: Version) -> Bool {
  (any Workspace.restore(_, restored, _) returned _ { restored == @setup.baseline.version() })
    and any Workspace.restore(_, restored, _) returned _ { restored == version }
}

fn Session.check_listed(edit self, survey: Survey) {
  @display.warnings.check_listed(
    @setup.settings.tree, survey, @setup.settings.ignored, @setup.settings.build_folders,
  )
}

fn Session.remove_build(self, version: Version) {
  if version != @setup.baseline.version() { @setup.workspace.remove_build(version) }
}

// Whether a version's folder was given that version's sources, and any build of it ran to its end.
spec fn Session.has_built(self, version: Version) -> Bool {
  folder = @setup.workspace.build_folder(version)
  was_copied = any Snapshot.copy_files(copied, _, to) returned _ {
    copied.version() == version and to == folder
  }

  was_built = any shell.build(job) returned :took(_) {
    job.folder == folder and job.line == @setup.settings.build_line
  }

  was_copied and (was_built or @setup.settings.build_line is none)
}

// After `needs_quiet`, the tree has to settle and be looked at again, as after any build.
type Readiness = ready | needs_quiet | failed

// Does whatever the copies need next. `snapshot` has the version's sources.
fn Session.prepare(edit self, edit trial: Trial, snapshot: Snapshot) -> Readiness {
  match trial.copies {
    :unbuilt => {
      @build_baseline(edit trial)
      :needs_quiet
    }
    :baseline_built(baseline) | :copy_failed(baseline, _) =>
      @build_candidate(edit trial, snapshot, baseline)
    :build_failed(_, _) => :failed
    :uneven(both) | :restore_failed(both, _) => @restore(edit trial, both)
    :even(_) => :ready
  }
}

fn Session.build_baseline(edit self, edit trial: Trial) {
  claim trial.copies == old trial.copies
    or (trial.copies is :baseline_built(_) and (old self).has_built(@setup.baseline.version()))
  claim before shell.build(_) { Snapshot.copy_files returned _ }

  @setup.baseline.copy_files(
    @setup.workspace.baseline(),
    @setup.workspace.build_folder(@setup.baseline.version()),
  )
  match @build(:baseline, @setup.baseline) {
    :built(built) => trial.copies = :baseline_built(built)
    :canceled => {}
    :failed(reason, log) => {
      problem: LogLine = "the baseline's build {system.unquoted_line(reason)}"
      fail error.other("{problem}; see {log.display()}, or choose another with --baseline")
    }
  }
}

fn Session.build_candidate(
  edit self,
  edit trial: Trial,
  snapshot: Snapshot,
  baseline: Frozen<Built>,
) -> Readiness {
  proved require snapshot.version() == trial.version and not trial.copies.are_built()

  // A build that was stopped or that failed, or a copy that did, leaves nothing to time.
  claim if trial.copies.are_built() { (old self).has_built(trial.version) }
  claim before shell.build(_) { Snapshot.copy_files returned _ }

  // The wait beside a build uses up activity, so the tree is looked at again however that ends.
  claim if succeeds and shell.build called { result is :needs_quiet }

  snapshot.copy_files(@setup.settings.tree, @setup.workspace.build_folder(trial.version)) catch e {
    return @fail_copy(edit trial, :copy_failed(baseline, error_line(e)))
  }

  @set_copies(edit trial, :baseline_built(baseline))
  match @build(:candidate, snapshot) {
    :built(candidate) => trial.copies = :uneven(Builds { baseline, candidate })
    :canceled => {}
    :failed(reason, log) => {
      line = "  the build {reason}; see {log.display()}"
      @set_copies(edit trial, :build_failed(baseline, line))
      say(line)
    }
  }

  :needs_quiet
}

type BuildOutcome = built(Frozen<Built>) | failed(reason: Text, log: Path) | canceled

// Runs any build line in the copy that has just been made of `snapshot`, and sets the result aside.
fn Session.build(edit self, side: Side, snapshot: Snapshot) -> BuildOutcome {
  version = snapshot.version()
  if @setup.settings.build_line is some(line) {
    log = @setup.workspace.log(if side is :baseline { "build-baseline" } else { "build" })
    job = Job { line, folder: @setup.workspace.build_folder(version), log }
    outcome = match side {
      :baseline => shell.build(job)  // Every version needs this one, so no edit stops it.
      :candidate => tasks.cancel_when_with(
        edit @lookout,
        () => shell.build(job),
        // Whatever fails here fails again in the next quiet spell, which reports it.
        (edit watching) => wait_for_other_version(
          edit watching,
          @setup.settings,
          version,
        ) catch _ {},
      )
    }

    match outcome {
      :took(_) => @display.warnings.check_build(snapshot, job.folder)
      :failed(reason) => return :failed(reason, log)
      :canceled => return :canceled
    }
  }

  :built(Frozen.of(@setup.workspace.set_aside(version)))
}

// Puts both copies back as their builds left them.
fn Session.restore(edit self, edit trial: Trial, both: Builds) -> Readiness {
  @setup.workspace.restore(@setup.baseline.version(), both.baseline.value)
  @setup.workspace.restore(trial.version, both.candidate.value) catch e {
    return @fail_copy(edit trial, :restore_failed(both, error_line(e)))
  }

  @set_copies(edit trial, :even(both))
  if @lookout.is_still_quiet() { :ready } else { :needs_quiet }
}

// A copy is expected to fail if a save got in the way. Otherwise the user is told, and `failed` is
// where the copies stand.
fn Session.fail_copy(edit self, edit trial: Trial, failed: Copies) -> Readiness {
  if @lookout.explains_failure() { return :needs_quiet }
  if failed.failure() is some(line) { io.print_error(line) }
  @set_copies(edit trial, failed)
  :failed
}

// The report shows a failure for as long as it stands.
fn Session.set_copies(edit self, edit trial: Trial, copies: Copies) {
  had_failed = trial.copies.failure() is not none
  trial.copies = copies
  if had_failed or copies.failure() is not none {
    @display.update_report(trial, @setup.settings.policy, edit @lookout)
  }
}

// A build isn't timed, so it can go on through activity for as long as its version is wanted.
fn wait_for_other_version(edit watching: Lookout, settings: Settings, version: Version) {
  loop {
    watching.wait_for_activity()
    watching.settle(settings.quiet)
    if settings.scan_tree().snapshot.version() != version { return }
  }
}
