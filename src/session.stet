// Waits for quiet spells, and chooses what each is spent on.
import io
import ./display { Display }
import ./lookout { Lookout }
import ./measuring
import ./preparing { has_built, has_restored }
import ./schedule
import ./setups { Setup }
import ./sources { Survey, Version }
import ./trials { Trial }
import ./verdicts

// How a quiet spell ended. After `measured` or `failed`, there's nothing to do until the next save.
// After `unfinished`, the work goes on in the next quiet spell.
pub type Ending = measured | failed | unfinished

pub type Session { setup: Setup, lookout: Lookout, display: Display }

pub fn Session.new(take setup: Setup, take lookout: Lookout, take display: Display) -> Session {
  Session { setup, lookout, display }
}

// Goes on until it's canceled, which is a failure, or with `once` until there's nothing to do.
pub fn Session.run(edit self) -> Ending {
  claim before verdicts.judge(_, policy) { policy == (old @setup).settings.policy }

  var trial: Trial? = none
  loop {
    @lookout.settle(@setup.settings.quiet)
    ending = @use_quiet_spell(edit trial)
    if ending is :unfinished { continue }
    if @setup.settings.once { return ending }
    @lookout.idle()
  }
}

fn Session.use_quiet_spell(edit self, edit latest: Trial?) -> Ending {
  // What's timed is what the tree holds now, and both sides were built before this quiet spell.
  claim before measuring.add_pair(series, _, _, _) { is_built(old latest, series.pool.candidate) }

  claim before measuring.add_pair(series, _, _, _) {
    last sources.survey(_, _) returned found and found.snapshot.version() == series.pool.candidate
  }

  // A pair finds no leavings but those of this version's clean pairs, which ran in both copies.
  claim before measuring.add_pair(series, _, _, _) {
    (old self).has_even_copies(old latest, series.pool.candidate)
  }

  claim if succeeds and latest is some(trial) and trial.copies is :even(_) {
    (old self).has_even_copies(old latest, trial.version)
  }

  // A scan that a save overlapped may have parts of two versions, so it begins no trial.
  claim before Trial.begin(_, _, _) {
    after sources.survey(_, _) returned _ { Lookout.is_still_quiet returned true }
  }

  // Each pair goes to the benchmark that the scheduler has just picked.
  claim before measuring.add_pair(series, _, _, _) {
    last schedule.least_clear(findings) returned some(at)
      and at < findings.size
      and findings[at] == series.finding((old @setup).settings.policy)
  }

  // The report is brought up to date after a new version, and after a pair however that ended.
  claim after Trial.begin(_, _, _) returned begun { Display.update_report(_, begun) called }
  claim after measuring.add_pair returned _ { Display.update_report called }

  // Nothing but a finished build makes either side count as built.
  claim if latest is some(trial) and trial.copies.are_built() {
    is_built(old latest, trial.version) or has_built(trial.version, old @setup)
  }

  claim if is_baseline_built(latest) {
    is_baseline_built(old latest) or has_built(@setup.baseline.version(), old @setup)
  }

  survey = @setup.settings.scan_tree() catch e {
    if @lookout.explains_failure() { return :unfinished }
    io.print_error(display.error_line(e))
    return :failed
  }

  if not @lookout.is_still_quiet() { return :unfinished }
  @check_listed(survey)

  (version, policy) = (survey.snapshot.version(), @setup.settings.policy)
  if latest?.version != version {
    if latest is some(earlier) { @remove_build(earlier.version) }
    begun = Trial.begin(version, latest?.copies.for_next_version() else :unbuilt, @setup)
    @display.update_report(begun, policy, edit @lookout)
    display.print_version(begun, policy)
    latest = begun
  }

  edit trial = latest else panic("it was just begun")
  while schedule.least_clear(trial.series.map(series => series.finding(policy))) is some(at) {
    invariant trial.version == version
      and if trial.copies.are_built() { is_built(old latest, version) }
    invariant if trial.copies is :even(_) { (old self).has_even_copies(old latest, version) }

    if trial.copies is not :even(_) {
      match preparing.prepare(edit trial, survey.snapshot, @setup, edit @lookout, edit @display) {
        :ready => continue
        :needs_quiet => return :unfinished
        :failed => return :failed
      }
    }

    @check_listed(survey)  // No event says that a folder outside the tree has been made.
    stages = trial.series[at].stages(policy)
    pair = trial.add_pair(at, @setup, edit @lookout, edit @display.warnings)
    @display.update_report(trial, policy, edit @lookout)
    if pair is :spoiled { return :unfinished }
    display.print_rows(trial, at, stages, policy)
  }

  if trial.series.all(series => series.failure is none) { :measured } else { :failed }
}

spec fn is_baseline_built(latest: Trial?) -> Bool {
  latest is some(trial) and trial.copies is not :unbuilt
}

spec fn is_built(latest: Trial?, version: Version) -> Bool {
  latest is some(trial) and trial.version == version and trial.copies.are_built()
}

// Whether both copies have been restored since the version began, and since any pair that wasn't
// clean. `earlier` is the trial as it was before this quiet spell.
spec fn Session.has_even_copies(self, earlier: Trial?, version: Version) -> Bool {
  were_even = earlier is some(trial) and trial.version == version and trial.copies is :even(_)
  (were_even or has_restored(version, @setup)) and after measuring.add_pair returned ending {
    ending is :clean or has_restored(version, @setup)
  }
}

fn Session.check_listed(edit self, survey: Survey) {
  @display.warnings.check_listed(
    @setup.settings.tree, survey, @setup.settings.ignored, @setup.settings.build_folders,
  )
}

fn Session.remove_build(self, version: Version) {
  if version != @setup.baseline.version() { @setup.workspace.remove_build(version) }
}
