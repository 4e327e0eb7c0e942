// Makes both copies fit for a pair, by copying the sources, building them and putting them back.
import error
import io
import system
import tasks
import ./builds { Built }
import ./copies { Builds, Copies }
import ./display { Display, error_line, say }
import ./lookout { Lookout }
import ./pairing { Side }
import ./setups { Settings, Setup }
import ./shell { Job }
import ./sources { Snapshot, Version }
import ./trials { Trial }
import ./warnings { Warnings }
import ./workspace { Workspace }

// After `needs_quiet`, the tree has to settle and be looked at again, as it does after any build.
pub type Readiness = ready | needs_quiet | failed

// Does whatever the trial's copies need next. `snapshot` has its version's sources.
pub fn prepare(
  edit trial: Trial,
  snapshot: Snapshot,
  setup: Setup,
  edit lookout: Lookout,
  edit shown: Display,
) -> Readiness {
  proved require snapshot.version() == trial.version
  claim trial.version == old trial.version and identical(trial.series, old trial.series)

  // Nothing but a finished build makes either side count as built, and no pair follows one at once.
  claim if trial.copies is not :unbuilt and (old trial.copies) is :unbuilt {
    has_built(setup.baseline.version(), setup)
  }

  claim if trial.copies.are_built() and not (old trial.copies).are_built() {
    has_built(trial.version, setup) and succeeds and result is :needs_quiet
  }

  // Nothing makes the copies even but putting both back.
  claim if trial.copies is :even(_) and (old trial.copies) is not :even(_) {
    has_restored(trial.version, setup)
  }

  // Only the wait beside a build looks at the tree.
  claim if succeeds and result is :ready { sources.survey never called }

  match trial.copies {
    :unbuilt => {
      if build_baseline(setup, edit lookout, edit shown.warnings) is some(built) {
        trial.copies = :baseline_built(built)
      }

      :needs_quiet
    }
    :baseline_built(baseline) | :copy_failed(baseline, _) =>
      build_candidate(edit trial, snapshot, baseline, setup, edit lookout, edit shown)
    :build_failed(_, _) => :failed
    :uneven(both) | :restore_failed(both, _) =>
      restore(edit trial, both, setup, edit lookout, edit shown)
    :even(_) => :ready
  }
}

// Whether a version's folder was given that version's sources, and any build of it ran to its end.
pub spec fn has_built(version: Version, setup: Setup) -> Bool {
  folder = setup.workspace.copy_folder(version)
  was_copied = any Snapshot.copy_files(copied, _, to) returned _ {
    copied.version() == version and to == folder
  }

  was_built = any shell.build(job) returned :done(_) {
    job.folder == folder and job.line == setup.settings.build_line
  }

  was_copied and (was_built or setup.settings.build_line is none)
}

// Whether the baseline's copy and this version's were both put back.
pub spec fn has_restored(version: Version, setup: Setup) -> Bool {
  (any Workspace.restore(_, restored, _) returned _ { restored == setup.baseline.version() })
    and any Workspace.restore(_, restored, _) returned _ { restored == version }
}

// Returns none if it's canceled. Lull can't go on if this fails.
fn build_baseline(setup: Setup, edit lookout: Lookout, edit warnings: Warnings) -> Frozen<Built>? {
  claim if succeeds and result is not none { has_built(setup.baseline.version(), setup) }
  claim before shell.build(_) { Snapshot.copy_files returned _ }

  folder = setup.workspace.copy_folder(setup.baseline.version())
  setup.baseline.copy_files(setup.workspace.baseline(), folder)
  match build(:baseline, setup.baseline, setup, edit lookout, edit warnings) {
    :built(built) => built
    :canceled => none
    :failed(reason, log) => {
      problem: LogLine = "the baseline's build {system.unquoted_line(reason)}"
      fail error.other("{problem}; see {log.display()}, or choose another with --baseline")
    }
  }
}

fn build_candidate(
  edit trial: Trial,
  snapshot: Snapshot,
  baseline: Frozen<Built>,
  setup: Setup,
  edit lookout: Lookout,
  edit shown: Display,
) -> Readiness {
  proved require snapshot.version() == trial.version and not trial.copies.are_built()

  // A build that was stopped or that failed, or a copy that did, leaves nothing to time.
  claim if trial.copies.are_built() { has_built(trial.version, setup) }
  claim before shell.build(_) { Snapshot.copy_files returned _ }

  // The wait beside a build uses up activity, so the tree is looked at again however that ends.
  claim if succeeds and shell.build called { result is :needs_quiet }

  snapshot.copy_files(setup.settings.tree, setup.workspace.copy_folder(trial.version)) catch e {
    return fail_copy(
      edit trial,
      :copy_failed(baseline, error_line(e)),
      setup,
      edit lookout,
      edit shown,
    )
  }

  set_copies(edit trial, :baseline_built(baseline), setup, edit lookout, edit shown)
  match build(:candidate, snapshot, setup, edit lookout, edit shown.warnings) {
    :built(candidate) => trial.copies = :uneven(Builds { baseline, candidate })
    :canceled => {}
    :failed(reason, log) => {
      line = "  the build {reason}; see {log.display()}"
      set_copies(edit trial, :build_failed(baseline, line), setup, edit lookout, edit shown)
      say(line)
    }
  }

  :needs_quiet
}

type BuildOutcome = built(Frozen<Built>) | failed(reason: Text, log: Path) | canceled

// Runs any build line in the copy that has just been made of `snapshot`, and sets the result aside.
fn build(
  side: Side,
  snapshot: Snapshot,
  setup: Setup,
  edit lookout: Lookout,
  edit warnings: Warnings,
) -> BuildOutcome {
  version = snapshot.version()
  if setup.settings.build_line is some(line) {
    log = setup.workspace.log(if side is :baseline { "build-baseline" } else { "build" })
    job = Job { line, folder: setup.workspace.copy_folder(version), log }
    outcome = match side {
      :baseline => shell.build(job)  // Every version needs this one, so no edit stops it.
      :candidate => tasks.cancel_when_with(
        edit lookout,
        () => shell.build(job),
        // Whatever fails here fails again in the next quiet spell, which reports it.
        (edit watching) => wait_for_other_version(
          edit watching,
          setup.settings,
          version,
        ) catch _ {},
      )
    }

    match outcome {
      :done(_) => warnings.check_build(snapshot, job.folder)
      :failed(reason) => return :failed(reason, log)
      :canceled => return :canceled
    }
  }

  :built(Frozen.of(setup.workspace.set_aside(version)))
}

// A build isn't timed, so it can go on through activity for as long as its version is wanted.
fn wait_for_other_version(edit watching: Lookout, settings: Settings, version: Version) {
  loop {
    watching.wait_for_activity()
    watching.settle(settings.quiet)
    if settings.scan_tree().snapshot.version() != version { return }
  }
}

// Puts both copies back as their builds left them. Lull can't go on if the baseline's fails.
fn restore(
  edit trial: Trial,
  both: Builds,
  setup: Setup,
  edit lookout: Lookout,
  edit shown: Display,
) -> Readiness {
  setup.workspace.restore(setup.baseline.version(), both.baseline.value)
  setup.workspace.restore(trial.version, both.candidate.value) catch e {
    return fail_copy(
      edit trial,
      :restore_failed(both, error_line(e)),
      setup,
      edit lookout,
      edit shown,
    )
  }

  set_copies(edit trial, :even(both), setup, edit lookout, edit shown)
  if lookout.is_still_quiet() { :ready } else { :needs_quiet }
}

// A copy is expected to fail if a save got in the way. Otherwise the user is told, and `failed` is
// where the copies stand.
fn fail_copy(
  edit trial: Trial,
  failed: Copies,
  setup: Setup,
  edit lookout: Lookout,
  edit shown: Display,
) -> Readiness {
  if lookout.explains_failure() { return :needs_quiet }
  if failed.failure() is some(line) { io.print_error(line) }
  set_copies(edit trial, failed, setup, edit lookout, edit shown)
  :failed
}

// The report shows a failure for just as long as it stands.
fn set_copies(
  edit trial: Trial,
  copies: Copies,
  setup: Setup,
  edit lookout: Lookout,
  edit shown: Display,
) {
  had_failed = trial.copies.failure() is not none
  trial.copies = copies
  if had_failed or copies.failure() is not none {
    shown.update_report(trial, setup.settings.policy, edit lookout)
  }
}
