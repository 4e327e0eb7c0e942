// Chooses the baseline that a session measures against.
import io
import ./path_names
import ./report { Report }
import ./setups { Settings }
import ./sources { Snapshot, Version }
import ./workspace { Draft, Workspace }

// It's either the one that an earlier run pinned, or a draft that has yet to take that one's place.
pub type Choice = pinned(Snapshot) | drafted(Draft)

// The baseline is the `named` folder's sources, or else the pinned ones, or else the tree's.
// `build_folders` are named from the top of the tree.
pub fn choose(
  named: Path?,
  settings: Settings,
  build_folders: List<Text>,
  report: Report?,
  workspace: Workspace,
) -> Choice {
  var ignored = settings.ignored
  if named is some(folder) {
    // The report has the baseline's digest, so as one of its sources it would change it on every
    // run.
    if report is some(kept) and path_names.real_name_from(folder, kept.file) is some(name) {
      ignored.set_report(name)
    }
  } else if workspace.pinned_baseline() is some(snapshot) {
    return :pinned(snapshot)
  }

  :drafted(workspace.draft_baseline(named else settings.tree, :sources(ignored, build_folders)))
}

pub fn Choice.version(self) -> Version {
  match self {
    :pinned(snapshot) => snapshot.version()
    :drafted(draft) => draft.snapshot.version()
  }
}

// Makes this the baseline for good, and calls `announce`. If either fails, the pinned one stays.
pub fn Choice.pin(take self, workspace: Workspace, announce: fn() fails io.Error) -> Snapshot {
  match take self {
    :pinned(snapshot) => {
      announce()
      snapshot
    }
    :drafted(draft) => {
      snapshot = draft.snapshot
      workspace.pin_baseline(draft, announce)
      snapshot
    }
  }
}
