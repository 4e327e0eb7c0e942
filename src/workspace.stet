// The folder outside the tree that holds the baseline, the builds and the samples.
import codec
import error
import io
import settings
import sha256
import ./sources { Selection, Snapshot, Version }

pub type Workspace { top: Path, _lock: io.Lock }

// The folder that holds every tree's workspace.
pub fn home() -> Path {
  settings.path("XDG_STATE_HOME/lull")
    else settings.path("HOME/.local/state/lull")
    else fail settings.invalid("HOME", "it isn't set")
}

// Each tree has a folder of its own.
pub fn folder_for(tree: Path) -> Path {
  "{home()}/{codec.hex(sha256.sha256(io.real_path(tree))[..8])}"
}

pub fn Workspace.open(top: Path) -> Workspace {
  io.make_private_folders(top)

  // Two watchers would time their runs over each other's.
  lock = io.lock("{top}/", 0s) catch io.Error { reason: :busy, .. } {
    fail error.other("this tree is already being watched")
  }

  workspace = Workspace { top, _lock: lock }

  // Nothing says whether an earlier run's builds were finished.
  sources.remove_copy(workspace.builds())
  io.make_folders(workspace.samples())
  io.make_folders("{top}/logs")
  workspace
}

pub fn Workspace.baseline(self) -> Path { "{@top}/baseline" }
pub fn Workspace.samples(self) -> Path { "{@top}/samples" }
pub fn Workspace.markers(self) -> Path { "{@top}/markers" }
pub fn Workspace.log(self, name: Str) -> Path { "{@top}/logs/{name}.log" }
fn Workspace.builds(self) -> Path { "{@top}/builds" }

// Both sides' paths have the same length, since even that can change a program's speed.
pub fn Workspace.build_folder(self, version: Version) -> Path { "{@builds()}/{version.hex()}" }

// Returns none if no baseline has been pinned. Its version isn't saved, but worked out from its
// bytes, so the two can't disagree.
pub fn Workspace.pinned_baseline(self) -> Snapshot? {
  if io.exists(@baseline()) { sources.scan(@baseline(), :everything) } else { none }
}

// Makes a folder's sources the baseline. After a crash, it's the old one or the new one, whole.
pub fn Workspace.pin_baseline(self, folder: Path, selection: Selection) -> Snapshot {
  snapshot = sources.scan(folder, selection)
  draft: Path = "{@top}/baseline.new"
  snapshot.copy_files(folder, draft)
  io.sync_tree(draft)
  if not io.exists(@baseline()) {
    io.rename(draft, @baseline())
  } else if io.swap(draft, @baseline()) {
    sources.remove_copy(draft)
  } else {
    fail error.other("this disk can't swap folders, so remove {@baseline().display()} first")
  }

  snapshot
}
