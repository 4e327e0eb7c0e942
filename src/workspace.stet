// The folder outside the tree that holds the baseline, the builds and the samples.
import codec
import error
import io
import settings
import sha256
import ./builds { Built }
import ./removal
import ./sources { Selection, Snapshot, Version }

pub type Workspace { top: Path, _lock: io.Lock }

// The folder that holds every tree's workspace.
pub fn home() -> Path {
  settings.path("XDG_STATE_HOME/lull")
    else settings.path("HOME/.local/state/lull")
    else fail settings.invalid("HOME", "it isn't set")
}

// Each tree has a folder of its own. Fails if that's in one of the `watched` folders.
pub fn folder_for(tree: Path, watched: [Path]) -> Path {
  folder: Path = "{home()}/{codec.hex(sha256.sha256(io.real_path(tree))[..8])}"
  if watched.any(root => io.is_within(folder, root)) {
    fail error.other("{folder.display()} would be watched; set XDG_STATE_HOME to somewhere else")
  }

  folder
}

pub fn Workspace.open(top: Path) -> Workspace {
  io.make_private_folders(top)

  // Two watchers would time their runs over each other's.
  lock = io.lock("{top}/", 0s) catch io.Error { reason: :busy, .. } {
    fail error.other("this tree is already being watched")
  }

  workspace = Workspace { top, _lock: lock }

  // Nothing says whether an earlier run's builds were finished.
  removal.remove_copy(workspace.builds())
  io.make_folders(workspace.samples())
  io.make_folders("{top}/logs")
  workspace
}

pub fn Workspace.baseline(self) -> Path { "{@top}/baseline" }
pub fn Workspace.samples(self) -> Path { "{@top}/samples" }
pub fn Workspace.markers(self) -> Path { "{@top}/markers" }
pub fn Workspace.log(self, name: Str) -> Path { "{@top}/logs/{name}.log" }
fn Workspace.builds(self) -> Path { "{@top}/builds" }

// Where a version is built and run. Both sides' paths have the same length, since even that can
// change a program's speed.
pub fn Workspace.copy_folder(self, version: Version) -> Path { "{@builds()}/{version.hex()}" }

pub fn Workspace.set_aside(self, version: Version) -> Built {
  builds.set_aside(@builds(), version.hex())
}

pub fn Workspace.restore(self, version: Version, built: Built) {
  built.restore(@builds(), version.hex())
}

pub fn Workspace.remove_build(self, version: Version) { builds.remove(@builds(), version.hex()) }

// Returns none if no baseline has been pinned. Its version isn't saved, but worked out from its
// bytes, so the two can't disagree.
pub fn Workspace.pinned_baseline(self) -> Snapshot? {
  if io.exists(@baseline()) { sources.scan(@baseline(), :everything) } else { none }
}

// A copy of a folder's sources, which isn't the baseline until it's pinned.
pub unique type Draft { pub readonly snapshot: Snapshot, folder: Path } cleanup discard(folder)

// What can't be removed now is removed by the next draft.
fn discard(folder: Path) {
  removal.remove_copy(folder) catch _ {}
}

pub fn Workspace.draft_baseline(self, folder: Path, selection: Selection) -> Draft {
  draft = Draft { snapshot: sources.scan(folder, selection), folder: "{@top}/baseline.new" }
  draft.snapshot.copy_files(folder, draft.folder)
  io.sync_tree(draft.folder)
  draft
}

// Makes a draft the baseline for good, and then calls `announce`. If either fails, the old baseline
// is put back. After a crash, it's the old one or the new one, whole.
pub fn Workspace.pin_baseline(self, take draft: Draft, announce: fn() fails io.Error) {
  is_replacing = io.exists(@baseline())
  exchange(draft.folder, @baseline(), is_replacing)
  {
    io.sync(@top)
    announce()
  } catch e {
    as_cleanup(() => {
      exchange(@baseline(), draft.folder, is_replacing)
      io.sync(@top)
    }) catch cause {
      // The draft's folder may have the only copy of the old baseline.
      place = draft.folder
      draft.cancel_cleanup()
      fail error.other("{e}; then {cause}; any old baseline may be left in {place.display()}")
    }

    fail e
  }
}

// This doesn't sync, so that if it fails, nothing has moved.
fn exchange(from: Path, to: Path, is_replacing: Bool) {
  if not is_replacing { return io.rename(from, to, durable: false) }
  if not io.swap(from, to, durable: false) {
    fail error.other("this disk can't swap folders, so remove {to.display()} first")
  }
}
