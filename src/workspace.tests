import file_details
import system { FakeDisk }

with Fs, Disk, FileInfo, FileControl = FakeDisk.new()

fn fill(folder: Path, contents: Str) -> Version {
  io.make_folders(folder)
  for name in ["a", "b"] { io.save("{folder}/{name}", contents) }
  sources.scan(folder, :everything).version()
}

fn Workspace.pin(self, folder: Path) -> Snapshot {
  draft = @draft_baseline(folder, :everything)
  snapshot = draft.snapshot
  @pin_baseline(draft, () => {})
  snapshot
}

test "the baseline stays as it was pinned, whatever happens to its folder" {
  first = fill("tree", "one")
  workspace = Workspace.open("state")
  expect workspace.pinned_baseline() is none
  expect workspace.pin("tree").version() == first

  second = fill("tree", "two")
  expect workspace.pinned_baseline()?.version() == first
  _ = workspace.pin("tree")
  expect workspace.pinned_baseline()?.version() == second
}

test "a version's copy is in a folder that's named by its whole digest" (version: Version) {
  folder = Workspace.open("state").copy_folder(version)
  io.make_folders(folder)
  expect io.list_names("state/builds") == [version.hex()] and version.hex().size == 64
}

test "a power cut leaves the old baseline or the new one" {
  (before, after) = (fill("old", "one"), fill("new", "two"))
  _ = Workspace.open("state").pin("old")

  changes = each(0..=30)
  Disk.power_loss_after = changes
  was_pinned = {
    _ = Workspace.open("state").pin("new")
    true
  } catch _ {
    false
  }

  if changes == 30 { expect was_pinned }  // So no moment was left out.

  Disk.restart(each(0..10))
  found = Workspace.open("state").pinned_baseline()?.version()
  expect found == after or (found == before and not was_pinned)
}

test "neither a draft that's dropped nor a baseline that's replaced is left behind" {
  _ = fill("tree", "one")
  workspace = Workspace.open("state")
  _ = workspace.pin("tree")
  names = io.list_names("state")
  if each(true, false) {
    _ = workspace.pin("tree")
  } else {
    _ = workspace.draft_baseline("tree", :everything)
  }

  expect io.list_names("state") == names
}

test "an old baseline that can't be put back isn't removed" {
  (before, _) = (fill("old", "one"), fill("new", "two"))
  workspace = Workspace.open("state")
  _ = workspace.pin("old")
  draft = workspace.draft_baseline("new", :everything)
  message = {
    workspace.pin_baseline(draft, () => {
      Disk.failing_changes = [0]
      fail io.error("output", :closed)
    })

    ""
  } catch e {
    "{e}"
  }

  expect message.contains("any old baseline may be left in state/baseline.new")
  expect sources.scan("state/baseline.new", :everything).version() == before
}

test "only one watcher has a workspace at a time" {
  first = Workspace.open("state")
  expect Workspace.open("state") fails error.Error { .. }
  _ = take first
  _ = Workspace.open("state")
}

// The files of a tree, by their numbers, with all that a build tool may go by.
data Made { contents: List<u8>, is_executable: Bool, seconds: u32, nanos: u16 }

test "a build finds each file as it was in the tree, even by way of the baseline" (
  files: Map<u8, Made>,
) {
  io.make_folders("tree/deep")
  names = files.map((number, _) => if number % 2 == 0 { "{number}" } else { "deep/{number}" })
  tree = io.Folder.open_to_edit("tree")
  for at, made in files.values() {
    tree.save(names[at], made.contents)
    mode = if made.is_executable { 0o755 } else { 0o644 }
    modified = system.FileTime.from_seconds(made.seconds, made.nanos)
    file_details.set_metadata(tree, names[at], mode: mode, modified: modified)
  }

  workspace = Workspace.open("state")
  snapshot = workspace.pin("tree")
  snapshot.copy_files(each("tree", workspace.baseline()), "copy")
  copied = io.Folder.open_to_read("copy")
  for name in names {
    before = file_details.metadata_of(tree.open(name))
    after = file_details.metadata_of(copied.open(name))
    expect copied.read(name) == tree.read(name)
    expect after.mode == before.mode and after.modified == before.modified
  }
}

test "an earlier run's build is removed even if it made a folder read-only" (version: Version) {
  cache: Path = "{Workspace.open("state").copy_folder(version)}/cache"
  _ = fill(cache, "module")
  file_details.chmod(cache, 0o555)
  _ = Workspace.open("state")
  expect not io.exists(cache)
}
