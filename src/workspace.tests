import system { FakeDisk }

with Fs, Disk, FileInfo, FileControl = FakeDisk.new()

fn fill(folder: Path, contents: Str) -> Version {
  io.make_folders(folder)
  for name in ["a", "b"] { io.save("{folder}/{name}", contents) }
  sources.scan(folder, :everything).version()
}

test "the baseline stays as it was pinned, whatever happens to its folder" {
  first = fill("tree", "one")
  workspace = Workspace.open("state")
  expect workspace.pinned_baseline() is none
  expect workspace.pin_baseline("tree", :everything).version() == first

  second = fill("tree", "two")
  expect workspace.pinned_baseline()?.version() == first
  _ = workspace.pin_baseline("tree", :everything)
  expect workspace.pinned_baseline()?.version() == second
}

test "a version's build folder is named by its whole digest" (version: Version) {
  folder = Workspace.open("state").build_folder(version)
  io.make_folders(folder)
  expect io.list_names("state/builds") == [version.hex()] and version.hex().size == 64
}

test "a power cut leaves the old baseline or the new one" {
  (before, after) = (fill("old", "one"), fill("new", "two"))
  _ = Workspace.open("state").pin_baseline("old", :everything)

  changes = each(0..=30)
  Disk.power_loss_after = changes
  was_pinned = {
    _ = Workspace.open("state").pin_baseline("new", :everything)
    true
  } catch _ {
    false
  }

  if changes == 30 { expect was_pinned }  // So no moment was left out.

  Disk.restart(each(0..10))
  found = Workspace.open("state").pinned_baseline()?.version()
  expect found == after or (found == before and not was_pinned)
}

test "only one watcher has a workspace at a time" {
  first = Workspace.open("state")
  expect Workspace.open("state") fails error.Error { .. }
  _ = take first
  _ = Workspace.open("state")
}
