import system { FakeDisk }
import unix

with Fs, Disk, FileInfo, FileControl = FakeDisk.new()

fn names_for(spelling: Str) -> List<Text> {
  io.make_folders("tree/real")
  names_in("tree", [system.any_setting(spelling)])
}

fn link(name: Str, target: Str) {
  _ = FileControl.any_link_in(target, io.Folder.open_or_create("tree").handle, name)
}

test "a folder in the tree has its name from the top, whether or not it's there yet" {
  expect names_for(each("tree/real", "./tree/real/", "/here/tree/real")) == ["real"]
  expect names_for("tree/out/debug") == ["out/debug"]
  expect names_for("elsewhere") == []
}

test "a link isn't a source, and nor is the folder in the tree that it leads to" {
  link("near", "real")
  link("dangling", "../missing")
  expect names_for("tree/near") == ["near", "real"]
  expect names_for("tree/dangling") == ["dangling"]
}
