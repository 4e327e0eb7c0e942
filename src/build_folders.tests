import system { FakeDisk }
import ./links { make_link }

with Fs, Disk, FileInfo, FileControl = FakeDisk.new()

fn names_for(spelling: Str) -> List<Text> {
  io.make_folders("tree/real")
  names_in("tree", [system.any_setting(spelling)])
}

test "a folder in the tree has its name from the top, whether or not it's there yet" {
  expect names_for(each("tree/real", "./tree/real/", "/here/tree/real")) == ["real"]
  expect names_for("tree/out/debug") == ["out/debug"]
  expect names_for("elsewhere") == []
}

test "a link isn't a source, and nor is the folder in the tree that it leads to" {
  make_link("tree", "near", "real")
  make_link("tree", "dangling", "../missing")
  expect names_for("tree/near") == ["near", "real"]
  expect names_for("tree/dangling") == ["dangling"]
}
