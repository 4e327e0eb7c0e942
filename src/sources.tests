import system { FakeDisk }
import ./links

with Fs, Disk, FileInfo, FileControl = FakeDisk.new()

fn write(name: Str, contents: Str) { Fs.files["tree/{name}"] = contents.bytes }

fn scan_tree() -> Snapshot {
  scan("tree", :sources(Ignored.new(["*.log"]), ["out/debug"]))
}

test "undoing an edit brings back the version" {
  write("a.c", "one")
  first = scan_tree().version()
  io.save("tree/a.c", "two")
  expect scan_tree().version() != first
  io.save("tree/a.c", "one")
  expect scan_tree().version() == first
}

type Edit = rename | move_a_byte | add_empty_file | make_executable | repoint_link

test "any difference makes another version" {
  write("a", "xy")
  write("b", "z")
  links.make_link("tree", "l", "a")
  first = scan_tree().version()
  match each(Edit.all) {
    :rename => io.rename("tree/b", "tree/c")
    :move_a_byte => {
      write("a", "x")
      write("b", "yz")
    }
    :add_empty_file => write("c", "")
    :make_executable => file_details.chmod("tree/a", 0o755)
    :repoint_link => {
      io.remove("tree/l")
      links.make_link("tree", "l", "b")
    }
  }

  expect scan_tree().version() != first
}

test "every byte of a large file counts, and is copied" {
  var contents = List.filled(3_000_001, u8(7))
  Fs.files["tree/large"] = contents
  first = scan_tree().version()
  contents[each(0, 65_536, 1_500_000, 3_000_000)] = 8
  Fs.files["tree/large"] = contents
  snapshot = scan_tree()
  expect snapshot.version() != first
  expect snapshot.sources[0].content == :file(sha256.sha256(contents), false)
  snapshot.copy_files("tree", "copy")
  expect io.read("copy/large") == contents
}

test "a source isn't mistaken for a build folder or a .gitignore whose name is like its own" {
  for name in ["out/debug.c", "lib/out/debug/x", "lib/.gitignore/x"] { write(name, "*") }
  expect scan_tree().sources.size == 3
}

test "build output and ignored files aren't sources" {
  write(".gitignore", "*.o\n/target/\n")
  write("lib/.gitignore", "!kept.o\n")
  for name in ["a.o", "target/x", "out/debug/x", "run.log", ".git/HEAD"] { write(name, "") }
  for name in ["lib/b.o", "lib/kept.o", "lib/target/x", "out/x"] { write(name, "") }
  expect scan_tree().sources.map(source => source.name).sorted().join(" ")
    == ".gitignore lib/.gitignore lib/kept.o lib/target/x out/x"
}

test "a copy has the same version, and nothing from an earlier copy" {
  write("deep/er/a.c", "one")
  write("run", "#!")
  write("run.log", "")
  file_details.chmod("tree/run", 0o700)
  links.make_link("tree", "l", each("deep/er", "./run", "deep/", "deep/./er", "missing"))
  Fs.files["copy/stale.o"] = []
  snapshot = scan_tree()
  snapshot.copy_files("tree", "copy")
  expect scan("copy", :everything).version() == snapshot.version()
}

test "a file that's saved after the scan fails the copy" {
  write("a.c", "one")
  snapshot = scan_tree()
  write("a.c", "two")
  expect snapshot.copy_files("tree", "copy") fails io.Error { reason: :changed, .. }
}

test "a link out of the tree fails the copy" {
  write("a.c", "one")
  links.make_link("tree", "l", each("../other", "./..", "a/../..", "/usr/include"))
  expect scan_tree().copy_files("tree", "copy") fails error.Error { .. }
}

test "a link may climb as far as the top" {
  expect stays_inside("a/b/l", "../../c") and not stays_inside("a/b/l", "../../../c")
}

// The folders from the outermost down to a tree.
const levels: List<Text> = ["a", "a/b", "a/b/c", "a/b/c/lib"]

type Git = missing | folder | file

table Line    | text: Str {
  objects     | "*.o"
  kept        | "!keep.o"
  top_object  | "/a.o"
  gen_folders | "gen/"
  kept_gen    | "!gen"
  from_c      | "/lib/gen"
  from_b      | "c/lib/a.o"
  from_a      | "b/**/x"
  contents    | "lib/*"
  tree        | "lib/"
  kept_tree   | "!lib"
  on_the_way  | "/c"
  everything  | "*"
  all_folders | "!*/"
}

type Lines = List<Line> where it.size <= 3
data Level { git: Git, lines: Lines }

fn source_names(top: Path) -> List<Text> {
  scan(top, :sources(Ignored.new([]), [])).sources.map(source => source.name).sorted()
}

fn check_layout(layout: [Level; 4]) {
  for at, level in layout {
    Fs.files["{levels[at]}/.gitignore"] = level.lines.map(line => line.text).join("\n").bytes
    match level.git {
      :missing => {}
      :folder => Fs.files["{levels[at]}/.git/HEAD"] = []
      :file => Fs.files["{levels[at]}/.git"] = []
    }
  }

  // Only a rule for a folder that it's in can leave out `marker`.
  io.append_lines("a/b/c/lib/.gitignore", "!/marker\n")
  for name in ["marker", "a.c", "a.o", "keep.o", "gen/x", "src/a.o", "src/gen"] {
    Fs.files["a/b/c/lib/{name}"] = []
  }

  links.make_link(".", "alias", "a/b/c/lib")
  (found, found_by_link) = (source_names("a/b/c/lib"), source_names("alias"))
  expect found_by_link == found

  if layout.find_last_where(level => level.git is not :missing) is some(at) {
    way = "{levels[3]}/"[levels[at].size + 1..]
    whole = source_names(system.any_path(levels[at]))
    if whole.has("{way}marker") {
      expect found == whole.filter(name => name.starts_with(way)).map(name => "{name[way.size..]}")
      return
    }
  }

  io.rename("a/b/c/lib", "alone")
  expect found == source_names("alone")
}

test "a tree has the sources that its repository has there, or else those that it would have alone" (
  layout: [Level; 4],
) {
  check_layout(layout)
}

test "any line above the tree counts as it does for the repository, wherever that begins" {
  var layout = [Level { git: :missing, lines: [] }; 4]
  layout[each(0..4)].git = :folder
  layout[each(0..3)].lines = [:objects, each(Line.all)]
  check_layout(layout)
}

test "a folder above the tree needn't be listable, but a .gitignore that counts has to be read" {
  for name in [".git", "lib/a.c", "lib/a.o"] { write(name, "") }
  write(".gitignore", "*.o")
  file_details.chmod("tree", 0o100)
  expect source_names("tree/lib") == ["a.c"]
  file_details.chmod("tree/.gitignore", 0)
  expect source_names("tree/lib") fails io.Error { reason: :denied, .. }
  file_details.chmod("tree", 0o700)
  io.remove("tree/.git")
  expect source_names("tree/lib") == ["a.c", "a.o"]
}

test "a .gitignore above the tree has no rules if it's a link or a folder" {
  for name in [".git", "lib/a.o", "rules"] { write(name, "*.o") }
  if each(true, false) {
    links.make_link("tree", ".gitignore", "rules")
  } else {
    write(".gitignore/x", "*.o")
  }

  expect source_names("tree/lib") == ["a.o"]
}
