// The paths that are neither sources nor activity.
import glob
import io

pub type Ignored { rules: glob.Gitignore }

// Version control and editors write these in the background, while nothing is being saved.
const usual_patterns: List<Text> = [".git", ".hg", ".jj", ".svn", ".*.sw?", "*~", ".#*", `\#*#`]

// Each pattern is written as a line of a .gitignore file.
pub fn Ignored.new(patterns: [Text]) -> Ignored {
  Ignored { rules: glob.parse_gitignore((usual_patterns + patterns).join("\n")) }
}

pub fn Ignored.has(self, name: Str, is_folder: Bool) -> Bool { @rules.ignores(name, is_folder) }

// Returns a pattern for each file in the tree that this program's own output goes to. Otherwise,
// after `> lull.log`, each line that it printed would make a new version.
pub fn own_output(tree: Path) -> List<Text> {
  top = "{io.real_path(tree)}/"
  var patterns = List<Text>()
  streams: List<Path> = ["/proc/self/fd/1", "/proc/self/fd/2"]
  for stream in streams {
    // A pipe has no path, and nor has anything if /proc is missing.
    path = io.real_path(stream) catch io.Error { reason: :missing, .. } { continue }
    if path.strip_prefix(top) is some(name) and glob.escape_gitignore(name) is some(pattern) {
      patterns.push("/{pattern}")  // The slash spares deeper files of the same name.
    }
  }

  patterns
}

// Joins a name to the path of its folder, which is "" for the top of a tree.
pub fn name_in(folder: Str, name: Str) -> Text {
  if folder == "" { name } else { "{folder}/{name}" }
}

test "an editor's and git's files are ignored at any depth" {
  name = each(
    ".git/index",
    "lib/.git",
    ".hg/a",
    ".jj/a",
    ".svn/a",
    "src/.a.c.swp",
    "a.c~",
    ".#a.c",
    "#a.c#",
  )
  expect Ignored.new([]).has(name, false)
  expect not Ignored.new([]).has(each(".gitignore", "src/a.c", "a.swp"), false)
}

test "the user's patterns come last, so they can take back a usual one" {
  ignored = Ignored.new(["*.log", "!keep~"])
  expect ignored.has("logs/a.log", false) and not ignored.has("keep~", false)
}
