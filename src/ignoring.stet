// The paths that are neither sources nor activity.
import glob

pub type Ignored { rules: glob.Gitignore }

// Version control and editors write these in the background, while nothing is being saved.
const usual_patterns: List<Text> = [".git", ".hg", ".jj", ".svn", ".*.sw?", "*~", ".#*", `\#*#`]

// Each pattern is written as a line of a .gitignore file.
pub fn Ignored.new(patterns: [Text]) -> Ignored {
  Ignored { rules: glob.parse_gitignore((usual_patterns + patterns).join("\n")) }
}

pub fn Ignored.has(self, name: Str, is_folder: Bool) -> Bool { @rules.ignores(name, is_folder) }

// Joins a name to the path of its folder, which is "" for the top of a tree.
pub fn name_in(folder: Str, name: Str) -> Text {
  if folder == "" { name } else { "{folder}/{name}" }
}

test "an editor's and git's files are ignored at any depth" {
  name = each(".git/index", "lib/.git", "src/.a.c.swp", "a.c~", ".#a.c", "#a.c#")
  expect Ignored.new([]).has(name, false)
  expect not Ignored.new([]).has(each(".gitignore", "src/a.c", "a.swp"), false)
}

test "the user's patterns come last, so they can take back a usual one" {
  ignored = Ignored.new(["*.log", "!keep~"])
  expect ignored.has("logs/a.log", false) and not ignored.has("keep~", false)
}
