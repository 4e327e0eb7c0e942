// The paths that are neither sources nor activity.
import file_trees
import glob
import io
import ./path_names

pub type Ignored {
  patterns: List<Text>,
  rules: glob.Gitignore,
  own_files: List<Text>,
  spared: List<Spared> = [],
  report: Text? = none,
}

// A folder that's watched whatever the patterns say of it, and the rules that still apply in it.
data Spared { folder: Text, rules: glob.Gitignore }

// Version control and editors write these in the background, while nothing is being saved.
const usual_patterns: List<Text> = [".git", ".hg", ".jj", ".svn", ".*.sw?", "*~", ".#*", `\#*#`]

// Each pattern is written as a line of a .gitignore file, and each of `own_files` is a plain name.
pub fn Ignored.new(patterns: [Text], own_files: List<Text> = []) -> Ignored {
  all = usual_patterns + patterns
  Ignored { patterns: all, rules: glob.parse_gitignore(all.join("\n")), own_files }
}

// From now on, what's in `folder` is ignored only if a pattern singles it out.
pub fn Ignored.spare(edit self, folder: Str) {
  // No file has this name, so only a wildcard matches it.
  any_entry = path_names.name_in(folder, "\0\0")
  narrow = @patterns.filter(line => {
    pattern = glob.GitPattern.parse(line) else return true
    not pattern.matches(folder, true) and not pattern.matches(any_entry, false)
  })

  @spared.push(Spared { folder, rules: glob.parse_gitignore(narrow.join("\n")) })
}

// From now on, the report at this path is ignored, and so are the drafts that saving it goes
// through.
pub fn Ignored.set_report(edit self, name: Str) { @report = name }

fn Ignored.is_report(self, name: Str) -> Bool {
  report = @report else return false
  (folder, last) = path_names.folder_and_last(name)
  name == report
    or (folder == path_names.folder_and_last(report).0 and file_trees.is_unfinished(last))
}

// `name` is a path from the top of the tree.
pub fn Ignored.has(self, name: Str, is_folder: Bool) -> Bool {
  if @own_files.has(name) or (not is_folder and @is_report(name)) { return true }
  @rules.ignores(name, is_folder) and not @spared.any(spared => spared.keeps(name, is_folder))
}

// Like `has`, for what's directly in a folder above the tree. A pattern such as `.*` happens to
// match the `..` on the way there, but only one that spells that out can mean it.
pub fn Ignored.has_above(self, name: Str, is_folder: Bool) -> Bool {
  climbing = glob.parse_gitignore(@patterns.filter(line => line.contains("..")).join("\n"))
  @rules.last_match(name, is_folder) is :ignored
    or climbing.ignores(path_names.folder_and_last(name).0, true)
}

fn Spared.keeps(self, name: Str, is_folder: Bool) -> Bool {
  "{name}/".starts_with("{@folder}/") and @rules.last_match(name, is_folder) is not :ignored
}

// Names the files that this program's own output goes to. If they weren't ignored, then after
// `> lull.log` each line that it printed would make a new version.
pub fn own_output(tree: Path) -> List<Text> {
  top = io.real_path(tree)
  var names = List<Text>()
  streams: List<Path> = ["/proc/self/fd/1", "/proc/self/fd/2"]
  for stream in streams {
    // A pipe has no path, and nor has anything if /proc is missing.
    path = io.real_path(stream) catch io.Error { reason: :missing, .. } { continue }
    names.push(path_names.name_from(top, path))
  }

  names
}

test "an editor's and git's files are ignored at any depth" {
  name = each(
    ".git/index",
    "lib/.git",
    ".hg/a",
    ".jj/a",
    ".svn/a",
    "src/.a.c.swp",
    "a.c~",
    ".#a.c",
    "#a.c#",
  )
  expect Ignored.new([]).has(name, false)
  expect not Ignored.new([]).has(each(".gitignore", "src/a.c", "a.swp"), false)
}

test "the user's patterns come last, so they can take back a usual one" {
  ignored = Ignored.new(["*.log", "!keep~"])
  expect ignored.has("logs/a.log", false) and not ignored.has("keep~", false)
}
