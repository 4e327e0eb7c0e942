// The .gitignore files that count for a tree: its own, and those above it in its repository.
import file_details
import glob
import io
import system
import ./path_names

// The `rules` go by paths from the top of the repository, and `way` is the tree's.
pub type Gitignores { rules: glob.GitignoreTree, way: Text }

pub fn Gitignores.new() -> Gitignores { Gitignores { rules: glob.GitignoreTree.new(), way: "" } }

// Reads the files above a tree, as far as the nearest folder that has a .git. There are none if the
// tree is in no repository, or if those files say that it's no part of theirs.
pub fn Gitignores.above(tree: Path) -> Gitignores {
  steps = path_names.steps_of(io.real_path(tree))
  var top = tree, above = List<Path>()
  while io.stat("{top}/.git") is none {
    if above.size == steps.size { return Gitignores.new() }
    top = "{top}/.."  // This leads up from where the folder really is, even if `top` is a link.
    above.push(top)
  }

  way = steps.last_items(above.size)
  var found = Gitignores.new()
  for depth, folder in above.reversed() {
    // As in git, one that's a link isn't followed.
    file: Path = "{folder}/.gitignore"
    if file_details.metadata(file, false)?.kind is some(:file) {
      found.add(way[..depth].join("/"), io.read(file))
    }
  }

  if found.has(way.join("/"), true) { return Gitignores.new() }
  Gitignores { ..found, way: way.join("/") }
}

// `folder` is a path from the top of the tree, and has a .gitignore with these contents.
pub fn Gitignores.add(edit self, folder: Str, contents: [u8]) {
  place = if folder == "" { @way } else { path_names.name_in(@way, folder) }
  @rules.add(place, glob.parse_gitignore(system.decode_file_name(contents)))
}

// `name` is a path from the top of the tree.
pub fn Gitignores.has(self, name: Str, is_folder: Bool) -> Bool {
  @rules.ignores(path_names.name_in(@way, name), is_folder)
}

// A folder or a link. Its `name` is a path from the top of the tree, such as ../target.
pub data Listed { name: Text, path: Path, is_folder: Bool }

// Returns those that are listed, and are now directly in a folder above the tree whose .gitignore
// counts. One that can't be looked in is passed over, since measuring doesn't depend on it.
pub fn Gitignores.listed_above(self, tree: Path) -> List<Listed> {
  steps = path_names.steps_of(@way)
  var found = List<Listed>(), folder = tree
  for height in 1..=steps.size {
    folder = "{folder}/.."
    place = steps[..steps.size - height].join("/")
    entries = io.list(folder) catch _ { continue }
    for entry in entries {
      is_folder = entry.stat.kind is :folder
      if entry.stat.kind is :folder | :link
          and @rules.ignores(path_names.name_in(place, entry.name), is_folder) {
        name = "../".repeat(height) + entry.name
        found.push(Listed { name, path: "{folder}/{entry.name}", is_folder })
      }
    }
  }

  found
}
