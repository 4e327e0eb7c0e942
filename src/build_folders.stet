// Works out how the folders that the user builds in relate to the tree.
import error
import io
import system { Setting }
import ./path_names

// Returns the names, from the top of the tree, of the folders that are in it and so aren't sources.
// A link in the tree that leads to a folder elsewhere is among them. A folder needn't exist yet.
// The answer holds only until a link on the way is made or changed.
pub fn names_in(tree: Path, folders: [Setting]) -> List<Text> {
  top = io.real_path(tree)
  var names = List<Text>()
  for folder in folders {
    if io.is_within(tree, "{folder}") {
      fail error.other("the build folder {folder} holds the whole tree")
    }

    for follows_last in [false, true] {
      name = path_names.name_from(top, resolve(folder, follows_last))
      if not name.starts_with("../") { names.push_unique(name) }
    }
  }

  names
}

// Whether `place` now leads to a folder that's in neither the tree nor one of `folders`. A link
// that can't be followed, such as a loop, leads nowhere.
pub fn leads_elsewhere(tree: Path, place: Path, folders: [Setting]) -> Bool {
  path = place.any_links()
  {
    io.stat(path)?.kind is some(:folder)
      and not io.is_within(path, tree)
      and not folders.any(folder => io.is_within(path, "{folder}"))
  } catch _ {
    false
  }
}

// Returns an absolute path with no links. From the first name that's missing, it's as written.
fn resolve(path: Setting, follows_last: Bool) -> Text {
  steps = path.split_settings("/").filter(step => step != "" and step != ".")
  var found: Setting = if path.starts_with("/") { "/" } else { "." }
  for at, step in steps {
    next = found.join_path(step)
    if (at == steps.size - 1 and not follows_last) or io.stat("{next}") is none {
      return "{io.real_path("{found}")}/{steps[at..].map(rest => "{rest}").join("/")}"
    }

    found = next
  }

  io.real_path("{found}")
}
