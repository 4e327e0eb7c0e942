// Works out how the folders that the user builds in relate to the tree.
import error
import io

// `spelling` is the path as the user wrote it. The folder needn't exist yet.
pub data BuildFolder { path: Path, spelling: Text }

// Returns the names, from the top of the tree, of the folders that are in it and so aren't sources.
// A link in the tree that leads to a folder elsewhere is among them.
pub fn names_in(tree: Path, folders: [BuildFolder]) -> List<Text> {
  (here, top) = (io.real_path("."), io.real_path(tree))
  var names = List<Text>()
  for folder in folders {
    if io.is_within(tree, folder.path) {
      fail error.other("the build folder {folder.spelling} holds the whole tree")
    }

    written = if folder.spelling.starts_with("/") {
      folder.spelling
    } else {
      "{here}/{folder.spelling}"
    }

    if name_below(top, written) is some(name) { names.push_unique(name) }
    if io.stat(folder.path) is not none
        and name_below(top, io.real_path(folder.path)) is some(name) {
      names.push_unique(name)
    }
  }

  names
}

// Both paths are absolute. This goes by their text alone.
fn name_below(top: Str, path: Str) -> Text? {
  (above, steps) = (steps_of(top), steps_of(path))
  if steps.size > above.size and steps[..above.size] == above {
    steps[above.size..].join("/")
  } else {
    none
  }
}

fn steps_of(path: Str) -> List<Text> {
  var steps = List<Text>()
  for step in path.split('/') {
    match step {
      "" | "." => {}
      ".." => _ = steps.pop()
      else => steps.push(step)
    }
  }

  steps
}

expect name_below("/a/lib", "/a/lib/./out//debug/") == "out/debug"
expect name_below("/a/lib", "/a/b/../lib/out") == "out"
expect name_below("/a/lib", "/a/lib/../out") is none
expect name_below("/a/lib", "/a/lib-out/x") is none
