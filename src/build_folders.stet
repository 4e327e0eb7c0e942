// Works out how the folders that the user builds in relate to the tree.
import error
import io

// `spelling` is the path as the user wrote it. The folder needn't exist yet.
pub data BuildFolder { path: Path, spelling: Text }

pub data Placement {
  // Names from the top of the tree, which aren't sources.
  inside: List<Text> = [],
  // Folders that watching the tree doesn't cover.
  outside: List<Path> = [],
}

// A link in the tree that leads to a folder elsewhere is in both lists.
pub fn place(folders: [BuildFolder], tree: Path) -> Placement {
  (here, top) = (io.real_path("."), io.real_path(tree))
  var placement = Placement {}
  for folder in folders {
    if io.is_within(tree, folder.path) {
      fail error.other("the build folder {folder.spelling} holds the whole tree")
    }

    written = if folder.spelling.starts_with("/") {
      folder.spelling
    } else {
      "{here}/{folder.spelling}"
    }

    if name_below(top, written) is some(name) { placement.inside.push_unique(name) }
    if io.exists(folder.path) and name_below(top, io.real_path(folder.path)) is some(name) {
      placement.inside.push_unique(name)
    }

    if not io.is_within(folder.path, tree) { placement.outside.push(folder.path) }
  }

  placement
}

// Both paths are absolute. This goes by their text alone.
fn name_below(top: Str, path: Str) -> Text? {
  (above, steps) = (steps_of(top), steps_of(path))
  if steps.size > above.size and steps[..above.size] == above {
    steps[above.size..].join("/")
  } else {
    none
  }
}

fn steps_of(path: Str) -> List<Text> {
  var steps = List<Text>()
  for step in path.split('/') {
    match step {
      "" | "." => {}
      ".." => _ = steps.pop()
      else => steps.push(step)
    }
  }

  steps
}

expect name_below("/a/lib", "/a/lib/./out//debug/") == "out/debug"
expect name_below("/a/lib", "/a/b/../lib/out") == "out"
expect name_below("/a/lib", "/a/lib/../out") is none
expect name_below("/a/lib", "/a/lib-out/x") is none
