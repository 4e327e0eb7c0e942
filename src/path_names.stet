// Works with the names that files have from the top of a tree, such as src/a.c or ../out.
import io

pub fn folder_and_last(name: Str) -> (Str, Str) {
  if name.cut_last('/') is (folder, some(last)) { (folder, last) } else { ("", name) }
}

// Joins a name to the path of its folder, which is "" for the top of a tree.
pub fn name_in(folder: Str, name: Str) -> Text {
  if folder == "" { name } else { "{folder}/{name}" }
}

// Returns the way from `top` to `path` with links resolved, or none if either is missing.
pub fn real_name_from(top: Path, path: Path) -> Text? {
  name_from(io.real_path(top), io.real_path(path)) catch io.Error {
    reason: :missing | :not_folder,
    ..,
  } {
    none
  }
}

// Returns the way from `top` to `path`, which are both absolute. This goes by their text alone.
pub fn name_from(top: Str, path: Str) -> Text {
  (above, steps) = (steps_of(top), steps_of(path))
  var common = 0
  while common < min(above.size, steps.size) and above[common] == steps[common] { common += 1 }
  (List<Text>.filled(above.size - common, "..") + steps[common..]).join("/")
}

pub fn steps_of(path: Str) -> List<Text> {
  var steps = List<Text>()
  for step in path.split('/') {
    match step {
      "" | "." => {}
      ".." => _ = steps.pop()
      else => steps.push(step)
    }
  }

  steps
}

expect name_from("/a/lib", "/a/lib/./out//debug/") == "out/debug"
expect name_from("/a/lib", "/a/b/../lib/out") == "out"
expect name_from("/a/lib", "/a/lib/../out") == "../out"
expect name_from("/a/lib", "/a/lib-out/x") == "../lib-out/x"
expect name_from("/a/lib", "/a/lib") == ""
