// A helper for tests on a fake disk. On a simulated machine, call `machine.link`.
import io
import unix

// The target may be anything, even missing or outside the folder. The folder is made if need be.
pub fn make_link(folder: Path, name: Str, target: Str) {
  parent = io.Folder.open_or_create(folder)
  if FileControl.any_link_in(target, parent.handle, name) is :failed(reason) {
    fail parent.error(name, reason)
  }
}
