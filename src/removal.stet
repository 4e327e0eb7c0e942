// Removes lull's copies, even if a command has taken away the right to change or read their
// folders.
import file_details
import io

// This fails if `top` is so locked that it can't be opened.
pub fn remove_copy(top: Path) {
  remove(top, () => {})
}

// For a copy that a run has been in. That may have locked even its top, which can then be unlocked
// only from above.
pub fn remove_copy_in(parent: Path, name: Str) {
  remove(
    "{parent}/{name}",
    () => file_details.set_metadata(io.Folder.open_to_edit(parent), name, mode: 0o700),
  )
}

fn remove(top: Path, unlock_top: fn() fails io.Error) {
  io.remove_tree(top, durable: false) catch io.Error { reason: :denied, .. } {
    unlock_top()
    folder = io.Folder.open_to_edit(top)
    file_details.set_metadata(folder, mode: 0o700)
    _ = io.walk(top, below => {
      file_details.set_metadata(folder, below, mode: 0o700)
      true
    })

    io.remove_tree(top, durable: false)
  }
}
