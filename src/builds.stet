// Keeps each copy as its build left it, so that whatever runs leave there can be taken back.
//
// A build may record its own path, so benchmarks always run where it did, in a copy of what it
// left.
import file_details
import io
import system
import tasks
import unix { Metadata }
import ./removal
import ./sources

// What a build left under one name, and all that's inside it if it's a folder.
pub type Built { details: Metadata, inside: List<(Text, Built)> }

// Each copy is a folder of `builds`, named `top`. What's set aside is beside it, with this ending.
const suffix = ".built"

// Moves a copy that has just been built out of its runs' way. No run can use it until it's
// restored.
pub fn set_aside(builds: Path, top: Str) -> Built {
  parent = io.Folder.open_to_edit(builds)
  parent.rename(top, top + suffix, durable: false)
  list_and_unlock(parent, top + suffix)
}

// What the build has locked is left readable here, and locked again in each copy.
fn list_and_unlock(parent: io.Folder, name: Str) -> Built {
  if not tasks.yield_now() { fail parent.error(name, :canceled) }
  details = file_details.metadata_in(parent, name) else fail parent.error(name, :missing)
  needed = match details.kind {
    :folder => 0o500
    :file => 0o400
    else => 0
  }

  if (details.mode & needed) != needed {
    file_details.set_metadata(parent, name, mode: details.mode | needed)
  }

  if details.kind is not :folder { return Built { details, inside: [] } }
  folder = parent.subfolder(name)
  inside = folder.list_names().map(inner => (inner, list_and_unlock(folder, inner)))
  Built { details, inside }
}

// Makes the copy hold just what its build left there, with the same modes, times and hard links.
pub fn Built.restore(self, builds: Path, top: Str) {
  removal.remove_copy_in(builds, top)
  parent = io.Folder.open_to_edit(builds)
  parent.make_folders(top, durable: false)
  var copier = Copier { parent, top, first_paths: Map() }
  copier.fill(self, parent.subfolder(top + suffix), parent.subfolder(top), "")

  // This comes last, as filling a folder changes its time, and can't be done once it's locked.
  @set_details(parent, top)
}

// `first_paths` has where each file with several names was copied to, by its device and inode.
type Copier { parent: read io.Folder, top: Str, first_paths: Map<(Int, Int), Text> }

// `below` is the folders' path in the copy, with a slash before each name.
fn Copier.fill(edit self, folder: Built, from: io.Folder, to: io.Folder, below: Str) {
  for (name, entry) in folder.inside {
    if not tasks.yield_now() { fail to.error(name, :canceled) }
    (details, path) = (entry.details, "{below}/{name}")
    match details.kind {
      :folder => {
        to.make_folders(name, durable: false)
        @fill(entry, from.subfolder(name), to.subfolder(name), path)
      }
      :file => if @first_paths.get((details.device, details.inode)) is some(first) {
        file_details.make_hard_link_in(@parent, @top + first, @top + path)
      } else {
        copy_file(from.open(name), to.create_new(name, none, 0o600), details)
        if details.links > 1 { @first_paths[(details.device, details.inode)] = path }
      }
      :link => sources.make_link(to, name, file_details.link_target_in(from, name))
      // These hold nothing that a run could leave in them, so they can be shared.
      :pipe | :socket | :char_device | :block_device | :unknown =>
        file_details.make_hard_link_in(@parent, @top + suffix + path, @top + path)
    }
  }
}

// This goes backward, since only the first of a locked file's names was listed before its
// unlocking.
fn Built.set_details(self, parent: io.Folder, name: Str) {
  if @details.kind is :folder {
    folder = parent.subfolder(name)
    for (inner, entry) in reverse @inside { entry.set_details(folder, inner) }
  }

  mode = if @details.kind is :link { none } else { some(@details.mode) }
  file_details.set_metadata(parent, name, mode: mode, modified: @details.modified)
}

// A sparse file may be larger than the disk, so its copy gets holes too.
fn copy_file(original: io.File, take written: io.File, details: Metadata) {
  is_sparse = details.blocks < details.size / 512
  var at = 0
  original.read_with(piece => {
    if not tasks.yield_now() { fail written.error(:canceled) }
    if not (is_sparse and piece.all(byte => byte == 0)) { written.write_at(at, piece) }
    at += piece.size
  })

  if is_sparse { written.resize(at) }
  written.close()
}

// Removes a copy, and what was set aside of it.
pub fn remove(builds: Path, top: Str) {
  removal.remove_copy_in(builds, top)
  removal.remove_copy_in(builds, top + suffix)
}
