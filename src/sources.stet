// Finds the sources in a tree, names them by their bytes, and copies them.
import bytes { Bytes }
import codec
import error
import file_details
import io
import sha256 { Sha256 }
import system
import tasks
import unix
import ./gitignores { Gitignores }
import ./ignoring { Ignored }
import ./path_names
import ./removal

// Build output isn't a source. That's what .gitignore files list, and the `build_folders`, which
// are named from the top of the tree.
pub type Selection = everything | sources(ignored: Ignored, build_folders: List<Text>)

// What a copy of the sources has, but for its times, so an undone edit leaves no trace.
pub type Snapshot { sources: List<Source> }

data Source { name: Text, content: Content }
type Content = file(digest: Digest, is_executable: Bool) | link(target: Text)
type Digest = [u8; 32]

Snapshot is Bytes

// The digest of a snapshot. Only this module can make one.
pub type Version { digest: Digest }

pub Version is Equal
pub Version is Bytes

pub fn Version.hex(self) -> Text { codec.hex(@digest) }
pub fn Version.short(self) -> Text { codec.hex(@digest[..4]) }

pub fn Snapshot.version(self) -> Version { Version { digest: sha256.sha256(@manifest()) } }

fn Snapshot.manifest(self) -> List<u8> { bytes.encode(self) }

// So it takes a collision in SHA-256 for two snapshots to share a version.
pub proof fn manifests_differ(a: Snapshot, b: Snapshot) {
  claim if a.manifest() == b.manifest() { a == b }

  prove bytes.try_decode<Snapshot>(a.manifest()) == a  // A manifest can be read back.
}

// The `listed_links` are those that would be sources, if a .gitignore didn't list them.
pub data Survey { snapshot: Snapshot, listed_links: List<Text>, gitignores: Gitignores }

pub fn scan(top: Path, selection: Selection) -> Snapshot { survey(top, selection).snapshot }

pub fn survey(top: Path, selection: Selection) -> Survey {
  tree = io.Folder.open_to_read(top)
  var listed = if selection is :everything { Gitignores.new() } else { Gitignores.above(top) }
  var sources = List<Source>(), listed_links = List<Text>(), folders: List<Text> = [""]
  while folders.pop() is some(folder) {
    entries = tree.list(folder)
    if entries.any(entry => entry.name == ".gitignore" and entry.stat.kind is :file) {
      listed.add(folder, tree.read(path_names.name_in(folder, ".gitignore")))
    }

    for entry in entries {
      (name, is_folder) = (path_names.name_in(folder, entry.name), entry.stat.kind is :folder)
      if selection is :sources(ignored, build_folders) {
        if ignored.has(name, is_folder) or build_folders.has(name) { continue }
        if listed.has(name, is_folder) {
          if entry.stat.kind is :link { listed_links.push(name) }
          continue
        }
      }

      match entry.stat.kind {
        :folder => folders.push(name)
        :file => sources.push(Source { name, content: scan_file(tree, name) })
        :link => sources.push(Source { name, content: scan_link(tree, name) })
        :pipe | :socket | :char_device | :block_device | :unknown => {}
      }
    }
  }

  Survey { snapshot: Snapshot { sources }, listed_links, gitignores: listed }
}

fn scan_file(tree: io.Folder, name: Str) -> Content {
  file = tree.open(name)
  is_executable = (file_details.metadata_of(file).mode & 0o100) != 0
  :file(digest_of(file, _ => {}), is_executable)
}

fn scan_link(tree: io.Folder, name: Str) -> Content {
  :link(system.decode_file_name(file_details.link_target_in(tree, name)))
}

// Passes each piece that goes into the digest to `also`.
fn digest_of(file: io.File, also: fn([u8]) fails io.Error) -> Digest {
  var hash = Sha256.new()
  file.read_with(piece => {
    if not tasks.yield_now() { fail file.error(:canceled) }
    hash.add(piece)
    also(piece)
  })

  hash.digest()
}

// Makes `to` hold this snapshot and nothing else. The very bytes that are written are checked, so
// this fails with `changed` if a file in `from` was saved since the scan.
pub fn Snapshot.copy_files(self, from: Path, to: Path) {
  tree = io.Folder.open_to_read(from)
  removal.remove_copy(to)
  target = io.Folder.open_or_create(to)
  for source in @sources {
    if source.name.cut_last('/') is (folder, some(_)) {
      target.make_folders(folder, durable: false)
    }

    match source.content {
      :file(digest, is_executable) => {
        written = target.create_new(source.name, none, if is_executable { 0o755 } else { 0o644 })
        original = tree.open(source.name)
        if digest_of(original, piece => written.add(piece)) != digest {
          fail tree.error(source.name, :changed)
        }

        // Tools such as make go by the times, to tell whether an output among the sources is stale.
        file_details.set_metadata(written, modified: file_details.metadata_of(original).modified)
        written.close()
      }
      :link(leads_to) => copy_link(target, source.name, leads_to)
    }
  }
}

// Whether a copy of this snapshot may have gained a file. A new link isn't one, since that's a way
// to send output elsewhere. A folder that's locked, or too deep to list, may hold anything.
pub fn Snapshot.may_have_new_file(self, top: Path) -> Bool {
  entries = io.walk(top, _ => true) catch io.Error { reason: :denied | :invalid, .. } {
    return true
  }

  copied = Set.of(@sources.filter(source => source.content is :file(_, _)).map(file => file.name))
  entries.any(entry => entry.stat.kind is :file and not copied.has(entry.name))
}

// What's outside the tree could change without changing the version, so a link mustn't lead there.
fn copy_link(target: io.Folder, name: Str, leads_to: Str) {
  if not stays_inside(name, leads_to) {
    fail error.other("the link {name} may lead out of the tree; leave it out with --ignore")
  }

  make_link(target, name, system.raw_name_bytes(leads_to))
}

// `make_symlink_below` would refuse a harmless target such as a/./b.
pub fn make_link(folder: io.Folder, name: Str, leads_to: [u8]) {
  folder.with_parent(name, (parent, last) => {
    name_bytes = system.raw_name_bytes(last)
    if FileControl.any_link_in(leads_to, parent.handle, name_bytes) is :failed(reason) {
      fail folder.error(name, reason)
    }
  })
}

// A `..` that follows a name could climb from anywhere, since that name may be a link too.
fn stays_inside(link_name: Str, leads_to: Str) -> Bool {
  steps = leads_to.split('/').filter(step => step != "" and step != ".")
  climbs = steps.find_where(step => step != "..") else steps.size
  not leads_to.starts_with("/") and climbs <= link_name.count("/") and not steps[climbs..].has("..")
}
