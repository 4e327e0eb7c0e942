import system { FakeDisk }

with Fs, Disk, FileInfo, FileControl = FakeDisk.new()

// What a build or a run may do to a name in its copy.
type Act = write | append | folder | link_in | link_out | hard_link | pipe | remove | lock | date

type Place = Int where 0 <= it < 5
data Step { act: Act, place: Place }
type Steps = List<Step> where it.size <= 12

const places: List<Text> = ["copy/a", "copy/b", "copy/a/a", "copy/a/b", "copy/a/a/a"]

// A step that can't be done, as for want of a folder, is passed over.
fn play(steps: [Step]) {
  top = io.Folder.open_to_edit("builds")
  for at, Step { act, place } in steps {
    name = places[place]
    match act {
      :write => top.save(name, "{at}", mode: 0o751)
      :append => file_details.append_in(top, name, "{at}")
      :folder => top.make_folders(name)
      :link_in => sources.make_link(top, name, "./b")
      :link_out => sources.make_link(top, name, "/tmp")
      :hard_link => file_details.make_hard_link_in(top, "copy/b", name)
      :pipe => file_details.make_pipe(system.any_path("builds/{name}"), 0o640)
      :remove => top.remove_tree(name)
      :lock => file_details.set_metadata(top, name, mode: [0, 0o555, 0o300][at % 3])
      :date => file_details.set_metadata(top, name, modified: system.FileTime.from_seconds(at, 7))
    } catch _ {}
  }
}

// All that a run could tell of the copy. Whatever is locked is locked again afterward.
fn describe() -> List<Text> {
  top = io.Folder.open_to_edit("builds")
  var lines = List<Text>(), files = List<Int>(), modes = List<(Text, Int)>()
  var names: List<Text> = ["copy"]
  while names.pop() is some(name) {
    found = file_details.metadata_in(top, name) else panic("it was listed")
    if found.kind is :folder | :file {
      modes.push((name, found.mode))
      file_details.set_metadata(top, name, mode: 0o700)
    }

    if found.kind is :folder {
      names.extend(top.list_names(name).map(inner => "{name}/{inner}"))
    }

    contents: List<u8> = match found.kind {
      :file => top.read(name)
      :link => file_details.link_target_in(top, name)
      else => []
    }

    files.push(if found.kind is :file { found.inode } else { -1 })
    first_name = files.find(found.inode) else -1
    lines.push(
      "{name} {found.kind} {found.mode} {found.modified} {contents.utf8_lossy()} {first_name}"
    )
  }

  for (name, mode) in reverse modes { file_details.set_metadata(top, name, mode: mode) }
  lines
}

fn check_restoring(build: [Step], runs: [Step]) {
  io.make_folders("builds/copy")
  play(build)
  as_built = describe()
  built = set_aside("builds", "copy")
  for _ in 0..2 {
    built.restore("builds", "copy")
    expect describe() == as_built
    play(runs)
  }

  remove("builds", "copy")
  expect io.list_names("builds").is_empty()
}

test "whatever runs do to a copy, it's restored to just what its build left" (
  build: Steps,
  runs: Steps,
) {
  check_restoring(build, runs)
}

test "each kind of thing that a build leaves is restored after each kind of change" {
  start = [Step { act: :write, place: 1 }, Step { act: :folder, place: 0 }]
  made = [
    Step { act: each(Act.all), place: 2 },
    Step { act: each(:lock, :date), place: each(0, 2) },
  ]
  check_restoring(start[..] + made, [Step { act: each(Act.all), place: each(0, 1, 2) }])
}

test "a copy is restored even if its build or a run has locked its top" {
  io.make_folders("builds/copy/a")
  file_details.chmod("builds/copy", each(0o755, 0o555, 0o100))
  as_built = describe()
  built = set_aside("builds", "copy")
  for mode in [0o555, 0, 0o700] {
    built.restore("builds", "copy")
    expect describe() == as_built
    file_details.chmod("builds/copy", mode)
  }
}
