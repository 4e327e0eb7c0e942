// These tests run the real main on a simulated machine, and look at what it warns of.
import file_details
import io
import sim
import system
import tasks
import unix
import server/scenarios { main_host, run_command, start_command, wait, write_file }
import ./main

with scenarios

// What a build does in its copy. The file `code` in each tree holds one of these names.
table Build     | is_told_of: Bool {
  nothing       | true
  file_outside  | true
  empty_folders | true
  link_out      | true
  rewrite       | true
  removal       | true
  file          | false
  deep_file     | false
  listed_file   | false
  hidden_file   | false
  locked_file   | false
  rename        | false
  file_for_link | false
  failure       | false
}

fn run_build(build: Build) {
  match build {
    :nothing => {}
    :file_outside => {
      io.make_folders("/shared")
      io.save("/shared/a.o", "")
    }
    :empty_folders => io.make_folders("out/debug")
    :link_out =>
      _ = FileControl.any_link_in("/here/disk", io.Folder.open_to_edit(".").handle, "out")
    :rewrite => io.save("lib/a.c", "rewritten")
    :removal => io.remove("lib/a.c")
    :file => io.save("a.c", "")
    :deep_file => io.save("lib/b.c", "")
    :listed_file => io.save("a.o", "")
    :hidden_file => io.save("a~", "")
    :locked_file => {
      io.make_folders("out")
      io.save("out/a", "")
      file_details.chmod("out", 0)
    }
    :rename => io.rename("lib/a.c", "lib/b.c")
    :file_for_link => io.rename("lib/a.c", "near")
    :failure => fail io.error("code", :other)
  }
}

// A benchmark takes a second on either side.
fn fake_shell(_program: Str) -> u8 {
  if Env.args()[1] != "make" {
    return if tasks.sleep(1s) is :woke { 0 } else { 3 }
  }

  run_build(Build.from_name(io.read_text("code")) else return 4) catch _ { return 5 }
  0
}

fn link(folder: Path, name: Str, target: Str) {
  main_host().run_function(() => {
    parent = io.Folder.open_or_create(folder) catch e { panic("can't link: {e}") }
    if FileControl.any_link_in(target, parent.handle, name) is :failed(reason) { panic("{reason}") }
  })
}

fn save(path: Path, contents: Str) {
  main_host().run_function(() => io.save(path, contents) catch e { panic("can't save: {e}") })
}

fn with_trees(baseline: Build, candidate: Build, scene: fn()) {
  sim.set_max_delay(0ms)
  settings = ["XDG_STATE_HOME=/state"]
  scenarios.run(main.main, autostart: false, settings: settings, other_programs: fake_shell, () => {
    write_file("disk/a.o", "")
    for (top, build) in [("old", baseline), ("tree", candidate)] {
      write_file("{top}/code", build.name)
      write_file("{top}/.gitignore", "*.o")
      write_file("{top}/lib/a.c", top)
      link("./{top}", "near", "lib/a.c")
    }

    scene()
  })
}

const arguments = "tree --baseline old --build make -b bench=bench"
const no_file = "lull: the build added no file to its copy; if its output goes elsewhere, both sides run the same program\n"

test "the user is told just if a build succeeds and adds no file, on either side" {
  build = each(Build.all)
  (baseline, candidate) = each((build, Build.file), (Build.file, build), (build, build))
  with_trees(baseline, candidate, () => {
    result = run_command("{arguments} --once")
    if build is :failure {
      expect result.exit_code == (if baseline is :failure { 2 } else { 1 })
      expect not result.stderr.contains("added no file")
    } else {
      expect result.exit_code == 0 and result.stdout.ends_with("12 pairs, within 2%\n")
      expect result.stderr == if build.is_told_of { no_file } else { "" }
    }
  })
}

test "a later version's build is told of too, but only the first in a run" {
  with_trees(:file, :file, () => {
    watcher = start_command(arguments)
    for build in [Build.nothing, :file, :rewrite] {
      wait(1m)
      save("tree/code", build.name)
    }

    wait(1m)
    expect watcher.stderr() == no_file and watcher.stdout().count("within 2%") == 4
  })
}
