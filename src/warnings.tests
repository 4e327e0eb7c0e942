// These tests run the real main on a simulated machine, and look at what it warns of.
import file_details
import io
import system
import tasks
import server/scenarios { run_command, start_command, wait, write_file }
import ./links { make_link }
import ./machine { link, on_host, save, with_machine }

with scenarios

// What a build does in its copy. The file `code` in each tree holds one of these names.
table Build     | is_told_of: Bool {
  nothing       | true
  file_outside  | true
  empty_folders | true
  link_out      | true
  rewrite       | true
  removal       | true
  file          | false
  deep_file     | false
  listed_file   | false
  hidden_file   | false
  locked_file   | false
  rename        | false
  file_for_link | false
  failure       | false
}

fn run_build(build: Build) {
  match build {
    :nothing => {}
    :file_outside => {
      io.make_folders("/shared")
      io.save("/shared/a.o", "")
    }
    :empty_folders => io.make_folders("out/debug")
    :link_out => make_link(".", "out", "/here/disk")
    :rewrite => io.save("lib/a.c", "rewritten")
    :removal => io.remove("lib/a.c")
    :file => io.save("a.c", "")
    :deep_file => io.save("lib/b.c", "")
    :listed_file => io.save("a.o", "")
    :hidden_file => io.save("a~", "")
    :locked_file => {
      io.make_folders("out")
      io.save("out/a", "")
      file_details.chmod("out", 0)
    }
    :rename => io.rename("lib/a.c", "lib/b.c")
    :file_for_link => io.rename("lib/a.c", "near")
    :failure => fail io.error("code", :other)
  }
}

// A benchmark takes a second on either side.
fn fake_shell(_program: Str) -> u8 {
  if Env.args()[1] != "make" {
    return if tasks.sleep(1s) is :woke { 0 } else { 3 }
  }

  run_build(Build.from_name(io.read_text("code")) else return 4) catch _ { return 5 }
  0
}

fn with_trees(baseline: Build, candidate: Build, scene: fn()) {
  with_machine([], fake_shell, () => {
    write_file("disk/a.o", "")
    for (top, build) in [("old", baseline), ("tree", candidate)] {
      write_file("{top}/code", build.name)
      write_file("{top}/.gitignore", "*.o")
      write_file("{top}/lib/a.c", top)
      link("./{top}", "near", "lib/a.c")
    }

    scene()
  })
}

const arguments = "tree --baseline old --build make -b bench=bench"
const no_file = "lull: the build added no file to its copy; if its output goes elsewhere, both sides run the same program\n"

test "the user is told just if a build succeeds and adds no file, on either side" {
  build = each(Build.all)
  (baseline, candidate) = each((build, Build.file), (Build.file, build), (build, build))
  with_trees(baseline, candidate, () => {
    result = run_command("{arguments} --once")
    if build is :failure {
      expect result.exit_code == (if baseline is :failure { 2 } else { 1 })
      expect not result.stderr.contains("added no file")
    } else {
      expect result.exit_code == 0 and result.stdout.ends_with("12 pairs, within 2%\n")
      expect result.stderr == if build.is_told_of { no_file } else { "" }
    }
  })
}

test "a later version's build is told of too, but only the first in a run" {
  with_trees(:file, :file, () => {
    watcher = start_command(arguments)
    for build in [Build.nothing, :file, :rewrite] {
      wait(1m)
      save("tree/code", build.name)
    }

    wait(1m)
    expect watcher.stderr() == no_file and watcher.stdout().count("within 2%") == 4
  })
}

fn unseen(name: Str) -> Text {
  "lull: builds in \"{name}\" aren't seen, as it's a link out of the tree; name it with --build-folder, or leave it out with --ignore\n"
}

const one_pair = "--once --min-pairs 1 --max-pairs 1"

// Where a link in tree/lib leads. `hop` is a link to disk/, and `back` is one to the tree.
table Target | path: Str          | is_folder_outside: Bool {
  disk       | "../../disk"       | true
  deep       | "/here/disk/deep"  | true
  by_link    | "../../hop"        | true
  like_tree  | "../../tree-out"   | true
  above      | "../.."            | true
  file       | "../../disk/a.o"   | false
  past_file  | "../../disk/a.o/x" | false
  missing    | "../../missing"    | false
  itself     | "target"           | false
  top        | ".."               | false
  round_trip | "../../back/lib"   | false
}

test "a listed link is told of just if a build through it would spoil nothing" {
  target = each(Target.all)
  option = each("", "--build-folder hop", "--build-folder disk/deep", "--build-folder dis")
  with_trees(:file, :file, () => {
    for name in ["disk/deep/a.o", "tree-out/a.o"] { write_file(name, "") }
    write_file("tree/.gitignore", "target\n*.o")
    link(".", "hop", "disk")
    link(".", "back", "tree")
    link("tree/lib", "target", target.path)
    watcher = start_command("{arguments} {option}")
    wait(10500ms)  // A pair is being timed.
    said = watcher.stderr()
    if target.is_folder_outside { save("tree/lib/target/b.o", "") }
    wait(1m)
    is_unseen = target.is_folder_outside and not watcher.stdout().contains("1 discarded")
    expect said == if is_unseen { unseen("lib/target") } else { "" }
    expect watcher.stdout().ends_with("within 2%\n")
  })
}

test "a link is told of if any .gitignore that counts lists it, and nothing else leaves it out" {
  (folder, lines, option, is_told_of) = each(
    ("tree/lib", "/target", "", true),
    ("tree", "/lib/target", "", true),
    (".", "/tree/lib/target", "", true),
    ("tree", "/lib/*", "", true),
    ("tree", "target", "--ignore /target", true),
    ("tree", "target", "--build-folder tree/lib/target/debug", true),
    ("tree", "target", "--build-folder tree/lib/target", false),
    ("tree", "target", "--ignore target", false),
    ("tree", "target", "--ignore lib", false),
    ("tree", "target", "--build-folder tree/lib", false),
    ("tree", "target\nlib", "", false),
    (".", "target\nlib", "", false),
  )

  with_trees(:file, :file, () => {
    write_file(".git", "")
    write_file("{folder}/.gitignore", lines)
    link("tree/lib", "target", "../../disk")
    link("old", "b.o", "../disk")  // The user doesn't build in the baseline.
    result = run_command("{arguments} {one_pair} {option}")
    expect result.exit_code == 0
    expect result.stderr == if is_told_of { unseen("lib/target") } else { "" }
  })
}

test "each link is told of once, before another pair, whenever it comes to lead out" {
  with_trees(:file, :file, () => {
    link("tree", "first.o", "../disk")

    // Either the link or its folder comes late. Only the link's coming is activity.
    is_link_late = each(true, false)
    if is_link_late { write_file("far/a", "") } else { link("tree", "second.o", "../far") }
    watcher = start_command(arguments)
    wait(500ms + 1s * each(0..=12))  // It's settling, building or timing.
    if is_link_late { link("tree", "second.o", "../far") } else { write_file("far/a", "") }

    // At most the rest of the pair in progress is run first.
    runs = Exec.calls.size
    while not watcher.stderr().contains("second.o") and Exec.calls.size <= runs + 1 { wait(100ms) }
    expect watcher.stderr().contains("second.o")

    wait(1m)
    save("tree/lib/a.c", "edited")
    wait(1m)
    expect watcher.stderr().count(unseen("first.o")) == 1
    expect watcher.stderr().count(unseen("second.o")) == 1
    expect watcher.stdout().count("within 2%") == 2
  })
}

test "a link is told of even if there's nothing to compare" {
  with_trees(:file, :file, () => {
    link("tree", "out.o", "../disk")
    result = run_command("tree --once -b bench=bench")
    expect result.stdout.ends_with("nothing to compare\n") and result.stderr == unseen("out.o")
  })
}

fn unseen_above(name: Str) -> Text {
  "lull: builds in \"{name}\" aren't seen, as it's above the tree; name it with --build-folder, or leave it out with --ignore\n"
}

test "a listed folder above the tree is told of, and measuring goes on" {
  with_trees(:file, :file, () => {
    write_file(".git", "")
    write_file(".gitignore", "target/")
    write_file("target/a.o", "")
    result = run_command("{arguments} --once")
    expect result.exit_code == 0 and result.stdout.ends_with("12 pairs, within 2%\n")
    expect result.stderr == unseen_above("../target")
  })
}

// The tree is repo/crates/lib, and its repository lists `target` at any depth.
fn with_repository(scene: fn()) {
  with_trees(:file, :file, () => {
    write_file("repo/.git/HEAD", "")
    write_file("repo/.gitignore", "target")
    write_file("repo/crates/lib/code", "file")
    scene()
  })
}

const in_repository = "repo/crates/lib --baseline old -b bench=bench"

// The folders from the tree up to the top of its repository.
table Level | folder: Str       | way: Str {
  tree      | "repo/crates/lib" | ""
  parent    | "repo/crates"     | "../"
  top       | "repo"            | "../../"
}

test "a build in a listed folder, from the tree up, spoils a pair or else has been told of" {
  (level, leads_to) = (each(Level.all), each("", "/here/disk", "/here/repo/crates/lib/out/target"))
  target = "{level.folder}/target"
  option = each("", "--build-folder {target}", "--build-folder {target}/a", "--build-folder disk")
  with_repository(() => {
    write_file("repo/crates/lib/out/target/a.o", "")
    if leads_to == "" {
      write_file("{target}/a.o", "")
    } else {
      link(system.any_path(level.folder), "target", leads_to)
    }

    watcher = start_command("{in_repository} {option}")
    wait(10500ms)  // A pair is being timed.
    said = watcher.stderr()
    save(system.any_path("{target}/b.o"), "")
    wait(1m)
    warning = if level is :tree { unseen("target") } else { unseen_above("{level.way}target") }
    expect said == if watcher.stdout().contains("1 discarded") { "" } else { warning }
    expect watcher.stdout().ends_with("within 2%\n")
  })
}

test "a folder above the tree is told of if a .gitignore that counts lists it, unless it's ignored" {
  (file, lines, name, option, told) = each(
    ("repo/.gitignore", "/out/", "repo/out/a", "", "../../out"),
    ("repo/.gitignore", "/crates/out", "repo/crates/out/a", "", "../out"),
    ("repo/crates/.gitignore", "*\n!lib\n!code", "repo/crates/out/a", "", "../out"),
    ("repo/.gitignore", "out", "repo/out/a", "--ignore /../out", "../../out"),
    ("repo/.gitignore", "out", "repo/out/a", "--ignore /../../out/a", "../../out"),
    ("repo/.gitignore", "out", "repo/out/a", "--ignore .*", "../../out"),
    ("repo/.gitignore", "out", "repo/out/a", "--ignore out --ignore !/../../out", "../../out"),
    ("repo/.gitignore", "out", "repo/out/a", "--ignore /../../out/", ""),
    ("repo/.gitignore", "out", "repo/out/a", "--ignore out", ""),
    ("repo/.gitignore", "out", "repo/out/a", "--ignore /..", ""),
    ("repo/.gitignore", "out", "repo/out", "", ""),
    ("repo/.gitignore", "out", "repo/other/out/a", "", ""),
    ("repo/.gitignore", "out", "out/a", "", ""),
    ("repo/.gitignore", "out/*", "repo/out/a/b", "", ""),
    ("repo/.gitignore", "out\n!/out", "repo/out/a", "", ""),
    ("repo/.gitignore", "out\ncrates", "repo/out/a", "", ""),
    ("repo/.gitignore", ".*", "repo/.jj/a", "", ""),
    ("repo/crates/.gitignore", "out", "repo/out/a", "", ""),
    ("repo/crates/lib/.gitignore", "out", "repo/crates/out/a", "", ""),
    (".gitignore", "out", "repo/out/a", "", ""),
  )

  with_repository(() => {
    write_file(file, lines)
    write_file(name, "")
    link(".", "alias", "repo/crates/lib")
    tree = each("repo/crates/lib", "alias")
    result = run_command("{tree} --baseline old -b bench=bench {one_pair} {option}")
    expect result.exit_code == 0
    expect result.stderr == if told == "" { "" } else { unseen_above(told) }
  })
}

test "nothing is said of a link above the tree that leads to no folder, or of what can't be listed" {
  with_repository(() => {
    link("repo", "target", each("target", "missing", ".gitignore"))
    write_file("repo/crates/target/a.o", "")
    on_host(() => file_details.chmod("repo/crates", 0o100))
    result = run_command("{in_repository} {one_pair}")
    expect result.exit_code == 0 and result.stderr == ""
  })
}

test "each folder above the tree is told of once, before another pair, whenever it's made" {
  with_repository(() => {
    write_file("repo/target/a.o", "")
    watcher = start_command(in_repository)
    wait(500ms + 1s * each(0..=12))  // It's settling or timing.
    write_file("repo/crates/target/a.o", "")

    // At most the rest of the pair in progress is run first.
    runs = Exec.calls.size
    later = unseen_above("../target")
    while not watcher.stderr().contains(later) and Exec.calls.size <= runs + 1 { wait(100ms) }
    expect watcher.stderr().contains(later)

    wait(1m)
    save("repo/crates/lib/a.c", "edited")
    wait(1m)
    expect watcher.stderr().replace(later, "") == unseen_above("../../target")
    expect watcher.stderr().count(later) == 1 and watcher.stdout().count("within 2%") == 2
  })
}
