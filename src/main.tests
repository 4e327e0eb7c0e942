// These tests run the real main on a simulated machine. The scripts in test/ use a real one.
import exec
import file_details
import server/scenarios {
  CommandResult, HostProcess, main_host, run_command, start_command, wait, write_file,
}
import ./links { make_link }
import ./machine { link, names_in, on_host, save, state_folder, with_machine }

const old_sources = "make 1\nparse 10\nemit 10"

// A command that the fake shell ran to its end, and the `code` of the copy that it ran in.
data Run { command: Text, code: Text, started: Moment, ended: Moment }

port Runs {
  note(run: Run)
}

shared type RunLog { finished: List<Run> = [] }

RunLog is Runs {
  fn note(edit self, run: Run) { @finished.push(run) }
}

with Runs = RunLog {}

// Stands in for sh. Each line of a tree's file `code` has a command, and then the seconds that it
// takes, which it goes through in turn from run to run. It exits with 7 if the line ends in
// "fails". Any other command exits with 3, and a benchmark with 4 if `make` hasn't finished there.
fn fake_shell(_program: Str) -> u8 {
  {
    (command, started) = ("{Env.args()[1]}", Clock.now())
    code = io.read_text("code")
    line = code.lines().first_where(line => line.starts_with("{command} ")) else return 3
    if command != "make" and not io.exists("make.runs") { return 4 }

    if command == "make" { leave_locked_folders() }
    runs = (io.read("./{command}.runs").size catch io.Error { reason: :missing, .. } { 0 })
    times = line.words().filter_map(word => word.to_int())
    if tasks.sleep(Duration.from_seconds(times[runs % times.size])) is not :woke { return 5 }
    io.save("./{command}.runs", "x".repeat(runs + 1), durable: false)
    Runs.note(Run { command, code, started, ended: Clock.now() })
    if line.ends_with(" fails") { 7 } else { 0 }
  } catch _ {
    6
  }
}

// Every build does this first, so that whatever removes a copy has to cope with it.
fn leave_locked_folders() {
  io.make_folders("cache/sealed/inner", durable: false)
  file_details.chmod("cache/sealed", 0)
  file_details.chmod("cache", 0o555)
}

fn with_tree(code: Str, scene: fn()) {
  with_machine([("tree/code", code), ("old/code", old_sources)], fake_shell, scene)
}

const both = "tree --build make -b parse=parse -b emit=emit"

fn measure(more: Str = "--baseline old") -> CommandResult { run_command("{both} --once {more}") }

// The lines that were printed, without the digests.
fn lines_of(output: Str) -> List<Text> {
  output.lines().map(line => {
    if line.starts_with("baseline ") {
      "baseline"
    } else if line.starts_with("version ") {
      "version{line["version 12345678".size..]}"
    } else {
      "{line.trim()}"
    }
  })
}

const parse_is_faster = "parse  faster     -50.00% (-50.00% to -50.00%), 12 pairs"
const emit_is_level = "emit   undecided  +0.00% (+0.00% to +0.00%), 12 pairs, within 2%"

test "each benchmark gets its own verdict" with scenarios {
  with_tree("make 1\nparse 5\nemit 10", () => {
    result = measure()
    expect result.exit_code == 0 and result.stderr == ""
    expect lines_of(result.stdout) == ["baseline", "version", parse_is_faster, emit_is_level]
  })
}

test "a noisy benchmark gets the further runs" with scenarios {
  with_tree("make 1\nparse 5\nemit 5 20", () => {
    expect lines_of(measure("--baseline old --max-pairs 20").stdout)[2..] == [
      parse_is_faster,
      "emit   undecided  +25.00% (-50.00% to +100.00%), 12 pairs, still measuring",
      "emit   undecided  +25.00% (-50.00% to +100.00%), 20 pairs, out of runs",
    ]
  })
}

test "of two noisy benchmarks, the less clear gets its runs first" with scenarios {
  (code, wider, narrower) = each(
    ("make 1\nparse 5 20\nemit 9 11", "parse", "emit"),
    ("make 1\nparse 9 11\nemit 5 20", "emit", "parse"),
  )

  with_tree(code, () => {
    _ = measure("--baseline old --max-pairs 15")
    commands = Runs.finished.map(run => run.command).filter(command => command != "make")
    expect commands.join(" ")
      == (
        "parse parse emit emit ".repeat(12) + "{wider} ".repeat(6) + "{narrower} ".repeat(6)
      ).trim()
  })
}

test "a higher minimum holds the verdict back, even from earlier samples" with scenarios {
  with_tree("make 1\nparse 5\nemit 10", () => {
    _ = measure()
    expect lines_of(measure("--min-pairs 15").stdout)[1..] == [
      "version, with 24 earlier pairs",
      parse_is_faster.replace("12 pairs", "15 pairs"),
      emit_is_level.replace("12 pairs", "15 pairs"),
    ]
  })
}

test "the user chooses the margin, and how long a quiet spell is" with scenarios {
  with_tree("make 1\nparse 5\nemit 10", () => {
    watcher = start_watching("--margin 50 --quiet 30s")
    wait(29s)
    expect Exec.calls.is_empty()
    wait(10m)
    expect lines_of(watcher.stdout())[2]
      == "parse  undecided  -50.00% (-50.00% to -50.00%), 12 pairs, within 50%"
  })
}

// Which side each run of a benchmark was on: b for the baseline, and c for the edited code.
fn sides_of(command: Str) -> Text {
  Runs.finished
    .filter(run => run.command == command)
    .map(run => if run.code == old_sources { "b" } else { "c" })
    .join("")
}

test "the sides take turns to go first, in each benchmark" with scenarios {
  with_tree("make 1\nparse 5\nemit 10", () => {
    _ = measure()
    expect sides_of(each("parse", "emit")) == "bccb".repeat(6)
  })
}

test "samples outlast a run, and serve only the same baseline and commands" with scenarios {
  with_tree("make 1\nparse 5\nemit 10\nother 10", () => {
    _ = measure()
    expect lines_of(measure("").stdout)
      == ["baseline", "version, with 24 earlier pairs", parse_is_faster, emit_is_level]
    expect lines_of(run_command("tree --once --build make -b parse=other").stdout)[1] == "version"
    expect lines_of(run_command("tree --once -b parse=parse").stdout)[1] == "version"
    write_file("old/README", "")
    expect lines_of(measure().stdout)[1] == "version"
  })
}

test "a benchmark that fails is undecided, and the others go on" with scenarios {
  with_tree("make 1\nparse 5", () => {
    result = measure()
    expect result.exit_code == 1 and lines_of(result.stdout).has(parse_is_faster)
    expect result.stdout.contains(
      "emit   undecided  0 pairs, this version exited with 3; see /state"
    )
    expect measure("--timeout 7s").stdout.contains("0 pairs, the baseline ran for over 7s")
  })
}

test "a build that fails is reported" with scenarios {
  with_tree("parse 5", () => {
    result = measure()
    expect result.exit_code == 1 and result.stdout.contains("the build exited with 3")
    broken = run_command("old --baseline tree --build make -b parse=parse")
    expect broken.exit_code == 2 and broken.stderr.contains("the baseline's build exited with 3")
  })
}

test "a tree that can't be copied is reported, and nothing is run in it" with scenarios {
  with_tree(faster_sources, () => {
    link("tree", "link", "../old")
    result = measure()
    expect result.exit_code == 1 and result.stderr.contains("may lead out of the tree")
    expect Runs.finished.all(run => run.code == old_sources)
  })
}

test "a wrong command line exits with 2, and says why" with scenarios {
  (arguments, message) = each(
    ("tree", "--bench"),
    ("tree -b a/b=x", "needs a name of letters"),
    ("tree -b a=x -b a=y", "needs a different name each time"),
    ("tree -b 'a=sh b.sh' -b 'b=sh b.sh'", "needs a different command each time"),
    ("tree --suite a/b=x", "--suite: needs a name of letters"),
    ("tree --suite a=x --suite a=y", "needs a different name each time"),
    ("tree --suite a=x --suite b=x", "needs a different command each time"),
    ("tree --suite 's=cat times' -b s=true", "have the same name"),
    ("tree --suite 's=cat times' -b 'w=cat times'", "have the same command"),
    ("tree -b a=x --min-pairs 0", "has to be at least 1"),
    ("tree -b a=x --min-pairs 201", "--min-pairs is above --max-pairs"),
    ("tree -b a=x --margin 100", "has to be from 0 to 99"),
    ("tree -b a=x --quiet 0s", "has to be more than 0s"),
    ("nowhere -b a=x", "no such file or folder"),
    ("tree -b a=x --build-folder tree", "holds the whole tree"),
    ("tree -b a=x --build-folder /state", "set XDG_STATE_HOME"),
    ("/ -b a=x", "set XDG_STATE_HOME"),
  )

  with_tree(old_sources, () => {
    result = run_command("--once {arguments}")
    expect result.exit_code == 2 and result.stderr.contains(message) and Exec.calls.is_empty()
  })
}

const faster_sources = "make 1\nparse 5\nemit 10"

fn start_watching(more: Str = "") -> HostProcess { start_command("{both} --baseline old {more}") }

test "undoing an edit brings its verdicts back at once" with scenarios {
  with_tree(faster_sources, () => {
    watcher = start_watching()
    wait(10m)
    save("tree/code", "make 1\nparse 20\nemit 10")
    wait(15m)
    save("tree/code", faster_sources)
    wait(3s)
    expect lines_of(watcher.stdout()) == [
      "baseline",
      "version",
      parse_is_faster,
      emit_is_level,
      "version",
      "parse  slower     +100.00% (+100.00% to +100.00%), 12 pairs",
      emit_is_level,
      "version, with 24 earlier pairs",
      parse_is_faster,
      emit_is_level,
    ]
  })
}

test "an edit in the middle of measuring, and its undoing, lose no clean pair" with scenarios {
  with_tree(faster_sources, () => {
    watcher = start_watching()
    wait(50s)  // Two pairs are done, and a third has begun.
    save("tree/code", "make 1\nparse 20\nemit 20")
    wait(100s)
    save("tree/code", faster_sources)
    wait(10m)
    expect lines_of(watcher.stdout())[3..]
      == ["version, with 2 earlier pairs", parse_is_faster, emit_is_level]
  })
}

test "saving the same bytes spoils just the pair in progress" with scenarios {
  with_tree(faster_sources, () => {
    watcher = start_watching()
    wait(50s)
    save("tree/code", faster_sources)
    wait(10m)
    expect lines_of(watcher.stdout())[1..]
      == ["version", "{parse_is_faster}, 1 discarded", emit_is_level]
    expect watcher.stderr() == "lull: discarded a pair of parse, as \"code\" changed\n"
  })
}

test "a build of the user's spoils the pair in progress, and isn't a new version" with scenarios {
  (option, output) = each(
    ("", "tree/ignored/a.o"),
    ("--build-folder tree/out/", "tree/out/a.o"),
    ("--build-folder elsewhere", "elsewhere/a.o"),
  )

  with_tree(faster_sources, () => {
    write_file("tree/.gitignore", "ignored/")
    if each(true, false) { write_file(output, "from an earlier build") }
    watcher = start_watching(option)
    wait(50s)
    build_in(output.cut_last('/').0)
    wait(10m)
    expect lines_of(watcher.stdout())[1..]
      == ["version", "{parse_is_faster}, 1 discarded", emit_is_level]
  })
}

test "an ignored file spoils nothing" with scenarios {
  with_tree(faster_sources, () => {
    watcher = start_watching("--ignore notes*")
    wait(50s)
    on_host(() => io.append_lines("tree/notes.txt", "a\n"))
    wait(10m)
    expect lines_of(watcher.stdout())[1..] == ["version", parse_is_faster, emit_is_level]
  })
}

test "nothing is built or run while saves keep coming" with scenarios {
  with_tree(faster_sources, () => {
    watcher = start_watching()
    for _ in 0..400 {
      wait(1900ms)
      save("tree/code", faster_sources)
    }

    expect Exec.calls.is_empty()
    expect watcher.stderr().lines().size == 1 and watcher.stderr().contains("waiting for quiet")
  })
}

test "a long build outlasts activity, but not a new version" with scenarios {
  slow_build = "make 3600\nparse 5\nemit 10"
  with_tree(slow_build, () => {
    watcher = start_watching()
    wait(1m)
    save("tree/code", slow_build)
    wait(1m)
    expect Exec.calls.size == 2
    save("tree/code", faster_sources)
    wait(10m)
    expect lines_of(watcher.stdout())[2..] == ["version", parse_is_faster, emit_is_level]
  })
}

test "a build that was stopped starts again if the edit that stopped it is undone" with scenarios {
  slow_build = "make 100\nparse 5\nemit 10"
  with_tree(slow_build, () => {
    watcher = start_watching()
    wait(1m)
    save("tree/code", faster_sources)
    wait(3s)  // One quiet spell has stopped the build, and it takes another to begin a version.
    expect Exec.signals.has(:term)
    save("tree/code", slow_build)
    wait(10m)
    expect lines_of(watcher.stdout())[1..] == ["version", parse_is_faster, emit_is_level]
    expect Exec.calls.count(call => call[2] == "make") == 3
  })
}

test "what failed isn't tried again until the version changes" with scenarios {
  (code, command) = each(("make 1 fails", "make"), ("make 1\nparse 5\nemit 1 fails", "emit"))
  with_tree(code, () => {
    _ = start_watching()
    wait(10m)
    save("tree/code", code)
    wait(10m)
    expect Runs.finished.count(run => run.command == command and run.code == code) == 1
  })
}

test "the watcher gets past a version that doesn't build" with scenarios {
  with_tree("parse 5", () => {
    watcher = start_watching()
    wait(1m)
    save("tree/code", faster_sources)
    wait(10m)
    expect lines_of(watcher.stdout())[3..] == ["version", parse_is_faster, emit_is_level]
  })
}

test "a fix that's saved while a build is failing gets measured" with scenarios {
  with_tree("make 100 fails\nparse 5", () => {
    watcher = start_watching(each("", "--once"))
    wait(each(102s, 103s, 104s))  // The build fails at 105 s, which a quiet spell may just reach.
    save("tree/code", faster_sources)
    wait(10m)
    expect lines_of(watcher.stdout()).last_items(2) == [parse_is_faster, emit_is_level]
  })
}

test "the builds of earlier versions and earlier runs don't pile up" with scenarios {
  with_tree("make 1", () => {
    _ = measure()
    save("tree/code", "make 2")
    _ = start_watching()
    wait(1m)
    save("tree/code", "make 3")
    wait(1m)

    // Each side has its copy, and what its build left.
    expect names_in("{state_folder()}/builds").size == 4
  })
}

test "a second watcher of a tree is refused, and the first goes on" with scenarios {
  with_tree(faster_sources, () => {
    watcher = start_watching()
    wait(50s)
    expect measure()
      == CommandResult { exit_code: 2, stderr: "lull: this tree is already being watched\n" }
    wait(10m)
    expect lines_of(watcher.stdout())[2..] == [parse_is_faster, emit_is_level]
  })
}

test "after a signal or a power cut, the next run goes on from the clean pairs" with scenarios {
  with_tree(faster_sources, () => {
    watcher = start_watching()
    wait(50s)
    if each(true, false) {
      watcher.signal(:int)
      expect watcher.wait_for_exit(2s) == 130 and watcher.stderr() == ""
    } else {
      main_host().power_loss()
    }

    expect lines_of(measure("").stdout)[1..]
      == ["version, with 2 earlier pairs", parse_is_faster, emit_is_level]
  })
}

test "after a signal, a command has a second to clean up before it's killed" with scenarios {
  with_tree(faster_sources, () => {
    Exec.register("sh", exec.Script { steps: [:sleep(1h)], ignores_signals: true })
    watcher = start_watching()
    wait(1m)
    watcher.signal(:term)
    expect watcher.wait_for_exit(900ms) is none and not Exec.signals.has(:kill)
    expect watcher.wait_for_exit(200ms) == 143 and Exec.signals.has(:kill)
  })
}

test "the watcher stops if its tree is removed" with scenarios {
  with_tree(old_sources, () => {
    watcher = start_watching()
    wait(1m)
    on_host(() => io.remove_tree("tree"))
    expect watcher.wait_for_exit(1m) == 2
  })
}

fn build_in(folder: Str) {
  on_host(() => io.make_folders(system.any_path(folder)))
  save(system.any_path("{folder}/a.o"), "")
}

test "a build folder that's named through a link, and made later, isn't a source" with scenarios {
  with_tree(faster_sources, () => {
    link(".", "alias", "tree")
    watcher = start_watching("--build-folder alias/out")
    wait(50s)
    build_in("tree/out")
    wait(10m)
    expect lines_of(watcher.stdout())[1..]
      == ["version", "{parse_is_faster}, 1 discarded", emit_is_level]
  })
}

test "a folder is left out of the sources just if --build-folder leads there now" with scenarios {
  top = each("tree", "/here/alias", "old/../alias")
  folder = "{top}/{each("out", "out/.", "near", "near/", "far/../out", "far/../../alias/out")}"
  with_tree(faster_sources, () => {
    write_file("tree/.gitignore", "/far")
    for name in ["elsewhere/deep/a", "elsewhere/out/a"] { write_file(name, "") }
    link(".", "alias", "tree")
    link("tree", "far", "../elsewhere/deep")

    // The folder and a link to it are made before the watcher starts, or while it runs.
    (is_folder_early, is_link_early) = (each(true, false), each(true, false))
    if is_folder_early { build_in("tree/out") }
    if is_link_early { link("tree", "near", "out") }
    watcher = start_watching("--build-folder {folder}")
    wait(20s)
    if not is_folder_early { build_in("tree/out") }
    if not is_link_early { link("tree", "near", "out") }
    wait(20s)

    versions = watcher.stdout().count("version")
    save("tree/out/b.o", "")
    wait(20s)
    is_named = on_host(() => io.is_same_file("tree/out", system.any_path(folder)))
    expect watcher.stdout().count("version") == if is_named { versions } else { versions + 1 }
  })
}

// Ways for a/current to come to be another folder.
type Switch = repoint_link | swap_parent | swap_target

fn make_switch(switch: Switch) {
  match switch {
    :repoint_link => {
      io.remove("a/current")
      make_link("a", "current", "../b/real")
    }
    :swap_parent => _ = io.swap("a", "b")
    :swap_target => _ = io.swap("a/real", "b/real")
  }
}

test "whenever the tree's path comes to lead elsewhere, what's there now is measured"
    with scenarios {
  with_tree(old_sources, () => {
    write_file("a/real/code", "make 9\nparse 20")
    write_file("b/real/code", faster_sources)
    link("a", "current", "real")
    link("b", "current", "real")
    watcher = start_command("a/current --baseline old --build make -b parse=parse")
    wait(each(1s, 10s, 1m, 10m))  // It's settling, building, timing or idle.
    switch = each(Switch.all)
    on_host(() => make_switch(switch))
    wait(10m)
    expect lines_of(watcher.stdout()).last() == parse_is_faster
  })
}

// Makes repo/lib a tree like tree/, in a repository that ignores objects.
fn make_repository() {
  write_file("repo/.git", "")
  write_file("repo/.gitignore", "*.o")
  write_file("repo/lib/code", faster_sources)
}

const in_repository = "repo/lib --build make -b parse=parse"

test "a build whose output is listed above the tree spoils a pair, and isn't a new version"
    with scenarios {
  with_tree(old_sources, () => {
    make_repository()
    watcher = start_command("{in_repository} --baseline old")
    wait(50s)
    build_in("repo/lib")
    wait(10m)
    expect lines_of(watcher.stdout())[1..] == ["version", "{parse_is_faster}, 1 discarded"]
  })
}

test "an edit to a .gitignore above the tree isn't activity, and counts from the next look"
    with scenarios {
  with_tree(old_sources, () => {
    make_repository()
    build_in("repo/lib")
    watcher = start_command("{in_repository} --baseline old")
    wait(50s)
    save("repo/.gitignore", "")
    wait(10m)
    expect lines_of(watcher.stdout())[1..] == ["version", parse_is_faster]
    save("repo/lib/code", faster_sources)
    wait(3s)
    expect lines_of(watcher.stdout())[3..] == ["version"]
  })
}

test "benchmarks are refused just if they repeat, and otherwise each pair is counted once"
    with scenarios {
  names = ["a", "b", each("a", "c")]
  commands = ["parse", each("parse", "emit"), each("parse", "emit", "other")]
  arguments = "-b {names[0]}={commands[0]} -b {names[1]}={commands[1]} -b {names[2]}={commands[2]}"
  with_tree("make 1\nparse 5\nemit 5\nother 5", () => {
    write_file("old/code", "{old_sources}\nother 10")
    line = "tree --baseline old --build make --once {arguments}"
    first = run_command(line)
    if first.exit_code == 2 {
      expect Exec.calls.is_empty() and (Set.of(names).size < 3 or Set.of(commands).size < 3)
    } else {
      timed = Runs.finished.count(run => run.command != "make") / 2
      expect lines_of(run_command(line).stdout)[1..]
        == ["version, with {timed} earlier pairs"] + lines_of(first.stdout)[2..]
      expect Set.of(names).size == 3
    }
  })
}
