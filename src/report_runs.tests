// These tests run the real main on a simulated machine, and read the file that --report names.
import file_details
import io
import server/scenarios {
  CommandResult, HostProcess, main_host, read_file, run_command, start_command, wait, write_file,
}
import ./fake_suites { RunLog, Runs, doubled, rows_of, times, with_suite }
import ./machine { link, names_in, on_host, save, state_folder }

with scenarios, Runs = RunLog {}

fn with_scripts(baseline: Str, candidate: Str, scene: fn()) {
  with_suite(baseline, candidate, () => {
    on_host(() => io.make_folders("out"))
    scene()
  })
}

fn with_times(scene: fn()) {
  with_scripts(times("a=10 b=10 gone=10"), times("a=20 b=5"), scene)
}

const usual = "tree --baseline old --quiet 50ms --suite s=s"

fn measure(more: Str = "") -> CommandResult {
  run_command("{usual} --once --report out/now.txt {more}")
}

fn start_watching(more: Str = "") -> HostProcess {
  start_command("{usual} --report out/now.txt {more}")
}

fn report() -> Text { read_file("out/now.txt") else panic("there's no report") }

// The whole file for `with_times`, under the two lines that were printed first.
fn finished_report(output: Str, note: Str = "") -> Text {
  """
    {output.lines()[0]}
    {output.lines()[1]}{note}
      s/a     slower     +100.00% (+100.00% to +100.00%), 12 pairs
      s/b     faster     -50.00% (-50.00% to -50.00%), 12 pairs
      s/gone  undecided  0 pairs, only in the baseline
      s: 1 faster, 1 slower, 1 undecided

    """
}

const recovered = ", with 12 earlier pairs"

test "the report has every row in order, and replaces what was there" {
  with_times(() => {
    first = measure()
    expect first.exit_code == 0 and first.stderr == ""
    expect names_in("out") == ["now.txt"] and report() == finished_report(first.stdout)

    write_file("out/now.txt", "another line\n".repeat(100))
    expect measure().exit_code == 0 and Runs.begun.size == 24
    expect report() == finished_report(first.stdout, recovered)

    on_host(() => io.remove_tree("/state/lull"))
    expect run_command("{usual} --once") == first
    expect rows_of(first.stdout)[1].starts_with("s/gone")
  })
}

test "until there's a version, the report has only the baseline's line" {
  with_times(() => {
    write_file("out/now.txt", "from an earlier run\n")
    watcher = start_command("tree --baseline old --suite s=s --report out/now.txt")
    wait(1s)
    expect report() == watcher.stdout() and report().lines().size == 1
  })
}

test "the report's rows are as they stand after the latest pair" {
  with_scripts("{times("b=10")}sleep 5", "{times("b=5")}sleep 5|{times("b=15")}sleep 5", () => {
    watcher = start_watching("--once --max-pairs 30")
    wait(35s)
    expect rows_of(report())[1..] == ["s/b undecided 3 pairs, still measuring"]
    wait(170s)
    unclear = "s/b undecided +0.00% (-50.00% to +50.00%)"
    expect rows_of(report())[1..] == ["{unclear}, 20 pairs, still measuring"]
    expect watcher.wait_for_exit(2m) == 0
    expect rows_of(report())[1..]
      == ["{unclear}, 30 pairs, out of runs", "s: 0 faster, 0 slower, 1 undecided"]
  })
}

test "a discarded pair is counted in the report at once" {
  script = "{times("b=10")}sleep 5"
  with_scripts(script, script, () => {
    _ = start_watching()
    wait(35s)
    save("tree/s", script)
    wait(1s)
    expect rows_of(report())[1..] == ["s/b undecided 3 pairs, 1 discarded, still measuring"]
  })
}

test "the report has the benchmarks in the command line's order, and then the suites sorted" {
  with_times(() => {
    for side in ["old", "tree"] {
      write_file("{side}/t", read_file("{side}/s") else panic("it was written"))
      for name in ["z", "a"] { write_file("{side}/{name}", "sleep 1") }
    }

    benchmarks = "--suite t=t --suite s=s -b z=z -b a=a --max-pairs 12"
    watcher = start_command("tree --baseline old --once {benchmarks} --report out/now.txt")
    wait(3s)
    expect rows_of(report())[1..]
      == ["z undecided 0 pairs, still measuring", "a undecided 0 pairs, still measuring"]
    expect watcher.wait_for_exit(2m) == 0
    expect rows_of(report())[1..].map(row => "{row.cut(' ').0}").join(" ")
      == "z a s/a s/b s/gone s: t/a t/b t/gone t:"
    expect report().lines()[2].starts_with("  z       undecided  ")
  })
}

test "the report follows edits and undos, and stays when lull is stopped" {
  with_times(() => {
    watcher = start_watching()
    wait(1m)
    save("tree/s", times("a=30 b=5"))
    wait(1m)
    expect report().lines()[1] == watcher.stdout().lines()[6]
    expect rows_of(report())[1] == "s/a slower +200.00% (+200.00% to +200.00%), 12 pairs"

    save("tree/s", times("a=20 b=5"))
    wait(1m)
    expect report() == finished_report(watcher.stdout(), recovered) and Runs.begun.size == 48

    save("tree/s", times("a=10 b=10 gone=10"))
    save("tree/side", "b")
    wait(1m)
    watcher.signal(:int)
    expect watcher.wait_for_exit(5s) == 130 and watcher.stderr() == ""
    printed = watcher.stdout().lines()
    expect report() == "{printed[0]}\n{printed[printed.size - 1]}\n"
    expect report().ends_with("is the baseline, so there's nothing to compare\n")
  })
}

test "a report that can't be written at the start stops lull before any command" {
  (file, reason) = each(("missing/now.txt", "no such file or folder"), ("out", "it's a folder"))
  with_times(() => {
    expect run_command("{usual} --once --build s --report {file}") == CommandResult {
      exit_code: 2,
      stderr: "lull: can't write the report: \"{file}\": {reason}\n",
    }

    expect Exec.calls.is_empty() and names_in("out").is_empty() and not names_in(".").has("missing")
  })
}

test "later writes that fail are warned of once, until one has succeeded" {
  with_times(() => {
    watcher = start_watching()
    warning = "lull: can't write the report: \"out/now.txt\": no such file or folder\n"
    wait(1m)
    for round in 1..=2 {
      on_host(() => io.remove_tree("out"))
      save("tree/s", times("a=30 b=5"))
      wait(1m)
      expect watcher.stdout().count("+200.00% (") == round
      expect watcher.stderr() == warning.repeat(round)

      on_host(() => io.make_folders("out"))
      save("tree/s", times("a=20 b=5"))
      wait(1m)
      expect report() == finished_report(watcher.stdout(), recovered)
    }
  })
}

test "a write that fails doesn't change the exit code" {
  with_scripts("{times("a=10")}sleep 1", times("a=20"), () => {
    watcher = start_watching("--once")
    wait(3500ms)
    on_host(() => io.remove_tree("out"))
    expect watcher.wait_for_exit(1m) == 0 and watcher.stderr().lines().size == 1
    expect rows_of(watcher.stdout())[1] == "s/a {doubled}, 12 pairs"
  })
}

test "a second lull on the tree leaves the first one's report alone" {
  with_times(() => {
    watcher = start_watching()
    wait(1m)
    expect measure().exit_code == 2 and report() == finished_report(watcher.stdout())
  })
}

test "a report in the tree is refused, however it's reached, and even if it's ignored" {
  file = each("tree/now.txt", "tree/s", "out/../tree/now.txt", "alias/now.txt", "out/new", "out/s")
  with_times(() => {
    link(".", "alias", "tree")
    link("out", "new", "../tree/now.txt")
    link("out", "s", "../tree/s")
    result = run_command("{usual} --once {each("", "--ignore now.txt")} --report {file}")
    expect result.exit_code == 2 and result.stderr.contains("is in the tree")
    expect names_in("tree") == ["s", "side"] and read_file("tree/s") == times("a=20 b=5")
    expect Exec.calls.is_empty()
  })
}

test "a report that comes to lead into the tree isn't written there" {
  with_times(() => {
    watcher = start_watching()
    wait(1m)
    on_host(() => io.remove_tree("out"))
    link(".", "out", "tree")
    save("tree/s", times("a=30 b=5"))
    wait(1m)
    expect watcher.stderr().lines().size == 1 and watcher.stderr().contains("is in the tree")
    expect names_in("tree") == ["s", "side"] and watcher.stdout().contains("+200.00%")
  })
}

test "a report that's a link is written where it leads" {
  with_times(() => {
    link(".", "latest", "out/now.txt")
    result = run_command("{usual} --once --report latest")
    expect report() == finished_report(result.stdout)
  })
}

test "a build that fails takes the place of all the rows, even finished ones" {
  with_times(() => {
    write_file("old/make", "exit 0")
    write_file("tree/make", "exit 0|exit 1")
    expect measure("--build make").exit_code == 0
    result = measure("--build make -b z=z")
    expect result.exit_code == 1 and result.stdout.contains("s/gone")
    printed = result.stdout.lines()
    expect report().lines() == [printed[0], printed[1], printed[printed.size - 1]]
    expect report().lines()[2].starts_with("  the build exited with 1; see ")
  })
}

test "a suite that fails has its finished rows in the report, and then its own" {
  script = times("a=20 b=5")
  with_scripts(times("a=10 b=10 gone=10"), "{"{script}|".repeat(3)}{script}exit 3", () => {
    expect measure().exit_code == 1
    rows = rows_of(report())[1..]
    expect rows.size == 2 and rows[0] == "s/gone undecided 0 pairs, only in the baseline"
    expect rows[1].starts_with("s undecided 3 pairs, this version exited with 3; see ")
  })
}

test "a copy that fails takes the place of the rows, until the next version" {
  with_times(() => {
    watcher = start_watching("-b z=z")
    wait(1m)
    link("tree", "far", "../old")
    wait(1m)
    expect watcher.stderr().contains("may lead out of the tree")
    expect report().lines()[1..]
      == [watcher.stdout().lines().last() else "", watcher.stderr().trim()]

    on_host(() => io.remove("tree/far"))
    wait(1m)
    expect rows_of(report())[2] == "s/a {doubled}, 12 pairs"
  })
}

test "the rows come back as soon as a copy that failed has succeeded" {
  with_times(() => {
    for side in ["old", "tree"] { write_file("{side}/z", "sleep 1") }
    watcher = start_watching("-b z=z")
    wait(1m)
    builds: Path = "{state_folder()}/builds"
    save("tree/side", "b")
    save("tree/s", times("a=10 b=10 gone=10"))
    wait(1m)

    on_host(() => file_details.chmod(builds, 0o500))
    save("tree/z", "sleep 100")
    wait(1m)
    expect report().lines()[2..] == watcher.stderr().lines() and report().contains("denied")

    on_host(() => file_details.chmod(builds, 0o700))
    save("tree/z", "sleep 100")
    wait(1m)
    expect rows_of(report()) == ["version", "z undecided 0 pairs, still measuring"]
  })
}

test "a copy that can't be put back is a failed copy, unless it's the baseline's" {
  script = "{times("a=10")}sleep 5"
  large_side = each("tree", "old")
  with_scripts(script, script, () => {
    for side in ["old", "tree"] { write_file("{side}/make", "exit 0") }
    write_file("{large_side}/large", "x".repeat(20_000))
    watcher = start_watching("--build make")
    wait(35s)
    main_host().edit_disk((edit disk) => { disk.max_file_size = 10_000 })
    save("tree/s", script)
    wait(1m)
    expect Runs.begun.size == 9
      and watcher.stderr().lines().last() is some(line)
      and line.contains("/large")
    if large_side == "old" {
      expect watcher.exit_code() == 2
      return
    }

    expect report().lines()[2..] == watcher.stderr().lines().last_items(1)
    main_host().edit_disk((edit disk) => { disk.max_file_size = 100_000 })
    save("tree/s", script)
    wait(10m)
    expect rows_of(report())[1].ends_with("12 pairs, 1 discarded, within 2%")
    expect Runs.begun.count(run => run.0 == "make") == 2
  })
}

test "a tree that can't be read isn't blamed on the version before it" {
  with_times(() => {
    watcher = start_watching()
    wait(1m)
    on_host(() => file_details.chmod("tree/s", 0))
    wait(1m)
    expect watcher.stderr().contains("denied") and report() == finished_report(watcher.stdout())
  })
}

test "a report in a build folder isn't activity, though a build beside it is" {
  (file, more) = (each("out/now.txt", "latest"), each("", "--ignore !*~"))
  with_scripts("{times("a=10")}sleep 5", "{times("a=20")}sleep 5", () => {
    link(".", "latest", "out/now.txt")
    watcher = start_command("{usual} --build-folder out --report {file} {more}")
    wait(35s)
    expect watcher.stderr() == ""
    save("out/{each("a.o", "now.txt.o")}", "")
    wait(10m)
    expect rows_of(report())[1] == "s/a {doubled}, 12 pairs, 1 discarded"
  })
}

test "a report isn't activity after its build folder's link is pointed elsewhere" {
  with_scripts("{times("a=10")}sleep 5", "{times("a=20")}sleep 5", () => {
    write_file("disk/a.o", "")
    link(".", "target", "disk")
    _ = start_command("{usual} --build-folder target --report target/now.txt")
    wait(35s)
    on_host(() => io.remove("target"))
    link(".", "target", "out")
    wait(10m)
    expect rows_of(report())[1] == "s/a {doubled}, 12 pairs, 1 discarded"
  })
}

test "a save is still seen in a source that the report has come to lead to" {
  with_times(() => {
    watcher = start_command("{usual} --report out/s")
    wait(1m)
    on_host(() => io.remove_tree("out"))
    link(".", "out", "tree")
    for time in [30, 40] {
      write_file("tree/s", times("a={time} b=5"))
      on_host(() => io.append_lines("tree/s", "PASS\n"))
      wait(1m)
    }

    expect watcher.stdout().contains("+300.00%")
  })
}

test "a report in the baseline's folder isn't one of its sources" {
  with_times(() => {
    first = run_command("{usual} --once --report old/now.txt")
    _ = run_command("{usual} --once --report old/now.txt")
    expect read_file("old/now.txt") == finished_report(first.stdout, recovered)
  })
}
