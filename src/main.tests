// These tests run the real main on a simulated machine. The scripts in test/ use a real one.
import sim
import server/scenarios { CommandResult, read_file, run_command, write_file }

const old_sources = "make 1\nparse 10\nemit 10"

// Stands in for sh. Each line of a tree's file `code` has a command, and then the seconds that it
// takes, which it goes through in turn from run to run. Any other command exits with 3, and a
// benchmark exits with 4 if `make` hasn't finished there.
fn fake_shell(_program: Str) -> u8 {
  {
    command = "{Env.args()[1]}"
    code = io.read_text("code")
    line = code.lines().first_where(line => line.starts_with("{command} ")) else return 3
    if command != "make" and not io.exists("make.runs") { return 4 }

    runs = (io.read("./{command}.runs").size catch io.Error { reason: :missing, .. } { 0 })
    times = line.words().filter_map(word => word.to_int())
    if tasks.sleep(Duration.from_seconds(times[runs % times.size])) is not :woke { return 5 }
    io.save("./{command}.runs", "x".repeat(runs + 1), durable: false)
    0
  } catch _ {
    6
  }
}

fn with_tree(code: Str, scene: fn()) {
  sim.set_max_delay(0ms)
  scenarios.run(
    main,
    autostart: false,
    settings: ["XDG_STATE_HOME=/state"],
    files: [("tree/code", code), ("old/code", old_sources)],
    other_programs: fake_shell,
    scene,
  )
}

const both = "tree --build make -b parse=parse -b emit=emit"

fn measure(more: Str = "--baseline old") -> CommandResult { run_command("{both} {more}") }

// The lines that were printed, without the digests.
fn lines_of(output: Str) -> List<Text> {
  output.lines().map(line => {
    if line.starts_with("baseline ") {
      "baseline"
    } else if line.starts_with("version ") {
      "version{line["version 12345678".size..]}"
    } else {
      "{line.trim()}"
    }
  })
}

const parse_is_faster = "parse  faster     -50.00% (-50.00% to -50.00%), 12 pairs"
const emit_is_level = "emit   undecided  +0.00% (+0.00% to +0.00%), 12 pairs, within 2%"

test "each benchmark gets its own verdict" with scenarios {
  with_tree("make 1\nparse 5\nemit 10", () => {
    result = measure()
    expect result.exit_code == 0 and result.stderr == ""
    expect lines_of(result.stdout) == ["baseline", "version", parse_is_faster, emit_is_level]
  })
}

test "a noisy benchmark gets the further runs" with scenarios {
  with_tree("make 1\nparse 5\nemit 5 20", () => {
    expect lines_of(measure("--baseline old --max-pairs 20").stdout)[2..] == [
      parse_is_faster,
      "emit   undecided  +25.00% (-50.00% to +100.00%), 12 pairs, still measuring",
      "emit   undecided  +25.00% (-50.00% to +100.00%), 20 pairs, out of runs",
    ]
  })
}

test "the first run pins the tree as the baseline, and later runs keep it" with scenarios {
  with_tree(old_sources, () => {
    expect lines_of(measure("").stdout)
      == ["baseline", "version is the baseline, so there's nothing to compare"]
    write_file("tree/code", "make 1\nparse 5\nemit 10")
    expect lines_of(measure("").stdout).has(parse_is_faster)
  })
}

test "samples outlast a run, and serve only the same baseline and commands" with scenarios {
  with_tree("make 1\nparse 5\nemit 10\nother 10", () => {
    _ = measure()
    expect lines_of(measure("").stdout)
      == ["baseline", "version, with 24 earlier pairs", parse_is_faster, emit_is_level]
    expect lines_of(run_command("tree --build make -b parse=other").stdout)[1] == "version"
    expect lines_of(run_command("tree -b parse=parse").stdout)[1] == "version"
    write_file("old/README", "")
    expect lines_of(measure().stdout)[1] == "version"
  })
}

test "a benchmark that fails is undecided, and the others go on" with scenarios {
  with_tree("make 1\nparse 5", () => {
    result = measure()
    expect result.exit_code == 1 and lines_of(result.stdout).has(parse_is_faster)
    expect result.stdout.contains(
      "emit   undecided  0 pairs, this version exited with 3; see /state"
    )
    expect measure("--timeout 7s").stdout.contains("0 pairs, the baseline ran for over 7s")
  })
}

test "a build that fails is reported" with scenarios {
  with_tree("parse 5", () => {
    result = measure()
    expect result.exit_code == 1 and result.stdout.contains("the build exited with 3")
    broken = run_command("old --baseline tree --build make -b parse=parse")
    expect broken.exit_code == 2 and broken.stderr.contains("the baseline's build exited with 3")
  })
}

test "a wrong command line exits with 2, and says why" with scenarios {
  (arguments, message) = each(
    ("tree", "--bench"),
    ("tree -b a/b=x", "needs a name of letters"),
    ("tree -b a=x -b a=y", "needs a different name each time"),
    ("tree -b a=x --min-pairs 0", "has to be at least 1"),
    ("tree -b a=x --min-pairs 201", "--min-pairs is above --max-pairs"),
    ("tree -b a=x --margin 100", "has to be from 0 to 99"),
    ("tree -b a=x --quiet 0s", "has to be more than 0s"),
    ("nowhere -b a=x", "no such file or folder"),
    ("/ -b a=x", "set XDG_STATE_HOME"),
  )

  with_tree(old_sources, () => {
    result = run_command(arguments)
    expect result.exit_code == 2 and result.stderr.contains(message)
  })
}
