// These tests run the real main on a simulated machine, with suites that print their own times.
import server/scenarios { CommandResult, run_command, start_command, wait, write_file }
import ./fake_suites { RunLog, Runs, doubled, halved, level, rows_of, times, with_suite }
import ./machine { names_in, save }

with scenarios, Runs = RunLog {}

const arguments = "tree --baseline old --quiet 50ms"

fn measure(more: Str = "") -> CommandResult { run_command("{arguments} --once {more} --suite s=s") }

test "each printed name gets a verdict, and a restart brings them back with no run" {
  before = """
    pkg: x
    BenchmarkParse
    BenchmarkParse-4   12344   4000 ns/op
    BenchmarkEmit/size=10-4   85824   766.3 ns/op   652.46 MB/s   0 B/op
    BenchmarkTiny-4   160861285   0.3390 ns/op
    test m::t ... ignored
    test m::walk     ... bench:     1,700.50 ns/iter (+/- 80.49)
    lull-time load 2.5 ms
    PASS
    """.replace("   ", each("   ", "\t"))
  after = before.lines()
    .reversed()
    .join("\n")
    .replace("4000", "8000")
    .replace("0.3390", "0.3051")
    .replace("1,700.50", "850.25")
    .replace("2.5 ms", "2e-3 s")
  rows: List<Text> = [
    "  s/BenchmarkEmit/size=10-4  undecided  +0.00% (+0.00% to +0.00%), 12 pairs, within 2%",
    "  s/BenchmarkParse-4         slower     +100.00% (+100.00% to +100.00%), 12 pairs",
    "  s/BenchmarkTiny-4          faster     -10.00% (-10.00% to -10.00%), 12 pairs",
    "  s/load                     faster     -20.00% (-20.00% to -20.00%), 12 pairs",
    "  s/m::walk                  faster     -50.00% (-50.00% to -50.00%), 12 pairs",
    "  s: 3 faster, 1 slower, 1 undecided",
  ]

  with_suite(before, after, () => {
    for version in ["version", "version, with 12 earlier pairs"] {
      result = measure()
      expect result.exit_code == 0 and result.stderr == "" and rows_of(result.stdout)[0] == version
      expect result.stdout.lines()[2..].join("\n") == rows.join("\n")
      expect Runs.begun.map(run => run.1).join("") == "bccb".repeat(6)
    }

    expect rows_of(run_command("{arguments} --once --bench s=s").stdout)[0] == "version"
  })
}

test "a benchmark that can't be compared is undecided at once, and that isn't a failure" {
  before = times("a=10 gone=10 twice=10 twice=10 zero=0")
  with_suite(before, times("a=20 new=10 new=10 twice=10 zero=1"), () => {
    odd: List<Text> = [
      "s/gone undecided 0 pairs, only in the baseline",
      "s/new undecided 0 pairs, only in this version",
      "s/twice undecided 0 pairs, printed more than once",
      "s/zero undecided 0 pairs, too short to time",
    ]

    (slower, closing) = ("s/a {doubled}, 12 pairs", "s: 0 faster, 1 slower, 4 undecided")
    first = measure()
    expect first.exit_code == 0 and rows_of(first.stdout)[1..] == odd + [slower, closing]
    expect rows_of(measure().stdout)[1..] == [slower] + odd + [closing] and Runs.begun.size == 24
  })
}

test "a row stands while its suite goes on, and later times serve a higher minimum" {
  with_suite(times("a=10 b=10"), "{times("a=20 b=5")}|{times("a=20 b=15")}", () => {
    unclear = "s/b undecided +0.00% (-50.00% to +50.00%)"
    expect rows_of(measure("--max-pairs 30").stdout)[1..] == [
      "s/a {doubled}, 12 pairs",
      "{unclear}, 12 pairs, still measuring",
      "{unclear}, 30 pairs, out of runs",
      "s: 0 faster, 1 slower, 1 undecided",
    ]
    expect rows_of(measure("--min-pairs 20 --max-pairs 30").stdout) == [
      "version, with 30 earlier pairs",
      "s/a {doubled}, 20 pairs",
      "{unclear}, 30 pairs, out of runs",
      "s: 0 faster, 1 slower, 1 undecided",
    ]
    expect Runs.begun.size == 60
  })
}

test "a benchmark that stops being printed gets no verdict from its suite's pairs" {
  scripts = [10, 20].map(time => {
    "{times("a={time} b={time}")}|".repeat(5) + "{times("a={time}")}|".repeat(15)
  })

  with_suite(scripts[0], scripts[1], () => {
    expect rows_of(measure("--max-pairs 20").stdout)[1..] == [
      "s/a {doubled}, 12 pairs",
      "s/b undecided 5 pairs, out of runs",
      "s: 0 faster, 1 slower, 1 undecided",
    ]
    expect Runs.begun.size == 40
  })
}

test "suites take turns until they have figures, and then the less clear goes first" {
  with_suite(times("b=10"), "{times("b=5")}|{times("b=15")}", () => {
    write_file("old/t", times("b=10") + "sleep 10")
    write_file("tree/t", "{times("b=9")}sleep 9|{times("b=11")}sleep 11")
    _ = measure("--max-pairs 20 {each("--suite", "--bench")} t=t")
    expect Runs.begun.map(run => run.0).join("")
      == "ttss".repeat(12) + "ss".repeat(8) + "tt".repeat(8)
  })
}

test "a restart's rows line up, with the suites sorted after the benchmarks" {
  with_suite(times("b=10"), times("b=20"), () => {
    for name in ["t", "w", "v"] {
      write_file("old/{name}", times("long=10") + "sleep 2")
      write_file("tree/{name}", times("long=5") + "sleep 1")
    }

    options = "--suite t=t -b w=w -b v=v"
    _ = measure(options)
    output = measure(options).stdout
    expect rows_of(output)[0] == "version, with 48 earlier pairs"
    expect output.lines()[2..] == [
      "  w       faster     -50.00% (-50.00% to -50.00%), 12 pairs",
      "  v       faster     -50.00% (-50.00% to -50.00%), 12 pairs",
      "  s/b     slower     +100.00% (+100.00% to +100.00%), 12 pairs",
      "  s: 0 faster, 1 slower, 0 undecided",
      "  t/long  faster     -50.00% (-50.00% to -50.00%), 12 pairs",
      "  t: 1 faster, 0 slower, 0 undecided",
    ]
  })
}

test "a suite that fails gets one row, and other work goes on" {
  (script, reason, logged) = each(
    (times("a=20") + "broken\nexit 3", "exited with 3", "broken"),
    ("PASS", "printed no times", "PASS"),
    (times("a=20 b=2,5"), "printed a bad time", "2,5"),
    (times("a=20") + "sleep 60", "ran for over 10s", "a 20"),
  )

  with_suite(times("a=10"), script, () => {
    write_file("old/w", "sleep 2")
    write_file("tree/w", "sleep 4")
    result = measure("-b w=w --timeout 10s")
    rows = rows_of(result.stdout)
    expect result.exit_code == 1 and rows[2..] == ["w {doubled}, 12 pairs"]
    log = rows[1].strip_prefix("s undecided 0 pairs, this version {reason}; see ")
      else panic("{rows[1]}")
    expect scenarios.read_file(log) is some(text) and text.contains(logged)
  })
}

test "when a suite fails, its finished rows stand, and no time from that pair counts" {
  before = "{times("a=10 b=10")}|".repeat(13) + "exit 3"
  with_suite(before, "{times("a=20 b=5")}|{times("a=20 b=15")}", () => {
    rows = rows_of(measure().stdout)
    expect rows.size == 4 and rows[1] == "s/a {doubled}, 12 pairs"
    expect rows[2].ends_with("12 pairs, still measuring")
    expect rows[3].starts_with("s undecided 13 pairs, the baseline exited with 3; see ")
    expect rows_of(measure("--max-pairs 13").stdout)[0] == "version, with 13 earlier pairs"
  })
}

test "a save discards a pair for all of its benchmarks, and an undo brings every row back" {
  original = times("a=20 b=5") + "sleep 10"
  with_suite(times("a=10 b=10") + "sleep 10", original, () => {
    watcher = start_command("{arguments} --suite s=s")
    wait(55s)
    expect Runs.begun.size == 6
    save("tree/s", original)
    wait(10m)
    closing = "s: 1 faster, 1 slower, 0 undecided"
    expect rows_of(watcher.stdout())[1..]
      == ["s/a {doubled}, 12 pairs, 1 discarded", "s/b {halved}, 12 pairs, 1 discarded", closing]

    save("tree/s", times("a=10 b=10"))
    wait(10m)
    runs = Runs.begun.size
    save("tree/s", original)
    wait(10m)
    expect Runs.begun.size == runs
      and rows_of(watcher.stdout())[8..] == [
        "version, with 12 earlier pairs",
        "s/a {doubled}, 12 pairs",
        "s/b {halved}, 12 pairs",
        closing,
      ]
  })
}

test "the shortest time that has to work can be compared with the longest" {
  (short, long) = ("lull-time a 0.001 ns", "lull-time a 3600 s")
  (before, after, row) = each(
    (short, long, "s/a slower +359999999999999900.00% "),
    (long, short, "s/a faster -99.99% "),
    (short, "lull-time a 0.00105 ns", "s/a slower +5.00% "),
  )

  with_suite(before, after, () => {
    for _ in 0..2 { expect rows_of(measure().stdout)[1].starts_with(row) }
  })
}

test "a name of several words gets its row" {
  before = times("a=10") + "test fib 20    ... bench: 100 ns/iter (+/- 5)"
  with_suite(before, times("a=20") + "test fib  20 ... bench: 300 ns/iter (+/- 5)", () => {
    for version in ["version", "version, with 12 earlier pairs"] {
      result = measure()
      expect result.exit_code == 0 and result.stderr == "" and Runs.begun.size == 24
      expect rows_of(result.stdout) == [
        version,
        "s/a {doubled}, 12 pairs",
        "s/fib 20 slower +200.00% (+200.00% to +200.00%), 12 pairs",
        "s: 0 faster, 2 slower, 0 undecided",
      ]
    }
  })
}

fn may_be_missing(suite: Str) -> Text {
  folder = names_in("/state/lull")[0]
  log = "/state/lull/{folder}/logs/suite-{suite}.log"
  "lull: a benchmark of the suite {suite} may be missing, as a line with ns/op or ns/iter was passed over; see {log}\n"
}

test "a time that's parted from its name is warned of, and changes no row" {
  start = times("a=10") + "BenchmarkX-4 hello\n200637"
  with_suite("{start} 54.59 ns/op", "{start} 163.77 ns/op", () => {
    result = measure()
    expect result.exit_code == 0 and result.stderr == may_be_missing("s")
    expect rows_of(result.stdout)[1..]
      == ["s/a {level}, 12 pairs, within 2%", "s: 0 faster, 0 slower, 1 undecided"]
  })
}

test "a time that's read isn't warned of" {
  script = times("a=10") + "BenchmarkX-4 200637 54.59 ns/op\nPASS"
  with_suite(script, script, () => {
    result = measure()
    expect result.exit_code == 0 and result.stderr == ""
  })
}

// What a harness's lines are made of, and what comes near to it.
table Piece | text: Str             | has_unit: Bool {
  rust      | "test"                | false
  go        | "BenchmarkX-4"        | false
  word      | "fib"                 | false
  number    | "20"                  | false
  dots      | "..."                 | false
  bench     | "... bench:"          | false
  per_op    | "54.5 ns/op"          | true
  per_iter  | "1,700 ns/iter(+/-5)" | true
  bare_unit | "ns/ops"              | true
  in_word   | "5ns/op"              | false
  near_unit | "ns/it"               | false
}

type Shape = loose | like_rust | like_go
type Pieces = List<Piece> where it.size <= 4

test "a line with a time's unit gives a row or else a warning, and no other line gives either" (
  shape: Shape,
  before: Pieces,
  after: Pieces,
) {
  pieces: List<Piece> = match shape {
    :loose => before + after
    :like_rust => [Piece.rust] + before + [Piece.bench, Piece.per_iter] + after
    :like_go => [Piece.go] + before + [Piece.number, Piece.per_op] + after
  }

  script = times("a=10") + pieces.map(piece => piece.text).join(" ")
  with_suite(script, script, () => {
    result = measure("--min-pairs 1 --max-pairs 1")
    has_row = result.stdout.count("  s/") == 2
    has_unit = pieces.any(piece => piece.has_unit)
    expect result.exit_code == 0 and (has_unit or not has_row)
    expect result.stderr == if has_unit and not has_row { may_be_missing("s") } else { "" }
  })
}

test "each suite is warned of once in a run, whichever side prints the line and however that ends" {
  ending = each("", "\nexit 3", "\nsleep 60", "\nlull-time b")
  stray = "{each("", times("a=10"))}\t7 ns/iter\r{ending}"
  (before, after) = each((stray, times("a=10")), (times("a=10"), stray))
  with_suite(before, after, () => {
    write_file("old/t", before)
    write_file("tree/t", after)
    for _ in 0..2 {
      watcher = start_command("{arguments} --suite s=s --suite t=t --timeout 10s")
      for _ in 0..2 {
        save("tree/note", "{Runs.begun.size}")
        wait(1m)
      }

      expect watcher.stderr() == may_be_missing("s") + may_be_missing("t")
      watcher.signal(:int)
      expect watcher.wait_for_exit(5s) == 130
    }
  })
}

test "a line is warned of even if its pair is discarded, but not if a --bench prints it" {
  with_suite("7 ns/op\nsleep 10|{times("a=10")}", times("a=10"), () => {
    for side in ["old", "tree"] { write_file("{side}/w", "7 ns/op") }
    watcher = start_command("{arguments} --suite s=s -b w=w")
    wait(5s)
    save("tree/side", "c")
    wait(1m)
    discarded = "lull: discarded a pair of s, as \"side\" changed\n"
    expect watcher.stderr() == may_be_missing("s") + discarded
  })
}
