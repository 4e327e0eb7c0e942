// These tests put the real main through histories of edits, builds and restarts. Then they compare
// the samples that it saved with what really ran, and with what the user did meanwhile.
import file_details
import io
import json
import sim
import system
import tasks
import server/scenarios { HostProcess, main_host, run_command, start_command, wait, write_file }
import ./links { make_link }
import ./machine { on_host, save, with_machine }
import ./sources

// The file `code` in each tree holds one of these names. The baseline's is `original`.
table Code | benchmark_time: Duration | verdict: Str {
  original | 2s                       | "nothing to compare"
  quick    | 1s                       | "faster"
  slow     | 4s                       | "slower"
}

// A benchmark that ran to its end. `was_built` says whether the build of its copy did too, and
// `found` has the numbers of the runs whose leavings were there.
data Run {
  number: Size,
  code: Code,
  was_built: Bool,
  found: Text,
  took: Duration,
  started: Moment,
  ended: Moment,
}

port Runs {
  next_number() -> Size
  note(run: Run)
}

shared type RunLog { begun: Size = 0, finished: List<Run> = [] }

RunLog is Runs {
  fn next_number(edit self) -> Size {
    @begun += 1
    @begun
  }

  fn note(edit self, run: Run) { @finished.push(run) }
}

with scenarios, Runs = RunLog {}

// Each benchmark takes a millisecond longer than the last, so a timing tells which run it's of.
// It prints that time too, under two names, for when it's run as a suite. The command "fail CODE"
// fails for that code, once it has left its number like any other.
fn fake_shell(_program: Str) -> u8 {
  {
    code = Code.from_name(io.read_text("code")) else return 3
    if Env.args()[1] == "make" {
      if tasks.sleep(5s) is not :woke { return 4 }
      io.save("built", code.name, durable: false)
    } else {
      (started, was_built, number) = (Clock.now(), io.exists("built"), Runs.next_number())
      found = io.read_text("leavings") catch io.Error { reason: :missing, .. } { "" }
      file_details.append("leavings", "{number} ", 0o666)
      if Env.args()[1] == "fail {code.name}" { return 6 }

      took = code.benchmark_time + 1ms * number
      io.write_stdout("lull-time a {took.ms()} ms\n")
      if tasks.sleep(took) is not :woke { return 4 }
      io.write_stdout("lull-time b {took.ms()} ms\n")
      Runs.note(Run { number, code, was_built, found, took, started, ended: Clock.now() })
    }

    0
  } catch _ {
    5
  }
}

fn with_tree(scene: fn()) {
  with_machine(
    [("tree/code", "quick"), ("old/code", "original"), ("out/a.o", "")],
    fake_shell,
    scene,
  )
}

// The option that the benchmark is given by.
type Kind = bench | suite

fn arguments(kind: Kind) -> Text {
  "tree --baseline old --build make --build-folder out --{kind.name} bench=bench"
}

data SavedPair { baseline_micros: Int, candidate_micros: Int }

SavedPair is json.Json

// The pairs in each file of samples. A line that a crash has torn isn't one.
fn saved_pools() -> List<List<SavedPair>> { on_host(() => read_pools()) }

fn read_pools() -> List<List<SavedPair>> {
  folder: Path = "/state/lull/{io.list_names("/state/lull")[0]}/samples"
  io.list_names(folder).map(name => {
    io.read("{folder}/{name}")
      .utf8_lossy()
      .lines()
      .filter_map(line => json.try_decode<SavedPair>(line) else read_suite_pair(line))
  })
}

data SavedSuitePair { baseline: Map<Text, SavedTime>, candidate: Map<Text, SavedTime> }
data SavedTime { once: i128 }

SavedSuitePair is json.Json

fn read_suite_pair(line: Str) -> SavedPair? {
  saved = try json.try_decode<SavedSuitePair>(try line.cut(' ').1)
  micros = [saved.baseline, saved.candidate].map(times => {
    // It's kept for both of its benchmarks, from the same run.
    expect times.size == 2 and times.get("a") == times.get("b")
    Int(times.values()[0].once / 1_000_000_000_000_000)
  })

  SavedPair { baseline_micros: micros[0], candidate_micros: micros[1] }
}

fn position_of_run(micros: Int) -> Size {
  Runs.finished.find_where(run => run.took.micros() == micros) else panic("no run took {micros} µs")
}

// Checks every saved pair, and returns how many there are for each version.
fn check_samples(activity: [Moment]) -> Map<Code, Int> {
  var counts = Map<Code, Int>(), used = Set<Size>()
  for pool in saved_pools().filter(pool => not pool.is_empty()) {
    code = Runs.finished[position_of_run(pool[0].candidate_micros)].code
    expect code != :original and not counts.has(code)
    counts[code] = pool.size
    for turn, pair in pool {
      (b, c) = (position_of_run(pair.baseline_micros), position_of_run(pair.candidate_micros))
      expect Runs.finished[b].code == :original and Runs.finished[c].code == code
      expect Runs.finished[b].was_built and Runs.finished[c].was_built
      expect c - b == if turn % 2 == 0 { 1 } else { -1 }
      expect not used.has(b) and not used.has(c)
      used.extend([b, c])

      // Nothing happened during the pair, or in the quiet spell before it.
      (started, ended) = (Runs.finished[min(b, c)].started, Runs.finished[max(b, c)].ended)
      expect not activity.any(time => started - 2s < time <= ended)
      check_leavings(pair, if turn > 0 { pool[turn - 1] } else { none })
    }
  }

  counts
}

fn SavedPair.runs(self) -> List<Run> {
  [@baseline_micros, @candidate_micros].map(micros => Runs.finished[position_of_run(micros)])
}

// Both copies held no leavings, or else just what the version's `previous` clean pair found and
// left.
fn check_leavings(pair: SavedPair, previous: SavedPair?) {
  found = pair.runs().map(run => run.found)
  expect found == ["", ""]
    or (previous is some(last) and found == last.runs().map(run => "{run.found}{run.number} "))
}

type Action = save(Code) | build | interrupt | kill | cut_power
data Step { after_tenths: Tenths, action: Action }
type Tenths = Int where 0 <= it <= 300
type History = List<Step> where it.size <= 8

// The report is in the build folder, where its writes would spoil pairs if they counted.
const report_option = "--report out/now.txt"

fn digest_of(code: Code) -> Text {
  write_file("sample/code", code.name)
  on_host(() => sources.scan("sample", :everything).version().short())
}

// Checks that the report is whole, and that its rows count the pairs that were saved for the
// version that it names, or up to `lag` fewer. Returns that version.
fn check_report(kind: Kind, lag: Size, with_faults: Bool = false) -> Code? {
  text = try scenarios.read_file("out/now.txt")
  lines = text.lines()
  expect text.ends_with("\n") and lines[0] == "baseline {digest_of(:original)}"
  heading = try lines.get(1)
  code = Code.all.first_where(code => heading.starts_with("version {digest_of(code)}"))
    else panic("no such version: {heading}")
  if code == :original {
    expect lines.size == 2
    return code
  }

  if with_faults and lines[2..] is [line] and is_failure_of(line, code) { return code }
  saved = check_samples([]).get(code) else 0

  // A pair that has only just ended may have been saved since the report was written, or read.
  has_just_run = Runs.finished.last() is some(run) and Clock.now() - run.ended < 200ms
  behind = max(lag, if has_just_run { 1 } else { 0 })
  expect any count in max(saved - behind, 0)..=saved { are_rows_of(lines[2..], kind, code, count) }
  code
}

// A fault may fail this version's copy or its build, whose line then takes the place of the rows.
fn is_failure_of(line: Str, code: Code) -> Bool {
  line.starts_with("lull: \"tree")
    or (line.starts_with("lull: ") and line.contains("/builds/{digest_of(code)}"))
    or (line.starts_with("lull: \"/state/") and line.contains("/builds\": "))
    or (line.starts_with("  the build ") and line.ends_with("/logs/build.log"))
}

fn are_rows_of(lines: [Str], kind: Kind, code: Code, pair_count: Int) -> Bool {
  names: List<Text> = match kind {
    :bench => ["bench"]
    :suite => if pair_count == 0 { [] } else { ["bench/a", "bench/b"] }
  }

  verdict = if pair_count == 12 { "{code.verdict}" } else { "undecided" }
  closing_lines = if kind is :suite and pair_count == 12 { 1 } else { 0 }
  lines.size == names.size + closing_lines and every at, name in names {
    lines[at].starts_with("  {name}  {verdict}") and lines[at].contains(" {pair_count} pair")
  }
}

fn check_history(kind: Kind, history: [Step], has_report: Bool = false) {
  command = "{arguments(kind)} {if has_report { report_option } else { "" }}"
  with_tree(() => {
    var watcher = start_command(command), code = Code.quick, activity = List<Moment>()
    for step in history {
      wait(100ms * step.after_tenths)
      if has_report { _ = check_report(kind, lag: 0) }

      if step.action is :save(_) | :build { activity.push(Clock.now()) }
      match step.action {
        :save(edited) => {
          code = edited
          save("tree/code", code.name)
        }
        :build => save("out/a.o", "")
        :interrupt => {
          watcher.signal(:int)
          expect watcher.wait_for_exit(5s) == 130
        }
        :kill => main_host().kill()
        :cut_power => main_host().power_loss()
      }

      if step.action is :interrupt | :kill | :cut_power { watcher = start_command(command) }
    }

    wait(3m)
    counts = check_samples(activity)
    if has_report { expect check_report(kind, lag: 0) == code }

    // The last version has its verdict, and no version was measured again after it had one.
    expect watcher.exit_code() is none
    verdict = if kind is :suite and code != :original {
      "2 {code.verdict}"
    } else {
      "{code.verdict}"
    }

    expect watcher.stdout().lines().last() is some(line) and line.contains(verdict)
    expect code == :original or counts.get(code) == 12
    expect counts.values().all(count => count <= 12)

    // Each step costs at most the pair in progress.
    expect Runs.begun <= 2 * (counts.values().sum() + history.size)
  })
}

test "whatever the user does, just the clean pairs are kept, each with its version" (
  history: History,
) {
  check_history(:bench, history)
}

test "the same goes for a suite's pairs" (history: History) { check_history(:suite, history) }

test "whatever the user does, the report has the rows of the version that it names" (
  kind: Kind,
  history: History,
) {
  check_history(kind, history, has_report: true)
}

test "the report may be read just as a pair is being saved" {
  builds = [Step { after_tenths: 100, action: :build }, Step { after_tenths: 272, action: :build }]
  stops = [Step { after_tenths: 1, action: :interrupt }, Step { after_tenths: 281, action: :kill }]
  check_history(each(Kind.all), each(builds, stops), has_report: true)
}

test "an edit and its undoing may come at any stage of the work" {
  // By 14 s both sides are built, and by 20 s there are two pairs.
  check_history(each(Kind.all), [
    Step { after_tenths: 15 * each(0..=14), action: :save(each(:slow, :original)) },
    Step { after_tenths: each(10, 30, 200), action: :save(:quick) },
  ])
}

test "a failed pair leaves nothing for a later one, and clean pairs' leavings carry over" {
  failing = "--{each(Kind.all).name} 'failing=fail {each("original", "quick")}'"
  with_tree(() => {
    expect run_command("{arguments(each(Kind.all))} {failing} --once").exit_code == 1
    expect check_samples([]).values() == [12]
    expect Runs.finished.last() is some(run) and run.found.count(" ") >= 10
  })
}

const max_operations = 500
const max_report_operations = 900

test "a save between any two file operations fails nothing, and mixes no versions" {
  with_tree(() => {
    one_pair = "{arguments(:bench)} --once --min-pairs 1 --max-pairs 1"
    operation = each(1..=max_operations)
    (result, was_saved) = sim.pause_at_file_operation(
      operation,
      1m,
      () => run_command(one_pair),
      _ => {
        save("tree/code", "slow")
        true
      },
    )

    if operation == max_operations { expect was_saved is none }  // So none was left out.
    expect result.exit_code == 0
    expect result.stderr.lines().all(line => line.contains("discarded a pair"))
    expect check_samples([]).values() == [1]
  })
}

// Without the timeout, a benchmark that hangs for a while would rightly be timed with its hang.
fn two_pairs(kind: Kind) -> Text {
  "{arguments(kind)} --once --timeout 1m --min-pairs 2 --max-pairs 2"
}

fn check_next_run(kind: Kind) {
  result = run_command(two_pairs(kind))
  ending = match kind {
    :bench => "2 pairs, out of runs\n"
    :suite => "a  undecided  2 pairs, out of runs\n  bench/b  undecided  2 pairs, out of runs\n  bench: 0 faster, 0 slower, 2 undecided\n"
  }

  expect result.exit_code == 0 and result.stdout.ends_with(ending)
  expect check_samples([]).get(:quick) == 2
}

test "after a crash or a failing disk, the next run ends up with sound samples" {
  set_time_limit(120s)
  with_tree(() => {
    _ = simulate(() => run_command(two_pairs(:bench)))
    check_next_run(:bench)
  })
}

test "after a crash or a failing disk, a suite's pair is kept for all of its benchmarks or for none" {
  set_time_limit(120s)
  with_tree(() => {
    _ = simulate(() => run_command(two_pairs(:suite)))
    check_next_run(:suite)
  })
}

test "after a crash or a failing disk, the report is whole" {
  set_time_limit(120s)
  with_tree(() => {
    _ = simulate(() => run_command("{two_pairs(:bench)} {report_option}"))

    // Any write but the first may have failed.
    _ = check_report(:bench, lag: 2, with_faults: true)
  })
}

test "a read between any two file operations finds the report whole, as one version follows another" {
  set_time_limit(120s)
  with_tree(() => {
    operation = each(1..=max_report_operations)
    (_, was_read) = sim.pause_at_file_operation(
      operation,
      1m,
      () => {
        _ = start_command("{arguments(:bench)} {report_option} --min-pairs 1 --max-pairs 1")
        wait(30s)
        write_file("tree/code", "slow")
        save("out/a.o", "")
        wait(30s)
      },
      _ => {
        _ = check_report(:bench, lag: 1)
        true
      },
    )

    if operation == max_report_operations { expect was_read is none }  // So none was left out.
  })
}

test "a pair that could be neither synced nor taken back doesn't cost the later ones" {
  with_tree(() => {
    first = simulate(
      replay: "error(Disk.sync_yielding, 20, failed(other)), error(Disk.size, 4, failed(other)), late_power_loss(after_failed_sync, 1)",
      () => run_command(two_pairs(:bench)),
    )

    expect first.exit_code == 2 and first.stderr.contains("/samples/")
    check_next_run(:bench)
  })
}

// What a build tool may put in place of a folder of its own.
type Replacement = link_out | link_to_itself | file | nothing

fn replace_folder(replacement: Replacement) {
  io.remove_tree("out/lib")
  match replacement {
    :link_out => make_link("out", "lib", "/tmp")
    :link_to_itself => make_link("out", "lib", "lib")
    :file => io.save("out/lib", "")
    :nothing => {}
  }
}

test "a folder that's replaced between any two file operations doesn't stop lull" {
  set_time_limit(120s)
  with_tree(() => {
    write_file("out/lib/deep/a.o", "")
    (replacement, operation) = (each(Replacement.all), each(1..=max_operations))
    (result, was_replaced) = sim.pause_at_file_operation(
      operation,
      1m,
      () => run_command("{arguments(:bench)} --once --min-pairs 1 --max-pairs 1"),
      _ => on_host(() => replace_folder(replacement)),
    )

    if operation == max_operations { expect was_replaced is none }  // So none was left out.
    expect result.exit_code == 0
    expect check_samples([]).values() == [1]
  })
}
