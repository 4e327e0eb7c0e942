import exec { FakeExec, FakeStreams, Script, Scripts }
import io
import sim
import system { Disks, FakeDisk, FakeLog }
import unix { FakeWatch }
import ./ignoring { Ignored }

with Fs, Disk, Disks, FileInfo, FileControl = FakeDisk.new(),
  Watch = FakeWatch.new(),
  Exec, Scripts = FakeExec.new(),
  Net = FakeStreams.new(),
  Log = FakeLog.new()

fn settled() -> Lookout {
  io.make_folders("tree")
  var watching =
    Lookout.start(lookout.Plan { roots: ["tree"], ignored: Ignored.new([]), markers: "m" })
  watching.settle(1s)
  watching
}

// The baseline takes 30 ms, and the candidate 10 ms. Each prints a time under its own name.
fn plan_with(first: Side, candidate_code: Int = 0) -> Plan {
  Exec.register("sh", Script { steps: [:stdout("lull-time old 0 s"), :sleep(30ms)] }, ["old"])
  Exec.register(
    "sh",
    Script { steps: [:stdout("lull-time new 0 s"), :sleep(10ms)], code: candidate_code },
    ["new"],
  )
  baseline = Job { line: "old", folder: ".", log: "log" }
  Plan { baseline, candidate: Job { ..baseline, line: "new" }, first, timeout: forever }
}

fn suite_outcome(edit watching: Lookout, plan: Plan) -> Attempt<Times> {
  var warnings = Warnings.new()
  outcome = attempt_suite(edit watching, plan, "s", edit warnings)
  expect Log.line never called
  outcome
}

type Kind = bench | suite

// Returns none for a clean pair.
fn loss_of(edit watching: Lookout, plan: Plan, kind: Kind) -> Loss? {
  match kind {
    :bench => if attempt_bench(edit watching, plan) is :lost(loss) { loss } else { none }
    :suite => if suite_outcome(edit watching, plan) is :lost(loss) { loss } else { none }
  }
}

test "each side gets its own timing, whichever goes first" {
  sim.set_max_delay(0ms)
  var watching = settled()
  for count in 0..2 {
    expect attempt_bench(edit watching, plan_with(first_side(count))) == :clean(30_000, 10_000)
  }

  expect Exec.calls.map(call => call[2]).join(" ") == "old new new old"
}

test "each side of a suite gets the times that it printed, whichever goes first" {
  var watching = settled()
  for count in 0..2 {
    expect suite_outcome(edit watching, plan_with(first_side(count))) is :clean(baseline, candidate)
      and baseline.keys() == ["old"]
      and candidate.keys() == ["new"]
  }

  expect Exec.calls.map(call => call[2]).join(" ") == "old new new old"
}

test "a failure names its side" {
  var watching = settled()
  expect loss_of(edit watching, plan_with(each(Side.all), 3), each(Kind.all))
    == :failed(:candidate, "exited with 3")
}

test "a save at any moment of a pair spoils all of it, and hides its failure" {
  var watching = settled()
  (plan, kind) = (plan_with(:baseline, each(0, 3)), each(Kind.all))
  delay = Duration.from_ms(each(0..=40))
  (outcome, _) = tasks.all(
    () => loss_of(edit watching, plan, kind),
    () => {
      _ = tasks.sleep(delay)
      io.open_to_write("tree/a.c", durable: false).close()
    },
  )

  expect outcome == :spoiled
}

test "a save stops the run that's in progress" {
  var watching = settled()
  (plan, kind) = (plan_with(:baseline), each(Kind.all))
  Watch.after(15ms, :written, "tree/a.c")
  expect loss_of(edit watching, plan, kind) == :spoiled
  expect Exec.calls.size == 1 and Exec.signals.has(:term)
}
