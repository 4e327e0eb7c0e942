import exec { FakeExec, FakeStreams, Script, Scripts }
import sim
import system { FakeDisk }

with Fs, Disk, FileInfo, FileControl = FakeDisk.new(),
  Exec, Scripts = FakeExec.new(),
  Net = FakeStreams.new()

fn job_that(script: Script) -> Job {
  Exec.register("sh", script)
  Job { line: "./bench --all", folder: ".", log: "log" }
}

test "a run is timed from its start to its exit" {
  sim.set_max_delay(0ms)
  expect time(job_that(Script { steps: [:sleep(250ms)] }), forever) == :done(250_000)
  expect Exec.calls == [["sh", "-c", "./bench --all"]]
}

test "a build has the lowest priority, and a benchmark keeps the watcher's" {
  job = job_that(Script {})
  _ = build(job)
  _ = time(job, forever)
  expect Exec.start_settings.map(start => start.priority) == [19, none]
}

test "a run that fails gives no timing" {
  expect build(job_that(Script { code: 2 })) == :failed("exited with 2")
}

test "a build may take as long as it needs" {
  // The fake's wait times out by itself after a day.
  expect build(job_that(Script { steps: [:sleep(23h)] })) is :done(_)
}

test "a run that takes too long is stopped, even if it ignores SIGTERM" {
  job = job_that(Script { steps: [:sleep(1h)], ignores_signals: true })
  expect time(job, 5s) == :failed("ran for over 5s")
  expect Exec.signals.has(:kill)
}

test "a canceled run is stopped, and isn't a failure" {
  job = job_that(Script { steps: [:sleep(1h)] })
  expect tasks.cancel_when(() => time(job, 5s), () => { _ = tasks.sleep(1s) }) == :canceled
  expect Exec.signals.has(:term)
}

fn suite_outcome(job: Job, timeout: Duration) -> Outcome<Times> {
  suite_run = run_suite(job, timeout)
  expect not suite_run.has_stray_time
  suite_run.outcome
}

test "a suite's times come from its output alone, which goes to its log too" {
  steps: List<exec.ScriptStep> = [
    :stdout("lull-time a"),
    :sleep(1s),
    :stderr("lull-time b 1 s\n"),
    :stdout(" 0 s"),
  ]
  expect suite_outcome(job_that(Script { steps }), forever)
    == :done(Map.of_pairs([("a", :too_short)]))
  expect io.read_text("log") == "lull-time a 0 s"

  // The fake writes to no file, so the log's errors are left to test/suites.sh.
  expect Exec.start_settings[0].error is :file(_, :append)
    and Exec.start_settings[0].priority is none
}

test "a suite fails for how it ended, and otherwise for what it printed" {
  (output, code, reason) = each(
    (each("lull-time a 1 s", "PASS", "lull-time"), 3, "exited with 3"),
    (each("", "PASS"), 0, "printed no times"),
    ("lull-time a 1 s\nlull-time b 2,5 ms", 0, "printed a bad time"),
  )

  expect suite_outcome(job_that(Script { steps: [:stdout(output)], code }), forever)
    == :failed(reason)
  expect io.read_text("log") == output
}

test "a suite that's stopped gives no times, whatever it has printed" {
  job = job_that(Script { steps: [:stdout("lull-time a 1 s\n"), :sleep(1h)] })
  if each(true, false) {
    expect suite_outcome(job, 5s) == :failed("ran for over 5s")
  } else {
    expect tasks.cancel_when(() => suite_outcome(job, 5s), () => { _ = tasks.sleep(1s) })
      == :canceled
  }

  expect Exec.signals.has(:term) and io.read_text("log") == "lull-time a 1 s\n"
}
