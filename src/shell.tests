import exec { FakeExec, FakeStreams, Script, Scripts }
import sim
import system { FakeDisk }

with Fs, Disk, FileInfo, FileControl = FakeDisk.new(),
  Exec, Scripts = FakeExec.new(),
  Net = FakeStreams.new()

fn job_that(script: Script) -> Job {
  Exec.register("sh", script)
  Job { line: "./bench --all", folder: ".", log: "log" }
}

test "a run is timed from its start to its exit" {
  sim.set_max_delay(0ms)
  expect time(job_that(Script { steps: [:sleep(250ms)] }), forever) == :took(250_000)
  expect Exec.calls == [["sh", "-c", "./bench --all"]]
}

test "a build has the lowest priority, and a benchmark keeps the watcher's" {
  job = job_that(Script {})
  _ = build(job)
  _ = time(job, forever)
  expect Exec.start_settings.map(start => start.priority) == [19, none]
}

test "a run that fails gives no timing" {
  expect build(job_that(Script { code: 2 })) == :failed("exited with 2")
}

test "a build may take as long as it needs" {
  // The fake's wait times out by itself after a day.
  expect build(job_that(Script { steps: [:sleep(23h)] })) is :took(_)
}

test "a run that takes too long is stopped, even if it ignores SIGTERM" {
  job = job_that(Script { steps: [:sleep(1h)], ignores_signals: true })
  expect time(job, 5s) == :failed("ran for over 5s")
  expect Exec.signals.has(:kill)
}

test "a canceled run is stopped, and isn't a failure" {
  job = job_that(Script { steps: [:sleep(1h)] })
  expect tasks.cancel_when(() => time(job, 5s), () => { _ = tasks.sleep(1s) }) == :canceled
  expect Exec.signals.has(:term)
}
