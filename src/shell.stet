// Runs the user's shell lines, and times them.
import error
import exec
import file_details
import io
import net
import system
import tasks
import ./printed { Times }
import ./verdicts { Micros }

pub data Job { line: Text, folder: Path, log: Path }

// `failed` holds words that can follow the command's name, such as "exited with 2".
pub type Outcome<T> = done(T) | failed(Text) | canceled

// A stray time is warned of however the run ended, so it's kept apart from the outcome.
pub data SuiteRun { outcome: Outcome<Times>, has_stray_time: Bool }

// How long a command has to clean up, between SIGTERM and SIGKILL.
pub const grace = 1s

// A build gives way to the user's own work, and all that it prints goes to the log.
pub fn build(job: Job) -> Outcome<Micros> {
  claim before exec.start(_, start) { start.priority == 19 }
  claim if succeeds and result is :done(_) { ran_to_its_end() }

  options = exec.Start { output: :file(job.log, :append), error: :same_as_output, priority: 19 }
  run(job, options, forever, _ => {})
}

// A benchmark's output is discarded, so that the disk doesn't slow it. Its errors go to the log.
pub fn time(job: Job, timeout: Duration) -> Outcome<Micros> {
  claim before exec.start(_, start) { start.priority is none }
  claim if succeeds and result is :done(_) { ran_to_its_end() }

  run(job, exec.Start { output: :discard, error: :file(job.log, :append) }, timeout, _ => {})
}

// A suite's output comes through a pipe, since `> /dev/stdout` would empty a file. It goes to the
// log too, along with the errors.
pub fn run_suite(job: Job, timeout: Duration) -> SuiteRun {
  claim before exec.start(_, start) { start.priority is none }
  claim if succeeds and result.outcome is :done(_) { ran_to_its_end() }

  var reader = printed.Reader.new()
  options = exec.Start { output: :pipe, error: :file(job.log, :append) }
  ending = run(job, options, timeout, chunk => reader.add(chunk))
  reading = reader.finish()
  has_stray_time = reading.has_stray_time
  outcome: Outcome<Times> = match ending {
    :done(_) => :done(reading.times()) catch problem { :failed(problem.reason) }
    :failed(reason) => :failed(reason)
    :canceled => :canceled
  }

  SuiteRun { outcome, has_stray_time }
}

// Only such a command gives a timing. One that's told to stop may exit with 0 too.
spec fn ran_to_its_end() -> Bool {
  exec.wait_for_end returned :exited(0) and exec.stop never called
}

fn run(job: Job, options: exec.Start, timeout: Duration, on_output: fn([u8])) -> Outcome<Micros> {
  claim if succeeds and result is :done(_) { ran_to_its_end() }
  claim before exec.start(_, start) { start.priority == options.priority }

  // Emptying the log here keeps the cost of that out of the timing.
  io.open_to_write(job.log, durable: false).resize(0) catch io.Error { reason: :canceled, .. } {
    return :canceled
  }

  start = exec.Start {
    ..options,
    folder: job.folder.any_links(),
    // In a tree, whatever the command leaves running is killed, and can't disturb the next one.
    group: :tree(0s),
    // With any of these, Cargo would build both sides in one place, which is the user's own.
    settings: [
      exec.unset("CARGO_TARGET_DIR"),
      exec.unset("CARGO_BUILD_TARGET_DIR"),
      exec.unset("CARGO_BUILD_BUILD_DIR"),
    ],
  }

  started_at = Clock.monotonic_micros()
  child = match exec.start(exec.any_program("sh", ["-c", job.line]), start) {
    :started(child) => child
    :not_runnable => fail error.other("can't start sh")
    :failed(:canceled) => return :canceled
    :failed(reason) => fail error.other("can't start sh in {job.folder.display()}: {reason}")
  }

  ending = tasks.limit_waits(timeout, () => {
    // Output that was cut short doesn't count, even if the command has exited meanwhile.
    if Exec.stream(child, :output) is some(pipe) and not read_to_end(pipe, job.log, on_output) {
      return :timed_out
    }

    exec.wait_for_end(child)
  })

  elapsed = Clock.monotonic_micros() - started_at
  match ending {
    // The clock counts whole microseconds, so less than one counts as one.
    :exited(0) => :done(max(elapsed, 1))
    :exited(code) => :failed("exited with {code}")
    :killed(signal) => :failed("was killed by signal {signal}")
    :timed_out => {
      _ = exec.stop(child, :term, grace)
      if tasks.is_canceled() { :canceled } else { :failed("ran for over {timeout}") }
    }
    :gone => panic("nothing else waits for the child")
  }
}

// Returns false if the wait was cut short first.
fn read_to_end(pipe: net.Conn, log: Path, on_output: fn([u8])) -> Bool {
  {
    while pipe.next() is some(chunk) {
      file_details.append(log, chunk, 0o666)
      on_output(chunk)
    }

    true
  } catch e {
    if not tasks.is_canceled() { fail e }
    false
  }
}
