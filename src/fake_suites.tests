// Helpers for the tests that run the real main on a simulated machine, with scripted suites.
import io
import tasks
import ./machine { with_machine }

pub port Runs {
  // Returns how many times the command had been started on that side.
  note(command: Text, side: Text) -> Size
}

pub shared type RunLog { pub begun: List<(Text, Text)> = [] }

pub RunLog is Runs {
  fn note(edit self, command: Text, side: Text) -> Size {
    earlier = @begun.count(run => run == (command, side))
    @begun.push((command, side))
    earlier
  }
}

// Stands in for sh. A command names a file, which has a script for each run, parted by "|" and
// taken in turn. A script's lines are printed, except for "sleep SECONDS" and "exit CODE".
fn fake_shell(_program: Str) -> u8 {
  {
    command = "{Env.args()[1]}"
    scripts = io.read_text("./{command}").split('|').map(script => "{script}")
    script = scripts[Runs.note(command, io.read_text("side")) % scripts.size]
    for at, line in script.lines() {
      if line.strip_prefix("exit ")?.to_int() is some(code) { return u8(code) }
      if line.strip_prefix("sleep ")?.to_int() is some(seconds) {
        if tasks.sleep(1s * seconds) is not :woke { return 4 }
      } else {
        io.write_stdout(if at == 0 { line } else { "\n{line}" })
      }
    }

    0
  } catch _ {
    5
  }
}

// Each word such as a=10 stands for the line "lull-time a 10 ms".
pub fn times(words: Str) -> Text {
  words.words().map(word => "lull-time {word.replace("=", " ")} ms\n").join("")
}

// The command `s` has these scripts.
pub fn with_suite(baseline: Str, candidate: Str, scene: fn()) {
  with_machine(
    [("old/side", "b"), ("old/s", baseline), ("tree/side", "c"), ("tree/s", candidate)],
    fake_shell,
    scene,
  )
}

// The lines after the baseline's, without their digests and their padding.
pub fn rows_of(output: Str) -> List<Text> {
  output.lines()[1..].map(line => {
    if line.starts_with("version ") {
      "version{line["version 12345678".size..]}"
    } else {
      line.words().list().join(" ")
    }
  })
}

pub const doubled = "slower +100.00% (+100.00% to +100.00%)"
pub const halved = "faster -50.00% (-50.00% to -50.00%)"
pub const level = "undecided +0.00% (+0.00% to +0.00%)"
