// Lays out what the user is shown, at the terminal and in the report.
import io
import ./lookout { Lookout }
import ./report { Report }
import ./series { Series, Stage }
import ./sources { Version }
import ./trials { Trial }
import ./verdicts { Policy }
import ./warnings { Warnings }

pub type Display { baseline_line: Text, report: Report?, pub warnings: Warnings }

// Starts any report with the baseline's line, and fails if that can't be written.
pub fn Display.start(baseline: Version, take report: Report?, edit lookout: Lookout) -> Display {
  baseline_line = "baseline {baseline.short()}"
  if report is some(kept) {
    kept.write([baseline_line])
    lookout.overlook_report(kept.file)
  }

  Display { baseline_line, report, warnings: Warnings.new() }
}

pub fn Display.print_baseline(self) { say(@baseline_line) }

// Call this before a row is printed, so that whoever sees it there finds it in the file too.
pub fn Display.update_report(edit self, trial: Trial, policy: Policy, edit lookout: Lookout) {
  edit kept = @report else return
  kept.update([@baseline_line] + report_lines(trial, policy))
  lookout.overlook_report(kept.file)
}

// The version's line, and all that the report has under it.
fn report_lines(trial: Trial, policy: Policy) -> List<Text> {
  // Every row under that line is of pairs that were timed for that version.
  claim result.size > 0 and result[0] == version_line(trial)
  claim before Series.report_lines(series, _, _) { series.pool.candidate == trial.version }

  if trial.copies.failure() is some(line) { return [version_line(trial), line] }
  width = name_width(trial)
  [version_line(trial)]
    + row_order(trial).flat_map(at => trial.series[at].report_lines(policy, width))
}

// Prints the version's line, and the rows that its earlier pairs have earned.
pub fn print_version(trial: Trial, policy: Policy) {
  say(version_line(trial))
  for at in row_order(trial) { print_rows(trial, at, Map(), policy) }
}

// Prints the rows of one series that have moved on from their `earlier` stages.
pub fn print_rows(trial: Trial, at: Size, earlier: Map<Text, Stage>, policy: Policy) {
  for line in trial.series[at].terminal_lines(earlier, policy, name_width(trial)) { say(line) }
}

fn version_line(trial: Trial) -> Text { "version {trial.version.short()}{trial.note}" }

// Each --bench keeps its place on the command line. The suites follow, in their rows' order.
fn row_order(trial: Trial) -> List<Int> {
  all = trial.series
  List
    .filled_by(all.size, at => at)
    .sorted_by(at => if all[at].pairs is :suite(_) { "{all[at].name}/" } else { "" })
}

fn name_width(trial: Trial) -> Int { trial.series.map(series => series.name_width()).max() else 0 }

pub fn error_line<E: Shown>(failure: E) -> Text { "lull: {failure}" }

pub fn say(line: Str) { io.write_stdout("{line}\n") }
