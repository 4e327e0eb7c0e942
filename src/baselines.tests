// These tests run the real main on a simulated machine, and look at which baseline it keeps.
import io
import server/scenarios { CommandResult, main_host, run_command }
import ./suite_runs { RunLog, Runs, doubled, rows_of, times, with_suite }

with scenarios, Runs = RunLog {}

fn with_times(scene: fn()) { with_suite(times("a=10"), times("a=20"), scene) }

const usual = "tree --once --quiet 50ms --suite s=s"

fn measure(more: Str = "") -> CommandResult { run_command("{usual} {more}") }

fn on_host(work: fn() fails io.Error) {
  main_host().run_function(() => work() catch e { panic("{e}") })
}

test "a start that's refused for its report leaves the kept baseline" {
  with_times(() => {
    first = measure("--baseline old")
    expect rows_of(first.stdout)[1] == "s/a {doubled}, 12 pairs"
    on_host(() => io.remove_tree("old"))
    expect measure("--baseline tree --report missing/r").exit_code == 2
    last = measure()
    expect last.stdout.lines()[0] == first.stdout.lines()[0]
    expect rows_of(last.stdout)[..2] == ["version, with 12 earlier pairs", rows_of(first.stdout)[1]]
  })
}

test "a first start that's refused keeps no baseline" {
  with_times(() => {
    expect measure("--baseline old --report missing/r").exit_code == 2
    expect measure().stdout.ends_with("is the baseline, so there's nothing to compare\n")
  })
}
