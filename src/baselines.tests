// These tests run the real main on a simulated machine, and look at which baseline it keeps.
import io
import server/scenarios { CommandResult, main_host, run_command, start_command, write_file }
import ./fake_suites { RunLog, Runs, doubled, halved, rows_of, times, with_suite }
import ./machine { link, on_host }

with scenarios, Runs = RunLog {}

fn with_times(scene: fn()) { with_suite(times("a=10"), times("a=20"), scene) }

const usual = "tree --once --quiet 50ms --suite s=s"

fn measure(more: Str = "") -> CommandResult { run_command("{usual} {more}") }

test "the first run pins the tree as the baseline, and later runs keep it" {
  with_times(() => {
    first = measure()
    expect first.stdout.starts_with("baseline ")
    expect rows_of(first.stdout) == ["version is the baseline, so there's nothing to compare"]
    write_file("tree/s", times("a=10"))
    expect rows_of(measure().stdout).has("s/a {halved}, 12 pairs")
  })
}

test "the baseline is pinned without build output, and later options don't alter it" {
  with_times(() => {
    write_file("tree/.gitignore", "*.o")
    for name in ["a.o", "out/a", "notes", "kept~"] { write_file("tree/{name}", "") }
    options = "--build-folder tree/out --ignore notes --ignore !kept~"
    first = measure("{options} {each("", "--baseline tree")}")
    expect first.stdout.ends_with("nothing to compare\n") and measure(options) == first
    expect measure("--ignore s").stdout.lines()[0] == first.stdout.lines()[0]
  })
}

// Gives `folder` the same sources as tree/.
fn write_like_tree(folder: Str) {
  write_file("{folder}/side", "c")
  write_file("{folder}/s", times("a=20"))
}

test "each tree has a baseline of its own, however its path is spelled" {
  with_times(() => {
    _ = measure("--baseline old")
    write_like_tree("other")
    expect run_command("other --once --suite s=s").stdout.ends_with("nothing to compare\n")
    expect run_command("./old/../{usual}").stdout.contains("with 12 earlier pairs")
  })
}

test "a baseline goes by the .gitignore files above its folder, and once it's kept, by none" {
  with_times(() => {
    write_file("repo/.git", "")
    write_file("repo/.gitignore", "*.o")
    write_like_tree("repo/lib")
    write_file("repo/lib/a.o", "")
    first = measure("--baseline repo/lib")
    expect first.stdout.ends_with("nothing to compare\n")

    // Lull's own folder may be in a repository too.
    for folder in ["repo", "/state"] {
      write_file("{folder}/.git", "")
      write_file("{folder}/.gitignore", "s")
    }

    expect measure() == first
  })
}

test "a start that's refused for its report leaves the kept baseline" {
  with_times(() => {
    first = measure("--baseline old")
    expect rows_of(first.stdout)[1] == "s/a {doubled}, 12 pairs"
    on_host(() => io.remove_tree("old"))
    expect measure("--baseline tree --report missing/r").exit_code == 2
    last = measure()
    expect last.stdout.lines()[0] == first.stdout.lines()[0]
    expect rows_of(last.stdout)[..2] == ["version, with 12 earlier pairs", rows_of(first.stdout)[1]]
  })
}

test "a first start that's refused keeps no baseline" {
  with_times(() => {
    expect measure("--baseline old --report missing/r").exit_code == 2
    expect measure().stdout.ends_with("is the baseline, so there's nothing to compare\n")
  })
}

// What the kept baseline has in its file `side`, which tells the folders apart.
fn kept_side() -> Text? {
  folders = main_host().run_function(() => io.list_names("/state/lull") catch _ { [] })
  scenarios.read_file("/state/lull/{try folders.first()}/baseline/side")
}

// `start` is to make tree/ the baseline, in place of old/ or of none.
fn check_start(start: fn(Str) -> CommandResult) {
  (before, option) = each((some("b"), "--baseline tree"), (none, "--baseline tree"), (none, ""))
  with_times(() => {
    if before is not none { _ = measure("--baseline old --min-pairs 1 --max-pairs 1") }
    result = start(option)
    if result.stdout.starts_with("baseline ") {
      expect kept_side() == "c"
    } else {
      expect result.exit_code == 2 and kept_side() == before
    }
  })
}

type Refusal = report_folder | report_in_tree | link_out | watches | closed_output | no_room

test "whatever a start is refused for, the kept baseline stays as it was" {
  refusal = each(Refusal.all)
  check_start(option => {
    var more = ""
    match refusal {
      :report_folder => more = "--report missing/r"
      :report_in_tree => more = "--report tree/r"
      :link_out => link("tree", "far", "/tmp")
      :watches => main_host().edit_disk((edit disk) => { disk.max_watches = 1 })
      :closed_output => {}
      :no_room => main_host().edit_disk((edit disk) => { disk.max_file_size = 0 })
    }

    watcher = start_command("{usual} {option} {more}")
    if refusal is :closed_output { watcher.close_output() }
    expect watcher.wait_for_exit(1m) == 2 and watcher.stdout() == ""
    CommandResult { exit_code: 2 }
  })
}

const max_calls = 400

test "whichever call to the disk fails, the baseline is replaced just if its line is printed" {
  set_time_limit(120s)
  calls = each(0..=max_calls)
  check_start(option => {
    main_host().edit_disk((edit disk) => { disk.failing_calls = [calls] })
    result = measure("{option} --report now.txt")
    if calls == max_calls {
      expect main_host().edit_disk(disk => disk.failing_calls.size) == 1  // So none was left out.
    }

    main_host().edit_disk((edit disk) => { disk.failing_calls = [] })
    result
  })
}

test "the same goes if every sync fails from some point on" {
  syncs = each(0..=20)
  check_start(option => {
    main_host().edit_disk((edit disk) => { disk.syncs_before_failure = syncs })
    result = measure("{option} --report now.txt")
    if syncs == 20 { expect result.exit_code == 0 }  // So none was left out.
    result
  })
}

test "once its line is printed, a new baseline outlasts a failed build or a power cut" {
  with_times(() => {
    write_file("new/side", "n")
    if each(true, false) { _ = measure("--baseline old") }
    watcher = start_command("{usual} --baseline new --build missing")
    while watcher.stdout() == "" { scenarios.wait(1ms) }
    if each(true, false) {
      expect watcher.wait_for_exit(1m) == 2 and watcher.stderr().contains("the baseline's build")
    } else {
      main_host().power_loss()
    }

    expect measure().stdout.lines()[0] == watcher.stdout().lines()[0] and kept_side() == "n"
  })
}
