// lull [TREE] --build COMMAND --bench NAME=COMMAND... --suite NAME=COMMAND...
//
// Reads the command line, and starts a session.
import cli
import error
import exec
import io
import sockets
import system
import tasks
import ./build_folders
import ./display
import ./ignoring { Ignored }
import ./lookout { Lookout }
import ./measuring
import ./report { Report }
import ./samples
import ./session { Session }
import ./setups { Command, Settings, Setup }
import ./shell
import ./sources
import ./verdicts { PairCount, Percent, Policy }
import ./workspace { Workspace }

// There's no way around the claims on these functions.
claim never uses shell.time except [measuring.add_pair]
claim never uses shell.run_suite except [measuring.add_pair]
claim never uses samples.add except [measuring.add_pair]
claim never uses samples.add_suite_pair except [measuring.add_pair]
claim never uses measuring.add_pair except [session.Session.use_quiet_spell]
claim never uses report.Report.update except [display.Display.update_report]
claim never uses samples.load except [measuring.load_bench]
claim never uses samples.load_suite_pairs except [measuring.load_suite]

// A build may leave folders that a plain removal fails on.
claim never uses io.remove_tree except [sources.remove_copy]

// Every command is started as a tree, whose processes all end with it, or with this program.
claim before exec.start(_, start) { start.group is :tree(wait) and wait == 0s }
claim never uses programs except [shell.run]

// No command gets the variables that would have Cargo build both sides where the user builds.
// They're all that's changed in its environment.
claim before exec.start(_, start) {
  start.settings == [
    exec.unset("CARGO_TARGET_DIR"),
    exec.unset("CARGO_BUILD_TARGET_DIR"),
    exec.unset("CARGO_BUILD_BUILD_DIR"),
  ]
    and start.env.is_empty()
    and start.inherits
    and start.overrides is none
}

// Times the code that you save against a baseline, whenever your tree goes quiet.
data Options {
  tree: cli.File?,               // the sources, if not in this folder
  benchmarks: Benchmarks,        // a shell line to time, at the top of each copy
  suites: Benchmarks,            // a shell line that prints the times of its own benchmarks
  build: Text?,                  // a shell line that builds a copy
  baseline: cli.File?,           // make this folder's sources the baseline from now on
  build_folder: List<cli.File>,  // where you build, if .gitignore doesn't list it
  ignore: List<Text>,            // neither copy nor watch these, written as in .gitignore
  quiet: Wait = 2s,              // how long nothing has to happen before work starts
  min_pairs: PairCount = 12,     // give no verdict before this many clean pairs
  max_pairs: PairCount = 200,    // give up on a verdict after this many
  margin: Percent = 2,           // give no verdict for a change of up to this many percent
  timeout: Wait?,                // fail a benchmark that runs for longer than this
  report: cli.File?,             // keep the latest results in this file, outside the tree
  once: Bool,                    // exit when the tree has been measured
}
  where min_pairs <= max_pairs, "--min-pairs is above --max-pairs",
    benchmarks.size + suites.size > 0, "--bench or --suite is needed",
    not suites.any(suite => benchmarks.any(bench => bench.0 == suite.0)),
    "a --bench and a --suite have the same name",
    not suites.any(suite => benchmarks.any(bench => bench.1 == suite.1)),
    "a --bench and a --suite have the same command"

Options is cli.Cli {
  tree as "TREE"
  benchmarks as "-b --bench NAME=COMMAND"
  suites as "--suite NAME=COMMAND"
  build as "--build COMMAND"
  baseline as "--baseline FOLDER"
  build_folder as "--build-folder FOLDER"
  ignore as "--ignore PATTERN"
  report as "--report FILE"
}

type Wait = Duration where it > 0s, "has to be more than 0s"

// Samples are pooled by the command, so two benchmarks with one would count each other's pairs.
type Benchmarks = List<(Text, Text)>
  where it.all(((name, _)) => is_name(name)), "needs a name of letters, digits, -, _ and .",
    Set.of(it.map(((name, _)) => name)).size == it.size, "needs a different name each time",
    Set.of(it.map(((_, line)) => line)).size == it.size, "needs a different command each time"

// A name goes into the report, and into the name of a log file.
fn is_name(text: Str) -> Bool {
  text.size > 0 and text.bytes.all(byte => byte.is_letter() or byte.is_digit() or "-_.".has(byte))
}

fn watch(options: Options) -> session.Ending {
  // Every judgment goes by the limits that the user chose.
  claim before verdicts.judge(_, policy) {
    policy.min_pairs == options.min_pairs
      and policy.max_pairs == options.max_pairs
      and policy.margin == options.margin
  }

  tree = options.tree?.path() else "."
  ignored = Ignored.new(options.ignore, ignoring.own_output(tree))
  folders = options.build_folder.map(folder => folder.setting())
  folder_names = build_folders.names_in(tree, folders)

  // Even a build folder in the tree is a root, since it may later be a link to somewhere else.
  var roots: List<Path> = [tree]
  roots.extend(options.build_folder.map(folder => folder.path()))
  state = workspace.folder_for(tree)
  if roots.any(root => io.is_within(state, root)) {
    fail error.other("{state.display()} would be watched; set XDG_STATE_HOME to somewhere else")
  }

  report_file = options.report.map(file => Report.new(file.path(), tree))
  space = Workspace.open(state)
  io.sync_parent(workspace.home())  // The run that made it may have ended before it could do this.
  pinned = if options.baseline is none { space.pinned_baseline() } else { none }
  draft = if options.baseline is some(folder) {
    // The report has the baseline's digest, so as one of its sources it would change it on every
    // run.
    var left_out = ignored
    if report_file is some(kept)
        and ignoring.real_name_from(folder.path(), kept.file) is some(name) {
      left_out.set_report(name)
    }

    some(space.draft_baseline(folder.path(), :sources(left_out, folder_names)))
  } else if pinned is none {
    some(space.draft_baseline(tree, :sources(ignored, folder_names)))
  } else {
    none
  }

  baseline = draft?.snapshot else pinned else panic("there's one or the other")

  settings = Settings {
    tree,
    ignored,
    build_folders: folders,
    build_line: options.build,
    benchmarks: options.benchmarks.map(((name, line)) => Command { name, line }),
    suites: options.suites.map(((name, line)) => Command { name, line }),
    policy: Policy {
      min_pairs: options.min_pairs,
      max_pairs: options.max_pairs,
      margin: options.margin,
    },
    quiet: options.quiet,
    timeout: options.timeout else forever,
    once: options.once,
  }

  watching = Lookout.start(lookout.Plan { roots, ignored, markers: space.markers() })
  var running =
    Session.start(Setup { settings, workspace: space, baseline }, watching, report_file, draft)
  running.run()
}

fn main() -> u8 {
  options = cli.read<Options>("lull") catch e { return cli.report(e) }

  // A signal cancels the work, which then needs long enough to stop its command.
  (exit_code, received) = sockets.until_signal([:int, :term, :hup], shell.grace * 3, () => {
    ending = watch(options) catch e {
      return if tasks.is_canceled() { 0 } else { io.report(2, "lull: {e}") }
    }

    if ending is :measured { 0 } else { 1 }
  })

  if received is some(signal) { Signals.exit_with_signal(signal) }
  exit_code
}
