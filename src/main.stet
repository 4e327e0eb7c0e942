// lull [TREE] --build COMMAND --bench NAME=COMMAND... --suite NAME=COMMAND...
//
// Reads the command line, and starts a session.
import cli
import exec
import io
import sockets
import system
import tasks
import ./baselines
import ./build_folders
import ./display { Display }
import ./ignoring { Ignored }
import ./lookout { Lookout }
import ./measuring
import ./removal
import ./report { Report }
import ./samples
import ./session { Session }
import ./setups { Command, Settings, Setup }
import ./shell
import ./verdicts { PairCount, Percent, Policy }
import ./workspace { Workspace }

// There's no way around the claims on these functions.
claim never uses shell.time except [measuring.add_pair]
claim never uses shell.run_suite except [measuring.add_pair]
claim never uses samples.add except [measuring.add_pair]
claim never uses samples.add_suite_pair except [measuring.add_pair]
claim never uses measuring.add_pair except [session.Session.use_quiet_spell]
claim never uses report.Report.update except [Display.update_report]
claim never uses samples.load except [measuring.load_bench]
claim never uses samples.load_suite_pairs except [measuring.load_suite]

// A build may leave folders that a plain removal fails on.
claim never uses io.remove_tree except [removal.remove]

// Every command is started as a tree, whose processes all end with it, or with this program.
claim before exec.start(_, start) { start.group is :tree(wait) and wait == 0s }
claim never uses programs except [shell.run]

// No command gets the variables that would have Cargo build both sides where the user builds.
// They're all that's changed in its environment.
claim before exec.start(_, start) {
  start.settings == [
    exec.unset("CARGO_TARGET_DIR"),
    exec.unset("CARGO_BUILD_TARGET_DIR"),
    exec.unset("CARGO_BUILD_BUILD_DIR"),
  ]
    and start.env.is_empty()
    and start.inherits
    and start.overrides is none
}

// Times the code that you save against a baseline, whenever your tree goes quiet.
data Options {
  tree: cli.File?,               // the sources, if not in this folder
  benchmarks: Commands,          // a shell line to time, at the top of each copy
  suites: Commands,              // a shell line that prints the times of its own benchmarks
  build: Text?,                  // a shell line that builds a copy
  baseline: cli.File?,           // make this folder's sources the baseline from now on
  build_folder: List<cli.File>,  // where you build, if .gitignore doesn't list it
  ignore: List<Text>,            // neither copy nor watch these, written as in .gitignore
  quiet: Wait = 2s,              // how long nothing has to happen before work starts
  min_pairs: PairCount = 12,     // give no verdict before this many clean pairs
  max_pairs: PairCount = 200,    // give up on a verdict after this many
  margin: Percent = 2,           // give no verdict for a change of up to this many percent
  timeout: Wait?,                // fail a benchmark that runs for longer than this
  report: cli.File?,             // keep the latest results in this file, outside the tree
  once: Bool,                    // exit when the tree has been measured
}
  where min_pairs <= max_pairs, "--min-pairs is above --max-pairs",
    benchmarks.size + suites.size > 0, "--bench or --suite is needed",
    not suites.any(suite => benchmarks.any(bench => bench.0 == suite.0)),
    "a --bench and a --suite have the same name",
    not suites.any(suite => benchmarks.any(bench => bench.1 == suite.1)),
    "a --bench and a --suite have the same command"

Options is cli.Cli {
  tree as "TREE"
  benchmarks as "-b --bench NAME=COMMAND"
  suites as "--suite NAME=COMMAND"
  build as "--build COMMAND"
  baseline as "--baseline FOLDER"
  build_folder as "--build-folder FOLDER"
  ignore as "--ignore PATTERN"
  report as "--report FILE"
}

type Wait = Duration where it > 0s, "has to be more than 0s"

// Samples are pooled by the command, so two benchmarks with one would count each other's pairs.
type Commands = List<(Text, Text)>
  where it.all(((name, _)) => is_name(name)), "needs a name of letters, digits, -, _ and .",
    Set.of(it.map(((name, _)) => name)).size == it.size, "needs a different name each time",
    Set.of(it.map(((_, line)) => line)).size == it.size, "needs a different command each time"

// A name goes into the report, and into the name of a log file.
fn is_name(text: Str) -> Bool {
  text.size > 0 and text.bytes.all(byte => byte.is_letter() or byte.is_digit() or "-_.".has(byte))
}

fn Options.tree_path(self) -> Path { @tree?.path() else "." }

// The folders to watch. Even a build folder in the tree is one, since it may later be a link to
// somewhere else.
fn Options.roots(self) -> List<Path> { [@tree_path()] + @build_folder.map(folder => folder.path()) }

fn Options.settings(self) -> Settings {
  claim if succeeds {
    result.policy.min_pairs == @min_pairs
      and result.policy.max_pairs == @max_pairs
      and result.policy.margin == @margin
  }

  Settings {
    tree: @tree_path(),
    ignored: Ignored.new(@ignore, ignoring.own_output(@tree_path())),
    build_folders: @build_folder.map(folder => folder.setting()),
    build_line: @build,
    benchmarks: @benchmarks.map(((name, line)) => Command { name, line }),
    suites: @suites.map(((name, line)) => Command { name, line }),
    policy: Policy { min_pairs: @min_pairs, max_pairs: @max_pairs, margin: @margin },
    quiet: @quiet,
    timeout: @timeout else forever,
    once: @once,
  }
}

fn watch(options: Options) -> session.Ending {
  // Every judgment goes by the limits that the user chose.
  claim before verdicts.judge(_, policy) {
    policy.min_pairs == options.min_pairs
      and policy.max_pairs == options.max_pairs
      and policy.margin == options.margin
  }

  settings = options.settings()
  build_folder_names = build_folders.names_in(settings.tree, settings.build_folders)
  roots = options.roots()
  state = workspace.folder_for(settings.tree, watched: roots)
  report_file = options.report.map(file => Report.new(file.path(), settings.tree))

  space = Workspace.open(state)
  io.sync_parent(workspace.home())  // The run that made it may have ended before it could do this.
  choice =
    baselines.choose(options.baseline?.path(), settings, build_folder_names, report_file, space)
  var watching =
    Lookout.start(lookout.Plan { roots, ignored: settings.ignored, markers: space.markers() })
  shown = Display.start(choice.version(), report_file, edit watching)

  // Nothing that could refuse the start is left, so a new baseline can take the old one's place.
  baseline = choice.pin(space, () => shown.print_baseline())
  var running = Session.new(Setup { settings, workspace: space, baseline }, watching, shown)
  running.run()
}

fn main() -> u8 {
  options = cli.read<Options>("lull") catch e { return cli.report(e) }

  // A signal cancels the work, which then needs long enough to stop its command.
  (exit_code, received) = sockets.until_signal([:int, :term, :hup], shell.grace * 3, () => {
    ending = watch(options) catch e {
      return if tasks.is_canceled() { 0 } else { io.report(2, "lull: {e}") }
    }

    if ending is :measured { 0 } else { 1 }
  })

  if received is some(signal) { Signals.exit_with_signal(signal) }
  exit_code
}
