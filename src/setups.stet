// What stays the same for the whole of a session.
import system
import ./build_folders
import ./ignoring { Ignored }
import ./sources { Snapshot, Survey }
import ./verdicts { Policy }
import ./workspace { Workspace }

pub data Setup { settings: Settings, workspace: Workspace, baseline: Snapshot }

// A --bench or a --suite.
pub data Command { name: Text, line: Text }

pub data Settings {
  tree: Path,
  ignored: Ignored,
  build_folders: List<system.Setting>,
  build_line: Text?,
  benchmarks: List<Command>,
  suites: List<Command>,
  policy: Policy,
  quiet: Duration,
  timeout: Duration,
  once: Bool,
}

// A build folder's path may lead somewhere else than it did at the last scan.
pub fn Settings.scan_tree(self) -> Survey {
  sources.survey(@tree, :sources(@ignored, build_folders.names_in(@tree, @build_folders)))
}
