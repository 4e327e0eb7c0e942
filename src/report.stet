// Keeps the latest results in the file that --report names.
import error
import file_details
import io

// `is_failing` means that the latest write failed, and that the user has been told.
pub type Report { pub readonly file: Path, tree: Path, is_failing: Bool = false }

// Fails if `file` is in `tree`. Nothing is written yet.
pub fn Report.new(file: Path, tree: Path) -> Report {
  report = Report { file, tree }
  _ = report.destination() catch e { fail cannot_write(e) }
  report
}

// Replaces the file in one step, so that a reader finds the old lines or the new.
pub fn Report.write(self, lines: [Text]) {
  // Nothing is changed but by one whole save, of a file that was just found to be outside the tree.
  claim never uses files except [files.read, io.save_with]
  claim io.save_with.calls.size <= 1
  claim before io.save_with(saved, _, _) {
    last io.is_within(path, folder) returned false and path == saved and folder == @tree
  }

  // The results of a pair that has been saved belong in the file, even if a signal has just come.
  as_cleanup(
    () => io.save_with(@destination(), add => for line in lines { add("{line}\n") })
  ) catch e {
    fail cannot_write(e)
  }
}

// Like `write`, but a failure is only warned of, and not again until a write has succeeded.
pub fn Report.update(edit self, lines: [Text]) {
  claim @is_failing == (Report.write never returned _)
  claim (Log.line called) == (@is_failing and not old @is_failing)

  @write(lines) catch e {
    if not @is_failing { Log.line("lull: {e}") }
    @is_failing = true
    return
  }

  @is_failing = false
}

// Returns the file that a write would replace. A link on the way to it, or to the tree, may have
// changed since the last write.
fn Report.destination(self) -> Path {
  claim if succeeds {
    last io.is_within(path, folder) returned false and path == result and folder == @tree
  }

  // `is_within` wouldn't follow a link to a missing file.
  target = file_details.resolve_link(@file)
  if io.is_within(target, @tree) {
    fail error.other("{@file.display()} is in the tree, which lull never writes to")
  }

  target
}

fn cannot_write<E: Shown>(cause: E) -> error.Error {
  error.other("can't write the report: {cause}")
}
