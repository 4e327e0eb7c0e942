// Tells the user when the results may not mean what they seem to. Nothing is said twice in a run.
import system
import ./sources { Snapshot }

pub type Warnings { has_told_of_build: Bool = false }

pub fn Warnings.new() -> Warnings { Warnings {} }

// `folder` is a copy of `snapshot`, whose build has just succeeded.
pub fn Warnings.check_build(edit self, snapshot: Snapshot, folder: Path) {
  if @has_told_of_build or snapshot.may_have_new_file(folder) { return }
  @has_told_of_build = true
  Log.line(
    "lull: the build added no file to its copy; if its output goes elsewhere, both sides run the same program"
  )
}
