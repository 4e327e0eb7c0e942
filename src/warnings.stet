// Tells the user when the results may not mean what they seem to. Nothing is said twice in a run.
import system { Setting }
import ./build_folders
import ./sources { Snapshot }

pub type Warnings {
  has_told_of_build: Bool = false,
  told_links: Set<Text> = Set(),
  told_suites: Set<Text> = Set(),
}

pub fn Warnings.new() -> Warnings { Warnings {} }

// `folder` is a copy of `snapshot`, whose build has just succeeded.
pub fn Warnings.check_build(edit self, snapshot: Snapshot, folder: Path) {
  if @has_told_of_build or snapshot.may_have_new_file(folder) { return }
  @has_told_of_build = true
  Log.line(
    "lull: the build added no file to its copy; if its output goes elsewhere, both sides run the same program"
  )
}

// `links` are paths from the top of `tree`, and `folders` are the named build folders.
pub fn Warnings.check_links(edit self, tree: Path, links: [Text], folders: [Setting]) {
  for link in links {
    if @told_links.has(link) or not build_folders.leads_elsewhere(tree, link, folders) { continue }
    @told_links.add(link)
    quoted: LogLine = "{link}"  // Within a line, a plain word would get no quotes.
    Log.line(
      "lull: builds in {quoted} aren't seen, as it's a link out of the tree; name it with --build-folder, or leave it out with --ignore"
    )
  }
}

pub fn Warnings.tell_of_stray_time(edit self, suite: Str, log: Path) {
  if not @told_suites.add(suite) { return }
  Log.line(
    "lull: a benchmark of the suite {suite} may be missing, as a line with ns/op or ns/iter was passed over; see {log.display()}"
  )
}
