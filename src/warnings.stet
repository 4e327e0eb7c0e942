// Tells the user when the results may not mean what they seem to. Nothing is said twice in a run.
import system { Setting }
import ./build_folders
import ./ignoring { Ignored }
import ./sources { Snapshot, Survey }

pub type Warnings {
  has_told_of_build: Bool = false,
  told_places: Set<Text> = Set(),
  told_suites: Set<Text> = Set(),
}

pub fn Warnings.new() -> Warnings { Warnings {} }

// `folder` is a copy of `snapshot`, whose build has just succeeded.
pub fn Warnings.check_build(edit self, snapshot: Snapshot, folder: Path) {
  if @has_told_of_build or snapshot.may_have_new_file(folder) { return }
  @has_told_of_build = true
  Log.line(
    "lull: the build added no file to its copy; if its output goes elsewhere, both sides run the same program"
  )
}

// Tells of the places that `survey` has as listed, where a build wouldn't be seen. `folders` are
// the named build folders.
pub fn Warnings.check_listed(
  edit self,
  tree: Path,
  survey: Survey,
  ignored: Ignored,
  folders: [Setting],
) {
  for link in survey.listed_links {
    path = tree.inside(link) else panic("it was listed")
    if not @told_places.has(link) and build_folders.leads_elsewhere(tree, path, folders) {
      @tell_of_place(link, "a link out of the tree")
    }
  }

  for above in survey.gitignores.listed_above(tree) {
    if @told_places.has(above.name) or ignored.has_above(above.name, above.is_folder) { continue }
    if build_folders.leads_elsewhere(tree, above.path, folders) {
      @tell_of_place(above.name, "above the tree")
    }
  }
}

fn Warnings.tell_of_place(edit self, name: Str, where_it_is: LogLine) {
  @told_places.add(name)
  quoted: LogLine = "{name}"  // Within a line, a plain word would get no quotes.
  Log.line(
    "lull: builds in {quoted} aren't seen, as it's {where_it_is}; name it with --build-folder, or leave it out with --ignore"
  )
}

pub fn Warnings.tell_of_stray_time(edit self, suite: Str, log: Path) {
  if not @told_suites.add(suite) { return }
  Log.line(
    "lull: a benchmark of the suite {suite} may be missing, as a line with ns/op or ns/iter was passed over; see {log.display()}"
  )
}
