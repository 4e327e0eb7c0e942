// Watches the tree and the build folders for activity, with inotify.
//
// This doesn't use std's TreeWatch, because it has to know that no event is still on its way. For
// that, all the folders share one queue, which is read as far as a marker of our own.
import error
import io
import system
import tasks
import unix
import ./ignoring { Ignored }
import ./path_names

// The `roots` are the tree and then its build folders. `markers` is a folder of this program's own,
// outside them.
pub data Plan { roots: List<Path>, ignored: Ignored, markers: Path }

// How long the tree may stay busy before the user is told why nothing is being measured.
const patience = 5m

pub type Lookout {
  plan: Plan,
  watches: Watches,
  // Only `settle` clears this, so activity can't be missed between two checks.
  pub readonly is_disturbed: Bool = true,
}

type Watches {
  watcher: unix.Watcher,
  marker_id: Int,
  markers_sent: Int = 0,
  // The plan's, with the build folders spared.
  ignored: Ignored,
  // Each watched folder's path from the top of the tree, with no links, such as ../out.
  folders: Map<Int, Text> = Map(),
  // What was at each root's path. A build folder may be missing.
  roots: List<io.Stat?> = [],
  // Whether some folder may be unwatched, as after one has been made or moved.
  is_outdated: Bool = false,
  // The path of the latest activity that had one.
  latest: Text? = none,
}

pub fn Lookout.start(plan: Plan) -> Lookout { Lookout { plan, watches: Watches.open(plan) } }

// Returns once every folder has been watched, with no activity, for the whole of `quiet`. Fails if
// it's canceled.
pub fn Lookout.settle(edit self, quiet: Duration) {
  claim @is_disturbed == fails
  claim if succeeds {
    not @watches.is_outdated and last Watches.catch_up returned false
  }

  @is_disturbed = true
  var tell_at: MonotonicTime? = Clock.monotonic() + patience
  loop {
    while tasks.limit_waits(quiet, () => @watches.wait_for_activity()) {
      if tell_at is some(time) and Clock.monotonic() >= time {
        Log.line("lull: still waiting for quiet, as {@culprit()} keeps changing")
        tell_at = none
      }
    }

    if tasks.is_canceled() { fail io.error(@plan.markers, :canceled) }
    if @watches.is_outdated {
      @watches.release()
      @watches = Watches.open(@plan)
    } else if not @watches.catch_up(@plan) {
      break
    }
  }

  @watches.latest = none
  @is_disturbed = false
}

// Names what was last seen to change, so that the user can tell what to ignore.
pub fn Lookout.culprit(self) -> LogLine {
  if @watches.latest is some(name) { "{name}" } else { "a watched folder" }
}

// Keeps the write that was just made to the report from counting, in case it's in a build folder.
// Nothing in the tree is passed over, since it wasn't this program that wrote there.
pub fn Lookout.overlook_report(edit self, file: Path) {
  // If its path can't be told, the write may cost a pair, which is no reason to stop.
  name = path_names.real_name_from(@plan.roots[0], file) catch _ { return }
  if name is some(outside) and outside.starts_with("../") { @watches.ignored.set_report(outside) }
}

// Returns if there has been activity since the tree settled, or if the task is canceled.
pub fn Lookout.wait_for_activity(edit self) {
  claim if old @is_disturbed { @is_disturbed }

  // No later check will see the changes that are read here, so none of their activity is forgotten.
  claim if Watches.note_activity returned true { @is_disturbed }

  // If changes can't be read, there may have been some. The next `settle` reports that failure.
  if not @is_disturbed {
    @is_disturbed = @watches.wait_for_activity() catch _ { true }
  }
}

// Waits for activity, and looks every second for a root that has been replaced with no event.
pub fn Lookout.idle(edit self) {
  while not @is_disturbed and not tasks.is_canceled() {
    tasks.limit_waits(1s, () => @wait_for_activity())
    if not @watches.has_same_roots(@plan) { @is_disturbed = true }
  }
}

// Whether there has been no activity from when the tree settled until this call.
pub fn Lookout.is_still_quiet(edit self) -> Bool {
  claim if succeeds and result { not old @is_disturbed and Watches.catch_up returned false }
  claim if old @is_disturbed or (succeeds and not result) { @is_disturbed }

  if not @is_disturbed { @is_disturbed = @watches.catch_up(@plan) }
  not @is_disturbed
}

// Whether a save may be what has just made a scan or a copy fail. Fails if the tree is gone.
pub fn Lookout.explains_failure(edit self) -> Bool {
  if not @is_still_quiet() { return true }

  // This fails even if the tree was the working folder, which `io.exists` would still find.
  _ = io.real_path(@plan.roots[0])
  false
}

// Returns false if the wait was cut short first.
fn Watches.wait_for_activity(edit self) -> Bool {
  claim if Watches.note_activity returned true { succeeds and result }
  claim after Watches.next_changes(_) returned some(changes) { was_noted(changes) }

  while @next_changes() is some(changes) {
    if @note_activity(changes) { return true }
  }

  false
}

// Returns whether there's any activity among the changes that haven't been read yet.
fn Watches.catch_up(edit self, plan: Plan) -> Bool {
  // It finds no activity only if every folder is watched, and none of the changes that it read was
  // activity, as far as the marker that it has just sent.
  claim if succeeds and not result {
    not @is_outdated
      and Watches.has_same_roots returned true
      and Watches.note_activity never returned true
      and Watches.note_activity.calls.size == Watches.next_changes.calls.size
  }

  claim if succeeds and not result {
    last Watches.send_marker returned marker
      and last Watches.note_activity(_, changes) returned false
      and changes.any(change => change.id == @marker_id and change.name == marker.bytes)
  }

  claim after Watches.next_changes(_) returned some(changes) { was_noted(changes) }

  if not @has_same_roots(plan) { @is_outdated = true }
  if @is_outdated { return true }

  marker = @send_marker(plan.markers)
  loop {
    changes = @next_changes() else fail io.error(plan.markers, :canceled)
    if @note_activity(changes) { return true }
    if changes.any(change => change.id == @marker_id and change.name == marker.bytes) {
      return false
    }
  }
}

// Whether all of these changes were looked through for activity.
spec fn was_noted(changes: [unix.Change]) -> Bool {
  any Watches.note_activity(_, noted) returned _ { noted == changes }
}

// Returns none if the wait was cut short.
fn Watches.next_changes(self) -> List<unix.Change>? {
  match Watch.read(@watcher) {
    :ok(changes) => changes
    :timed_out | :canceled => none
    :failed(reason) => fail error.other("can't read what has changed: {reason}")
    :malformed => fail error.other("can't read what has changed")
  }
}

// Returns whether any of the changes is activity.
fn Watches.note_activity(edit self, changes: [unix.Change]) -> Bool {
  claim every change in changes {
    if (old self).is_activity(change) {
      result and if may_move_folders(change) { @is_outdated }
    }
  }

  claim if old @is_outdated { @is_outdated }

  activity = changes.filter(change => @is_activity(change))
  if activity.any(change => outdates_watches(change)) { @is_outdated = true }
  if activity.last() is some(change) { @latest = @name_of(change) }
  not activity.is_empty()
}

// Whether a change may leave a folder unwatched, or watched under a path that it no longer has.
spec fn may_move_folders(change: unix.Change) -> Bool {
  change.kind is :events_lost | :watch_ended
    or (change.is_folder and change.kind is :created | :moved_here | :moved_away)
}

fn outdates_watches(change: unix.Change) -> Bool {
  match change.kind {
    :events_lost | :watch_ended | :unreadable => true
    :created | :moved_here | :moved_away => change.is_folder
    :removed | :written | :closed_after_write | :metadata_changed => false
  }
}

fn Watches.open(plan: Plan) -> Watches {
  io.make_folders(plan.markers, durable: false)
  watcher = match Watch.open() {
    :ok(watcher) => watcher
    :failed(reason) => fail io.error(plan.markers, reason)
  }

  marker_id = add_watch(watcher, plan.markers)
  roots = plan.roots.map(root => io.stat(root))
  var watches = Watches { watcher, marker_id, ignored: plan.ignored, roots }
  names = plan.roots.map(root => path_names.real_name_from(plan.roots[0], root))
  for name in names[1..] {
    if name is some(folder) { watches.ignored.spare(folder) }
  }

  for at, root in plan.roots {
    name = names[at] else continue
    watches.add_tree(root, name) catch e {
      // A failure is expected if a change got in the way. If it lasts, the next try reports it.
      if not watches.catch_up(plan) { fail e }
      watches.is_outdated = true
    }
  }

  watches
}

// The system limits a user's watches, so old ones have to go before new ones are made.
fn Watches.release(self) {
  proved require @is_outdated  // So they're never relied on again.

  // This fails only for a watch that has ended already.
  for id in @folders.keys() + [@marker_id] { _ = Watch.remove(@watcher, id) }
}

// A folder is watched before it's listed, so a new subfolder shows up in one way or the other.
fn Watches.add_tree(edit self, root: Path, root_name: Str) {
  var folders: List<(Text, Text)> = [("", root_name)]
  while folders.pop() is some((below, folder)) {
    path = if below == "" { root } else { root.inside(below) else panic("it was listed") }
    entries = {
      id = add_watch(@watcher, path)
      if @folders.has(id) { continue }  // An earlier root covers it.
      @folders[id] = folder
      io.list(path)
    } catch io.Error { reason: :missing | :not_folder, .. } {
      continue
    }

    for entry in entries {
      name = path_names.name_in(folder, entry.name)
      if entry.stat.kind is :folder and not @ignored.has(name, true) {
        folders.push((path_names.name_in(below, entry.name), name))
      }
    }
  }
}

// Linux reports its limit on watches as a full disk.
fn add_watch(watcher: unix.Watcher, folder: Path) -> Int {
  match Watch.add(watcher, folder) {
    :ok(id) => id
    :failed(:full) => fail error.other(
      "too many folders to watch: --ignore some, or raise fs.inotify.max_user_watches"
    )
    :failed(reason) => fail io.error(folder, reason)
  }
}

// No event says that a missing root has appeared, or that its path now leads somewhere else.
fn Watches.has_same_roots(self, plan: Plan) -> Bool {
  for at, root in plan.roots {
    is_same = match (@roots[at], io.stat(root)) {
      (some(before), some(now)) => before.is_same_file(now)
      (none, none) => true
      else => false
    }

    if not is_same { return false }
  }

  true
}

// Queues an event behind all that have happened so far, and returns the name that it will carry.
fn Watches.send_marker(edit self, markers: Path) -> Text {
  @markers_sent += 1
  name = "{@markers_sent}"
  io.open_to_write("{markers}/{name}", durable: false).close()
  io.remove("{markers}/{name}", durable: false)
  name
}

fn Watches.is_activity(self, change: unix.Change) -> Bool {
  // Nothing is passed over but this program's own markers, and the names that are ignored.
  claim if change.kind is :events_lost | :watch_ended { result }
  claim result
    or change.id == @marker_id
    or (@name_of(change) is some(name) and @ignored.has(name, change.is_folder))

  if change.kind is :events_lost | :watch_ended { return true }
  if change.id == @marker_id { return false }
  name = @name_of(change) else return true
  not @ignored.has(name, change.is_folder)
}

// Returns none unless the change is to an entry of a watched folder.
fn Watches.name_of(self, change: unix.Change) -> Text? {
  if change.name.is_empty() { return none }
  path_names.name_in(try @folders.get(change.id), system.decode_file_name(change.name))
}
