import file_details
import system { Disks, FakeDisk }
import unix { FakeWatch }
import ./links { make_link }

with Fs, Disk, Disks, FileInfo, FileControl = FakeDisk.new(), Watch = FakeWatch.new()

// Watches tree/, and a build folder out/ that doesn't exist yet.
fn settled() -> Lookout {
  io.make_folders("tree/src/deep")
  io.make_folders("tree/.git")
  io.save("tree/src/a.c", "")
  var lookout =
    Lookout.start(Plan { roots: ["tree", "out"], ignored: Ignored.new([]), markers: "m" })
  lookout.settle(2s)
  lookout
}

type Activity =
  | save
  | save_deep
  | remove
  | chmod
  | chmod_top
  | rename_to_ignored
  | new_folder
  | move_folder
  | move_top
  | new_root
  | lose_events

fn act(activity: Activity) {
  match activity {
    :save => io.save("tree/src/a.c", "")
    :save_deep => io.save("tree/src/deep/b.c", "")
    :remove => io.remove("tree/src/a.c")
    :chmod => file_details.chmod("tree/src/a.c", 0o755)
    :chmod_top => file_details.chmod("tree", 0o700)
    :rename_to_ignored => io.rename("tree/src/a.c", "tree/src/a.c~")
    :new_folder => io.make_folders("tree/target/debug")
    :move_folder => io.rename("tree/src/deep", "elsewhere")
    :move_top => io.rename("tree", "elsewhere")
    :new_root => io.make_folders("out")
    :lose_events => Watch.emit(-1, :events_lost, false, 0, [])
  }
}

test "activity is seen with no delay, and counts until the tree settles again" {
  var lookout = settled()
  expect lookout.is_still_quiet() and lookout.is_still_quiet()
  act(each(Activity.all))
  expect not lookout.is_still_quiet() and not lookout.is_still_quiet()
  lookout.settle(2s)
  expect lookout.is_still_quiet()
}

test "reads and ignored files aren't activity, and don't hide any" {
  var lookout = settled()
  _ = io.read("tree/src/a.c")
  io.save("tree/.git/index", "")
  io.open_to_write("tree/src/.a.c.swp").close()
  expect lookout.is_still_quiet()

  for _ in 0..500 { io.open_to_write("tree/src/.a.c.swp").add("x") }
  act(:save)
  expect not lookout.is_still_quiet()
}

test "a new folder is watched, and so is a build folder that was removed and made again" {
  var lookout = settled()
  folder: Path = each("tree/target/debug", "out/debug")
  for _ in 0..2 {
    io.remove_tree("out")
    io.make_folders(folder)
    lookout.settle(2s)
    io.save("{folder}/a.o", "")
    expect not lookout.is_still_quiet()
  }
}

// Each of these can be made, removed, or moved to another. tree/a~ is ignored.
table Spot | path: Str         | is_watched: Bool {
  top      | "tree/a"          | true
  deep     | "tree/src/deep/a" | true
  build    | "out"             | true
  hidden   | "tree/a~"         | false
  outside  | "elsewhere"       | false
}

fn Spot.folder(self) -> Path { system.any_path(@path) }

type Step = make(Spot) | remove(Spot) | move(from: Spot, to: Spot)
type Steps = List<Step> where it.size <= 8

fn take_step(step: Step) {
  match step {
    :make(spot) => io.make_folders("{spot.folder()}/inner")
    :remove(spot) => io.remove_tree(spot.folder())
    :move(from, to) => if io.exists(from.folder()) and not io.exists(to.folder()) {
      io.rename(from.folder(), to.folder())
    }
  }
}

// One for each folder that isn't ignored, and one for the markers.
fn watches_needed() -> Int {
  roots: List<Path> = ["tree", "out"]
  1 + roots.filter(root => io.exists(root)).sum(root => {
    below = io.walk(root, _ => true).filter(entry => entry.stat.kind is :folder)
    1 + below.count(entry => not entry.name.starts_with(".git") and not entry.name.contains("~"))
  })
}

// After each step, this saves in every folder that there is. The system has no watch to spare.
fn check_saves_after(steps: [Step]) {
  var lookout = settled()
  for step in steps {
    take_step(step)
    Fs.max_watches = watches_needed()
    for spot in Spot.all.filter(spot => io.exists(spot.folder())) {
      for folder in [spot.folder(), "{spot.folder()}/inner"] {
        lookout.settle(2s)
        io.save("{folder}/a.c", "")
        expect lookout.is_still_quiet() == not spot.is_watched
      }
    }
  }
}

test "a folder that's moved is watched for where it is now, and not for where it was" {
  from = each(Spot.all)
  check_saves_after([:make(from), :move(from, each(Spot.all))])
}

test "whatever is done to folders, just the saves in watched ones are activity" (steps: Steps) {
  check_saves_after(steps)
}

test "patterns go by the path from the tree, even in a build folder that's in it" {
  io.make_folders("tree/out")
  plan = Plan { roots: ["tree", "tree/out"], ignored: Ignored.new(["/out/log"]), markers: "m" }
  var lookout = Lookout.start(plan)
  lookout.settle(2s)
  io.open_to_write("tree/out/log").close()
  expect lookout.is_still_quiet()
  io.save("tree/out/a.o", "")
  expect not lookout.is_still_quiet()
}

test "a folder whose own event was lost is watched" {
  var lookout = settled()
  io.make_folders("tree/new")
  _ = Watch.read(lookout.watches.watcher)
  act(:lose_events)
  lookout.settle(2s)
  io.save("tree/new/a.c", "")
  expect not lookout.is_still_quiet()
}

test "a folder that's made before the first quiet spell is watched" {
  io.make_folders("tree/src/deep")
  var lookout = Lookout.start(Plan { roots: ["tree"], ignored: Ignored.new([]), markers: "m" })
  io.make_folders("tree/src/deep/new")
  lookout.settle(2s)
  io.save("tree/src/deep/new/a.c", "")
  expect not lookout.is_still_quiet()
}

test "changes that can't be read are never taken for quiet" {
  var lookout = settled()
  Watch.read.answer_next(each(:failed(:denied), :malformed))
  if each(true, false) {
    expect lookout.is_still_quiet() fails error.Error { .. }
  } else {
    lookout.wait_for_activity()
    expect not lookout.is_still_quiet()
  }
}

test "a tree with too many folders to watch is refused, and not partly watched" {
  Fs.max_watches = 3
  expect settled() fails error.Error { .. }
}

test "an ignored folder takes no watch, and needn't be readable" {
  io.make_folders("tree/data/deep")
  file_details.chmod("tree/data", 0)
  plan = Plan { roots: ["tree"], ignored: Ignored.new([]), markers: "m" }
  expect Lookout.start(plan) fails io.Error { reason: :denied, .. }
  Fs.max_watches = 2
  expect Lookout.start(Plan { ..plan, ignored: Ignored.new(["data/"]) }) succeeds
}

test "a root that's replaced with no event of its own is activity, and is watched anew" {
  io.make_folders("above/out")
  var lookout = Lookout.start(Plan { roots: ["above/out"], ignored: Ignored.new([]), markers: "m" })
  lookout.settle(2s)
  io.rename("above", "aside")
  io.make_folders("above/out")
  expect not lookout.is_still_quiet()
  lookout.settle(2s)
  io.save("above/out/a.o", "")
  expect not lookout.is_still_quiet()
}

test "the quiet spell starts again at each save" {
  var lookout = settled()
  (settled_at, saved_at) = tasks.all(
    () => {
      lookout.settle(2s)
      Clock.monotonic()
    },
    () => {
      for _ in 0..5 {
        _ = tasks.sleep(1900ms)
        act(:save)
      }

      Clock.monotonic()
    },
  )

  expect 2s <= settled_at - saved_at <= 2100ms
}

// How a build folder is named, where that leads from the top of the tree, and a pattern for a
// folder above it.
table Place | given: Str       | name: Str    | above: Str {
  inside    | "tree/lib/out"   | "lib/out"    | "/other"
  hidden    | "tree/cache/out" | "cache/out"  | "cache"
  emptied   | "tree/cache/out" | "cache/out"  | "cache/**"
  outside   | "far/out"        | "../far/out" | "far"
  linked    | "tree/link"      | "../far/out" | "link"
}

test "a pattern hides a file in a build folder just if it singles that file out" {
  place = each(Place.all)
  (pattern, is_hidden) = each(
    ("*.o", true),
    ("/{place.name}/debug/out/a.o", true),
    ("/{place.name}/debug/", true),
    ("/debug", false),
    ("debug/out/a.o", false),
    (".*", false),
    ("out", false),
    ("/{place.name}/", false),
    ("/{place.name}/*", false),
    ("/{place.name}/**", false),
  )

  deepest = system.any_path("tree/{place.name}/debug/out")
  io.make_folders("tree")
  io.make_folders(deepest)
  make_link("tree", "link", "../far/out")
  roots: List<Path> = ["tree", system.any_path(place.given)]
  ignored = Ignored.new([place.above, pattern])
  var lookout = Lookout.start(Plan { roots, ignored, markers: "m" })
  lookout.settle(2s)
  io.open_to_write("{deepest}/a.o").close()
  expect lookout.is_still_quiet() == is_hidden
}

test "a tree that takes most of the watches can still gain a folder" {
  Fs.max_watches = 7
  var lookout = settled()
  io.make_folders("tree/new")
  lookout.settle(2s)
  io.save("tree/new/a.c", "")
  expect not lookout.is_still_quiet()
}
