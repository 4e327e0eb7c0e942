import system { Disks, FakeDisk }
import unix { FakeWatch }

with Fs, Disk, Disks, FileInfo, FileControl = FakeDisk.new(), Watch = FakeWatch.new()

// Watches tree/, and a build folder out/ that doesn't exist yet.
fn settled() -> Lookout {
  io.make_folders("tree/src/deep")
  io.make_folders("tree/.git")
  io.save("tree/src/a.c", "")
  var lookout =
    Lookout.start(Plan { roots: ["tree", "out"], ignored: Ignored.new([]), markers: "m" })
  lookout.settle(2s)
  lookout
}

type Activity = save | save_deep | remove | new_folder | move_folder | new_root | lose_events

fn act(activity: Activity) {
  match activity {
    :save => io.save("tree/src/a.c", "")
    :save_deep => io.save("tree/src/deep/b.c", "")
    :remove => io.remove("tree/src/a.c")
    :new_folder => io.make_folders("tree/target/debug")
    :move_folder => io.rename("tree/src/deep", "elsewhere")
    :new_root => io.make_folders("out")
    :lose_events => Watch.emit(-1, :events_lost, false, 0, [])
  }
}

test "activity is seen with no delay, and counts until the tree settles again" {
  var lookout = settled()
  expect lookout.is_still_quiet() and lookout.is_still_quiet()
  act(each(Activity.all))
  expect not lookout.is_still_quiet() and not lookout.is_still_quiet()
  lookout.settle(2s)
  expect lookout.is_still_quiet()
}

test "reads and ignored files aren't activity, and don't hide any" {
  var lookout = settled()
  _ = io.read("tree/src/a.c")
  io.save("tree/.git/index", "")
  io.open_to_write("tree/src/.a.c.swp").close()
  expect lookout.is_still_quiet()

  for _ in 0..500 { io.open_to_write("tree/src/.a.c.swp").add("x") }
  act(:save)
  expect not lookout.is_still_quiet()
}

test "a new folder is watched, and so is a build folder that was removed and made again" {
  var lookout = settled()
  folder: Path = each("tree/target/debug", "out/debug")
  for _ in 0..2 {
    io.remove_tree("out")
    io.make_folders(folder)
    lookout.settle(2s)
    io.save("{folder}/a.o", "")
    expect not lookout.is_still_quiet()
  }
}

test "the quiet spell starts again at each save" {
  var lookout = settled()
  (settled_at, saved_at) = tasks.all(
    () => {
      lookout.settle(2s)
      Clock.monotonic()
    },
    () => {
      for _ in 0..5 {
        _ = tasks.sleep(1900ms)
        act(:save)
      }

      Clock.monotonic()
    },
  )

  expect 2s <= settled_at - saved_at <= 2100ms
}
