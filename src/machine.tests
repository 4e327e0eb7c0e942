// Helpers for the tests that run the real main on a simulated machine.
import io
import sim
import server/scenarios { main_host }
import ./links { make_link }
import ./main

// The disk starts with these `files`, and `shell` stands in for sh. Lull's own folder is
// /state/lull.
pub fn with_machine(files: [(Str, [u8])], shell: concurrent fn(Str) -> u8, scene: fn()) {
  sim.set_max_delay(0ms)
  scenarios.run(
    main.main,
    autostart: false,
    settings: ["XDG_STATE_HOME=/state"],
    files: files,
    other_programs: shell,
    scene,
  )
}

// Works as another program on the machine would, so that a watcher hears of any change.
pub fn on_host<T: Owned, E: Shown>(work: fn() -> T fails E) -> T {
  main_host().run_function(() => work() catch e { panic("{e}") })
}

pub fn save(path: Path, contents: Str) { on_host(() => io.save(path, contents)) }

pub fn link(folder: Path, name: Str, target: Str) { on_host(() => make_link(folder, name, target)) }

pub fn names_in(folder: Path) -> List<Text> { on_host(() => io.list_names(folder)) }

// The folder that lull keeps for the tree, in a test that has only one.
pub fn state_folder() -> Path { "/state/lull/{names_in("/state/lull")[0]}" }
