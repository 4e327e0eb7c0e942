# Notes

## Rules that must always hold
1. My samples are pooled only with those of byte-identical sources, and undoing an edit gets its
   earlier samples back.
2. If a save or a build of mine overlapped either timing of a pair, neither timing counts.
3. No benchmark gets a verdict before it has the minimum number of clean pairs of its own.
4. I'm never told "faster" unless most pairs were faster, nor "slower" unless most were slower, and
   noise alone seldom earns either.
5. Further runs go to the benchmark whose answer is least clear, or to the suite that has it.
6. The watcher never writes to my tree, and leaves nothing running behind it.
7. CARGO_TARGET_DIR, CARGO_BUILD_TARGET_DIR and CARGO_BUILD_BUILD_DIR never reach a build, a benchmark
   or a suite.
8. A build of mine, whose output a .gitignore that counts lists, never makes a new version.
9. A printed time is compared only with the same name's, from the other run of the same pair.
10. A suite's pair is kept for all of its benchmarks or for none, even through a crash.
11. Whenever my editor reads the report, it's whole.
12. The report never has one version's rows under another version's line.
13. A refused start never changes my kept baseline.
14. What a run leaves in its copy never counts against one side alone because of an edit, a discarded pair
    or a failure. At the start of a pair, both copies hold the leavings of the same clean pairs, or of none.

## Other rules that a user would notice

### Sources
- A version is the names, bytes and executable bits of the files, and the targets of the links. A file's
  time is copied, so that make can tell what's stale, but isn't counted. Empty folders, pipes and sockets
  are neither counted nor copied.
- A link that may lead out of the tree fails the copy, since what's there isn't in the version.
- .git, .hg, .jj, .svn, and editors' swap and backup files are neither sources nor activity.
- Git isn't asked, and its other ignore files aren't read. A .gitignore that's a link has no rules. One
  that counts and can't be read is reported, and nothing is measured. An edit to one above the tree isn't
  activity, and takes effect when the tree is next looked at.
- `--ignore` goes by the real path from the top of the tree, such as `/../out/log`. In a named build
  folder it hides what it singles out, as `*.log` does, but never the folder or everything in it.
- If the tree's path comes to lead to another folder, that one is measured, against the same baseline
  until lull is restarted.

### Activity
- Other work is only what shows as a change to a watched file, and events that the system lost count as
  that. Load from elsewhere on the machine isn't looked for, not even from a lull on another tree. A run
  during which lull was paused, as by Ctrl-Z, is kept with the pause in its time.
- A write through a memory map is seen only when the file is closed. One from another machine, or through
  a hard link in an unwatched folder, isn't seen. Nor is a build folder that's made and removed within one
  pair, in a place that isn't watched.
- A folder that's named by `--build-folder` is watched wherever a link takes it. No other link is.
- If a folder can't be watched, as when it's unreadable or there are too many, lull stops and says so.
- After five minutes without a quiet spell, lull says once what keeps changing.

### Starting, and what's kept
- Only one lull watches a tree at a time.
- If a start fails just after a new baseline has taken the old one's place, and the disk won't let lull put
  that back either, lull says where the old one is. The next start that makes a baseline removes it.
- A pool also needs the same baseline, build command and benchmark command, and a suite never shares one
  with a `--bench`.
- Samples are never removed or repaired. A damaged one is skipped with a warning.

### Builds and copies
- Each version is built in a fresh copy. Building and putting the copies back both go on through activity,
  and a build is dropped when the tree settles on another version. The tree has to settle again after a build.
- Even a side's first run is in a copy of what its build left, at the same path. That has the same bytes,
  modes, times of last change, links, hard links within it, holes and pipes, but not the owners or extended
  attributes. All of a version's benchmarks share it, so one that fails costs the others their leavings too.
- If this version's copy can't be put back, that's a failed copy. If the baseline's can't, lull exits with 2.

### Failures
- A build, benchmark or suite that fails isn't tried again until the version changes or lull is restarted.
  A copy that fails is tried again after any activity.
- A benchmark that fails is undecided, and the others go on.
- A suite that exits with an error fails for that, whatever it printed. If its only line is a bad time, it
  `printed a bad time`. A suite that fails prints no last row for its unfinished benchmarks.
- A command that's stopped has a second to clean up before it's killed.

### Pairs and verdicts
- A timing includes starting the shell. A suite's run lasts until its standard output closes, which matters
  only if it has passed that to a process that lull can't kill.
- When suites and benchmarks are equally unclear, the benchmarks go first, and each kind goes in the command
  line's order.
- 99% confidence takes at least 11 pairs, so a lower `--min-pairs` brings no earlier verdict.
- After I lower `--max-pairs` or `--min-pairs`, all of a suite's earlier pairs count: a benchmark goes by
  its own pairs until it's finished, even those beyond the suite's new maximum.

### What a suite prints
- A printed time has no sign, and may leave out the digits on one side of its point. Its commas have to
  part groups of three digits. Nothing may follow a `lull-time` line's unit. A line may end in CR LF.
- Printed names are told apart by their bytes. Control characters, and bytes that aren't UTF-8, are
  shown as U+FFFD.

### Rows
- A `--bench`'s rows line up with the suites', but keep the command line's order. After an undo or a
  restart, the suites follow them, sorted.
- The count of discarded pairs starts again with each change of version, and isn't saved. A suite's count
  is in each of its rows.

### The report
- It's written after a discarded pair too. A suite has no rows there until its first pair.
- A failed copy's line there is the one from standard error. If the copy then succeeds, the rows come back.
- It's replaced by a rename, so its folder has to be writable, and it can't be a pipe or a terminal. If it's
  a link, the file that it leads to is replaced.
- One in the tree is refused even if it's ignored. If it comes to lead there later, that's a write that fails.
- It isn't activity in a build folder outside the tree, nor a source in a `--baseline` folder.
- A lull that stops before it has read or copied a baseline, as a second one on the same tree does, leaves
  the report alone.

### Warnings
- For the warning that a build added no file, a new folder or link isn't a file. There's no warning if
  the build left a folder that lull can't list.
- A listed link out of the tree is told of once for each path, even if it's pointed elsewhere later. If
  its folder is made later, it's told of before the next pair. There's no warning for one that can't be
  followed, or that's inside a folder that .gitignore, `--ignore` or `--build-folder` leaves out.
- A listed folder above the tree is told of by its path from the tree, such as `../target`. As in git, `target/`
  doesn't list a link. There's no warning for a link into the tree, or for what's in a folder that can't be
  listed. A wildcard that only happens to match the `..`, as in `--ignore '.*'`, doesn't silence it.
- A suite's line that's passed over is warned of even if its run fails or its pair is discarded. Nothing is
  said of a suite that earlier samples have finished, since it isn't run.
