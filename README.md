# lull

Lull tells you whether an edit made your code faster, without your stopping to run benchmarks. It watches
your source tree. Whenever the tree goes quiet, it builds a copy and times that against a baseline, in
pairs of one run of each. It reports each benchmark as faster, slower or undecided. It runs on Linux.

## A first run
Build lull with `stet release -o out/lull`, and put out/ on your PATH. Then run this in an empty folder:

    echo 'sleep 0.2' > work.sh
    lull --once --bench 'work=sh work.sh'
    echo 'sleep 0.1' > work.sh
    lull --once --bench 'work=sh work.sh'

The first lull keeps the folder's sources as the baseline, and the second measures your edit against them.
Together they take about ten seconds, and print this, though your timings will differ:

    baseline 18853e9d
    version 18853e9d is the baseline, so there's nothing to compare
    baseline 18853e9d
    version 7a826134
      work  faster     -49.29% (-49.53% to -49.20%), 12 pairs

A row has the median change in running time, and a range that holds it with 99% confidence. A benchmark is
**faster** or **slower** once that whole range is beyond the margin, and otherwise it's **undecided**.
Further runs go to the benchmark with the widest range. Its measuring ends at a verdict, at a range that's
all `within` the margin, or at `--max-pairs`, when it's `out of runs`.

## Watching as you edit
Start lull at the top of your tree, and leave out `--once`. Name each benchmark with `--bench`, and if your
code needs building, add the command for that, as in `--build make`. Lull runs these commands in its own
copies, and never writes to your tree. Leave it running while you edit, and stop it with Ctrl-C.

A save, or any change in your build folder, stops the pair in progress and discards both of its timings.
Samples are kept by the bytes of the sources, so if you undo an edit, its results come straight back, even
after a restart. Your own build's output counts as sources unless a .gitignore lists it, or you leave it out
with `--build-folder` or `--ignore`.

The baseline stays until you choose another with `--baseline`. Lull keeps it in ~/.local/state/lull, or under
`$XDG_STATE_HOME`, along with the builds, logs and samples. Remove that folder to start afresh.

## Options
| Option | What it does |
|-|-|
| `TREE` | Names the folder of sources, if that isn't the working folder. |
| `-b`, `--bench NAME=COMMAND` | Times a shell line from start to exit, at the top of each copy. No two may have the same name or command. |
| `--suite NAME=COMMAND` | Runs a shell line that prints the times of its own benchmarks. No other suite or `--bench` may have its name or command. |
| `--build COMMAND` | Builds each copy with a shell line, which has to keep its output inside that copy. |
| `--baseline FOLDER` | Makes that folder's sources the baseline from now on. `.` is the working folder, which needn't be the tree. |
| `--build-folder FOLDER` | Says where you build, in the tree or not. What .gitignore lists in the tree counts already, unless it's a link out of it. |
| `--ignore PATTERN` | Neither copies nor watches what matches, such as a log that keeps growing. |
| `--quiet 2s` | Sets how long nothing has to happen before work starts. |
| `--min-pairs 12`, `--max-pairs 200` | Set the fewest clean pairs for a verdict, and when to give up. |
| `--margin 2` | Sets the change, in percent, that's too small for a verdict. |
| `--timeout TIME` | Fails a benchmark or suite that runs for longer. |
| `--report FILE` | Keeps the latest results in that file, which has to be outside the tree. |
| `--once` | Exits when the tree is measured: with 0, or 1 if a copy, build, benchmark or suite failed. |

Lull exits with 2 if it can't go on, as when the baseline doesn't build. If that's before it has printed the
baseline's line, your kept baseline is as it was. Once that line is printed, a new one stays, even if its
build fails.

## Suites
If your harness runs many benchmarks in one command and prints their times, give it as a suite, beside
`--bench` or without it. For Go, that could be `--build 'go test -c -o bench' --suite 'go=./bench -test.bench .'`.
In this example, which is for another empty folder, `cat` stands in for the harness:

    printf 'lull-time parse 10 ms\nlull-time emit 10 ms\n' > times
    lull --once --suite 's=cat times'
    printf 'lull-time parse 20 ms\nlull-time emit 5 ms\n' > times
    lull --once --suite 's=cat times'

The second lull ends with a row for each name, and a closing line that counts their verdicts:

      s/emit   faster     -50.00% (-50.00% to -50.00%), 12 pairs
      s/parse  slower     +100.00% (+100.00% to +100.00%), 12 pairs
      s: 1 faster, 1 slower, 0 undecided

A suite is run as a benchmark is. Lull reads three kinds of line from its standard output, and passes
over the rest:

    BenchmarkParse-4   12344   766.3 ns/op
    test m::walk ... bench: 1,700.50 ns/iter (+/- 80.49)
    lull-time load 2.5 ms

Anything may follow `ns/op` or `ns/iter`. In the second kind, the name is all the words between `test` and
the first `... bench:`, joined by single spaces. The third kind is for a harness of your own. Its unit is
`ns`, `us`, `ms` or `s`, and its time may have an exponent, as in `2e-3`.

Each name is a benchmark, which gains a pair when both runs print it. Its row stands once it's finished,
but its later times are kept, and serve if you raise `--min-pairs`. A pair finishes it as undecided if
it's `only in this version`, `only in the baseline`, `printed more than once` in a run, or `too short to
time`. The suite goes on until all of its benchmarks are finished, or it has had `--max-pairs` pairs.

A suite fails as a benchmark does, and also if a run `printed no times`, or `printed a bad time`, which is
an ill-formed `lull-time` line.

## The report
To keep the latest results open in your editor, name a file outside the tree, as in `--report ../now.txt`.
Under the baseline's line and the version's, it has one row for each benchmark as it now stands, even with
too few pairs for a figure. Each `--bench` comes first, and then the suites, sorted. A suite that has failed
shows its finished rows, and then its own. If this version's copy or build fails, the line that says so
takes the place of all the rows.

The file is replaced whole at the start, and after each pair, new version or failure, and it stays when
lull exits. A relative path goes from the folder where you started lull. If the file can't be written at
the start, or is in the tree, lull exits with 2 and runs nothing. Its folder isn't made. If a later write
fails, lull warns once, goes on measuring, and tries again at the next change.

## What's proved
The compiler proves these rules, and each group also says where its proofs stop. They say what never happens.
That lull does get on with measuring is only tested.

**Verdicts**
- A benchmark with fewer than your minimum number of pairs is judged undecided, with no figure.
- It's judged faster or slower only if most of its pairs were, by more than your margin.
- Printing what was judged is only tested.

**Suites**
- From each pair, a suite's benchmark gains at most one pair of times: those that were read under its
  own name, from that pair's two runs. Once it's finished, later pairs leave it as it is.
- The two rules under Verdicts hold for it too, by its own pairs and not its suite's.
- A suite counts a pair only after that very pair has been saved.
- These are only tested: reading names and times from the output, the reasons for being undecided, the
  closing line, that a crash keeps a pair whole or not at all, and that each saved pair counts just once
  after an undo or a restart.

**Where the runs go**
- Each pair goes to an unfinished benchmark: first those with no range yet, and then the one with the
  widest. A suite competes as its least clear unfinished benchmark, and is finished once it has had your
  maximum number of pairs. That this choice is made among all of your benchmarks, by their latest ranges,
  is only tested.
- The sides take turns to go first in a benchmark's or a suite's pairs, and each timing is of its own
  side's run. Reading the clock around that run is only tested.

**Activity**
- A pair is saved or counted only if the tree was quiet before it, no activity was seen while it ran,
  and a check after both runs found none.
- That check reads the system's events as far as a marker that it has just sent, and passes over only
  its own markers and ignored names. Any other event for a folder that's made or moved, or one that
  says that events were lost, marks the watches as outdated, and the tree isn't quiet while they are.
- That every folder gets a watch, which names are ignored, and that a quiet spell lasts as long as
  you asked, are only tested.

**Pooling**
- A pair is timed only for the version that the latest scan found. Each side counts as built only
  after a copy of its sources has succeeded, and any build of that copy has exited with 0 without
  being stopped.
- A pair is run only if both copies have been put back since the version began, and since any pair that was
  discarded or failed. That they then hold just what their builds left is only tested, and so is that the
  leavings of clean pairs carry over.
- A pair is saved only to the pool whose two copies and command it was run with. A benchmark's
  or a suite's samples are loaded only from the pool of its own baseline, version and commands.
- Two pools, or two lists of sources, never give SHA-256 the same input.
- Choosing, hashing and copying the sources, naming folders and files by their digests, reading
  samples back, and keeping a suite's apart from a benchmark's are only tested.

**Your commands**
- A build is started at the lowest priority, and a benchmark or suite at lull's own.
- Every command is started with CARGO_TARGET_DIR, CARGO_BUILD_TARGET_DIR and CARGO_BUILD_BUILD_DIR unset, and
  lull asks for no other change to its environment. What the command then finds there is only tested.
- Every command is started as a process tree that's to be killed when it ends. That it's killed, and
  that the right line is run in the right folder, is only tested.

**The report**
- A write changes files only by one whole-file save, to a place that was just found to be outside the
  tree. That a reader then never finds a part is only tested.
- A version's rows are worked out only from that version's samples. That the file gets just those rows,
  under a line that names that version, is only tested.
- If writes start to fail, you're warned once, and not again until one has succeeded.
- These are only tested too: the rows' text and order, the line that replaces them after a failure, that
  the file keeps up, and that its writes aren't activity.

## What's only tested
- Noise alone earns a verdict less than 1% of the time. A test works that out exactly for up to 1,000
  independent pairs. Every split of 12 to 80 pairs gets the verdict that its odds earn.
- On a simulated machine, lull goes through generated histories of edits, undos, builds, signals and power
  cuts. Each saved pair is compared with what really ran and when, and no step may cost more than one pair.
  Other tests there make a save before each of lull's file operations, crash it and fail its disk. They move
  folders into, out of and around the tree, replace them by links, and have a build lock them. Build
  folders are named through links, and tried against each kind of `--ignore` pattern.
- In those histories, each saved pair's two copies held the leavings of the same clean pairs. A copy that's
  put back is compared with what its build left, for generated files, folders, links, pipes, modes and times.
- Suites go through those histories and crashes too, and each of their benchmarks is compared with a plain
  model of it alone. A saved pair that's torn or altered is lost whole.
- The report goes through those histories and crashes too, and is read between any two file operations. Its
  rows are compared with the pairs that were saved for the version that it names.
- A refused start leaves the kept baseline. That's tried for each kind of refusal, and for a failure of each
  call to the disk.
- To test which .gitignore files count, a tree's sources are compared with its whole repository's, for
  generated lines and places of .git.
- The warnings are tried for each kind of build, of link, of folder above the tree and of line that a suite
  prints. Benchmarks that share a command are refused.
- On a real machine, the scripts in test/ try activity at the last instant of a pair, moved folders, linked
  build folders, stale build output, an overflowing event queue, priorities, signals, leftover processes,
  leavings and the commands' environment. They also try a tree of 20,000 files, a suite with 1,000 names in
  50 MB, and a report that another program reads over and over.

## What's checked as it runs
Each source is checked against its digest as it's copied for the baseline or for a build. A copy that's put
back after its build isn't checked again.

Lull itself can write only in its own folder and to the report, and won't start if that folder is in a
watched one. Before each write, it checks that the report isn't in the tree. Your commands have your rights.

## Warnings and limits

### Verdicts
- The 99% is for each row alone, so among hundreds of rows, a few may get a verdict by chance.
- Samples aren't kept by the environment, and a change of compiler isn't noticed. So put the flags that
  matter in the command, as in `--build 'make CFLAGS=-O2'`.

### Starting and stopping
- A tree or baseline whose path ends in `/.` can't be read.
- Keeping a baseline doesn't wait for quiet, and exits with 2 if a source is being written.
- Rarely, a save is taken for a failure, which ends `--once` with 1.

### What counts as a source
- The .gitignore files above the tree's real path count too, up to the nearest folder that has a .git. None
  of those counts if the tree has its own .git, if it's in no repository, or if they ignore the tree or a
  folder on the way to it. A `--baseline` folder goes by the files above it, and a baseline that's already
  kept stays as it is.
- What's listed isn't copied even if git tracks it, but a `!` line brings it back. Unlike in git, the tree's
  .gitignore reaches into a repository inside it.
- A file that lull's own output is redirected to is neither activity nor a source of the tree. It does count
  as a source of a `--baseline` folder that isn't the tree. A log that's written through `tee` needs `--ignore`.

### Builds of yours that lull can't see
- If a .gitignore lists a link to a folder outside the tree, such as a target/ on another disk, your builds
  there aren't seen. Lull says so once for each such link, and goes on measuring. Name it with
  `--build-folder`, or leave it out with `--ignore`.
- Nor are your builds above the tree seen, as in a Cargo workspace's target/. Lull says the same of each listed
  folder, or listed link to one, that's directly inside a folder whose .gitignore counts. If your tree is
  repo/lib, answer with `--build-folder repo/target` or `--ignore /../target`. It looks no deeper, so nothing is
  said of repo/other/target, or of a folder whose files alone are listed, as by `*.o` or `target/*`.

### The commands that lull runs
- A build that asks at the terminal hangs, and `--timeout` doesn't apply to builds.
- Builds, benchmarks and suites get your environment, without CARGO_TARGET_DIR, CARGO_BUILD_TARGET_DIR and
  CARGO_BUILD_BUILD_DIR, which would send both sides' output to one place. Variables that begin with STET_
  don't reach them either.
- Output can be sent elsewhere in other ways, as by a config file. Both sides may then run the same program.
  If you build there as well, your next build may take lull's output for its own, and run the baseline's program.
- If a build succeeds and adds no file to its copy, lull says so once, and goes on measuring. That's all that
  it looks for. A build that adds any file, even a log or a lock file, gets no warning, and nor does a
  benchmark that does its own building. A build that only checks or rewrites files gets the warning, though
  nothing may be wrong.
- A command's log has what its latest run printed, however much that is, but it doesn't always have
  everything. Writing to /dev/stderr empties it, and a `--bench`'s standard output is dropped.

### What runs leave behind
- What your benchmarks write in their copies carries over between clean pairs, so an input that's made on
  first use isn't made each time. But for a new version, and after a pair that's discarded or fails, both
  copies are put back as their builds left them, so that no leavings count against one side alone.
- Your build isn't run again for that. It costs a second copy of each side on disk, the time to copy both,
  build output and all, and the time to make such an input again. So make a costly one in `--build`, and
  compile there too.
- Files outside the copies aren't covered. What a run writes in /tmp, or through a link that leads out, stays.

### A suite's times
- If a line has a word that begins with `ns/op` or `ns/iter` and is passed over, as when a benchmark's own
  output parts its name from its time, lull doesn't guess the name. It warns that a benchmark may be missing,
  once for each suite until it's restarted. That changes no row or exit code.
- Times from 0.001 ns up to 100 million seconds, or about three years, are read to twelve places of a
  nanosecond. A shorter one counts as 0, and so is `too short to time`. One of 100 million seconds or more,
  in any kind of line, is a bad time.

### The report's file
- When the tree can't be read or the baseline's build fails, the report stays as it was, and only standard
  error says so.
- `--report` will overwrite a file in lull's own folder, even one of the kept baseline's.
