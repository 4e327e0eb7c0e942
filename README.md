# lull

Tells you whether an edit made your code faster, without your stopping to run benchmarks. Whenever
your tree goes quiet, lull builds a copy of it and alternates timed runs of that with a baseline.
It's for Linux.

Build it with `stet release -o out/lull`, and put out/ on your PATH. Then, at the top of your tree:

    lull --build 'make bench' --bench 'parse=./bench parse' --bench 'emit=./bench emit'

The first run keeps the tree as it is for the baseline. Leave lull running, and edit:

    baseline 6094b987
    version 6094b987 is the baseline, so there's nothing to compare
    version c2a09a8d
      parse  faster     -16.28% (-18.67% to -10.64%), 12 pairs, 1 discarded
      emit   undecided  -0.15% (-4.24% to +9.39%), 12 pairs, still measuring
      emit   undecided  -0.31% (-1.84% to +1.41%), 41 pairs, within 2%

A row has the median change in running time, and a range that holds it with 99% confidence. A
benchmark is **faster** or **slower** once that whole range is beyond the margin, and otherwise
**undecided**. Further runs go to the one with the widest range.

A save, or any change in your build folder, stops the pair in progress and discards both of its
timings. Samples are kept by the bytes of the sources, so if you undo an edit, its results come
straight back, even after a restart.

| Option | What it does |
|-|-|
| `TREE` | The sources, if they aren't in this folder |
| `-b`, `--bench NAME=COMMAND` | A shell line to time from start to exit, at the top of each copy |
| `--build COMMAND` | A shell line that builds a copy. It has to keep its output inside that copy |
| `--baseline FOLDER` | Makes that folder's sources the baseline from now on. `.` is the tree as it is now |
| `--build-folder FOLDER` | Where you build, in the tree or not. What .gitignore lists counts already, unless it's a link out of the tree |
| `--ignore PATTERN` | Neither copies nor watches these, such as a log that keeps growing |
| `--quiet 2s` | How long nothing has to happen before work starts |
| `--min-pairs 12`, `--max-pairs 200` | The fewest clean pairs for a verdict, and when to give up |
| `--margin 2` | The change, in percent, that's too small for a verdict |
| `--timeout TIME` | Fails a benchmark that runs for longer |
| `--once` | Exits when the tree is measured: with 0, or 1 if a copy, build or benchmark failed |

It exits with 2 if it can't go on, as when the baseline doesn't build. The baseline, builds, logs and
samples are in ~/.local/state/lull, or under `$XDG_STATE_HOME`. Remove that folder to start afresh.

## What's proved
- A benchmark with fewer than the minimum number of pairs is judged undecided, with no figure.
- It's judged faster or slower only if most of its pairs were, by more than the margin.
- The scheduler picks an unfinished benchmark if there is one: first those with no range yet, and
  then the one with the widest.
- A pair is saved or counted only if the tree was quiet before it, and a check after both runs found
  no activity. That the check notices all activity is only tested.
- A pair is saved only to the pool whose two build folders and command it was run with. Two pools,
  or two lists of sources, never give SHA-256 the same input. Listing and copying the sources is only
  tested, and each copied file is checked against its digest on every copy.

## What's only tested
- The 99%: that noise alone earns a verdict less than 1% of the time. This is worked out exactly for
  up to 1,000 independent pairs.
- That undisturbed pairs are kept, that real changes get a verdict, and that the report prints what
  was judged.
- Undoing an edit, restarts and power cuts, on a simulated machine.
- Activity at the last instant of a pair, an overflowing event queue, signals, leftover processes and
  a tree of 20,000 files, on the real one, by the scripts in test/.

lull itself can write only in its own folder, which is enforced as it runs. Your commands have your
rights.
