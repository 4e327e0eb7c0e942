# Reviews

## 2027-01-09, at e2da4e0
I ran the built program on a real disk. These showed nothing wrong:
- The report under odd and long names, through chains of links and links that are pointed elsewhere, after
  a failed copy and an undo, and with writes that fail in a build folder.
- Sources with odd names and extreme times, and 500 generated sets of .gitignore files, compared with git.
- Suites with odd names and each kind of line, across a restart. Endless output under `--timeout`. Pure noise
  in 2,000 names for 200 pairs (6 verdicts, 18 s), and in 100 names for 2,000 pairs (none, 94 s).
- Ctrl-C at a terminal, `nohup`, `kill -9`, and a flood of writes to ignored files.

I ran as root, so I tried no unreadable files.

### Bugs, worst first
Each starts with a fresh state folder, in a folder that has old/ and tree/.

**1. A run that a save cut short can give every later version a false verdict, with no warning.**
old/b and tree/b are the same script, which makes its input on first use:

    [ -f data ] || for i in $(seq 20); do seq 20000; sleep 0.05; done > data; sort -n data

Start `lull tree --baseline old --quiet 50ms -b 'a=sh b'`, and 0.4 s later run `echo 1 > tree/note`.
- Right: undecided, as it is for these same folders when no run is cut short. The code is the same, and
  SPEC.md says that a disturbed pair is discarded whole.
- Seen: lull discards the pair, and then prints `a  slower  +113.30% (+76.93% to +2613.54%), 12 pairs`. The
  baseline's `data` had 100,000 lines, and the version's had 400,000. After a restart it prints the same
  row, `with 12 earlier pairs`, and runs nothing.
- With the script `mkdir work || exit 1; sleep 0.5; rmdir work`, that one save makes each later version
  `the baseline exited with 1`.

NOTES.md gives a stopped command a second to clean up, and these scripts don't use it. But a save during a
run is lull's everyday case, and nothing told the user that results depend on cleaning up.

**2. A log loses what was printed before a write to /dev/stderr.**
With `lull-time a 10 ms` in both sides' `times`, and any other difference between them:

    lull tree --baseline old --once --suite 's=cat times; sleep 0.1; echo done > /dev/stderr'

- Right: suite-s.log has the times and then `done`, as it does with `>&2`. README.md says "The log has all
  that the run printed".
- Seen: it has only `done`. The same goes for `--bench` and `--build`. After a build that runs
  `echo "error: real cause"; echo failed > /dev/stderr; exit 1`, lull says to see a log that has only `failed`.

**3. Lull's own output is a source of a `--baseline` folder that isn't the tree.**
In old/, run this twice: `lull ../tree --baseline . --once --suite 's=cat times' >> lull.log`
- Right: the same baseline both times, and then `with 12 earlier pairs`. NOTES.md says that a file that lull's
  output is redirected to isn't a source.
- Seen: lull.log is copied into the baseline, whose digest differs on each run, so no earlier pair is found.

**4. A tree or baseline whose path ends in `/.` can't be read.**
`lull tree/. --baseline old --once --suite 's=cat times'`, and likewise `./.`, `../.` and `--baseline old/.`
- Right: the same as for `tree` or `tree/./`, which name the same folder.
- Seen: nothing is measured. It says `lull: "(an invalid path, such as one with a name that's empty, . or ..,
  or contains a slash)": the path or the operation is invalid`, and exits with 1, or with 2 for the baseline.

### Known gaps that could hurt, for the owner to decide
I saw each of these.
- **The report doesn't show that lull has given up.** If the baseline's build fails, lull exits and the file
  says `0 pairs, still measuring` for good. If the tree is moved away, it exits and the last rows look current.
  The ticket wants the file written after each failure, for someone who isn't looking at the terminal.
- **A change of environment gets the old verdict.** A version that takes `$N` ms, against a baseline of 10, is
  `faster` with N=5. Restarted with N=20, it's still `faster`, with no run. A new compiler would do the same.
- **A build that writes outside its copy hides any change.** If it also leaves a log in the copy, there's no
  warning. A version that was five times as slow came out `within 2%`.
- **The tree's .gitignore reaches into a repository inside it,** where git's doesn't. With `lib/` listed at the
  top, an edit to lib/x.c in the repository vendor/ makes no new version, and the earlier rows stand.
- **A save through a hard link outside the tree isn't seen,** so the earlier version's rows stay as the latest.
