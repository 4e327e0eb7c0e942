# Reviews

## 2027-01-09, at e2da4e0
I ran the built program on a real disk. These showed nothing wrong:
- The report under odd and long names, through chains of links and links that are pointed elsewhere, after
  a failed copy and an undo, and with writes that fail in a build folder.
- Sources with odd names and extreme times, and 500 generated sets of .gitignore files, compared with git.
- Suites with odd names and each kind of line, across a restart. Endless output under `--timeout`. Pure noise
  in 2,000 names for 200 pairs (6 verdicts, 18 s), and in 100 names for 2,000 pairs (none, 94 s).
- Ctrl-C at a terminal, `nohup`, `kill -9`, and a flood of writes to ignored files.

I ran as root, so I tried no unreadable files.

### Bugs, worst first
Each starts with a fresh state folder, in a folder that has old/ and tree/.

**1. A run that a save cut short can give every later version a false verdict, with no warning.**
old/b and tree/b are the same script, which makes its input on first use:

    [ -f data ] || for i in $(seq 20); do seq 20000; sleep 0.05; done > data; sort -n data

Start `lull tree --baseline old --quiet 50ms -b 'a=sh b'`, and 0.4 s later run `echo 1 > tree/note`.
- Right: undecided, as it is for these same folders when no run is cut short. The code is the same, and
  SPEC.md says that a disturbed pair is discarded whole.
- Seen: lull discards the pair, and then prints `a  slower  +113.30% (+76.93% to +2613.54%), 12 pairs`. The
  baseline's `data` had 100,000 lines, and the version's had 400,000. After a restart it prints the same
  row, `with 12 earlier pairs`, and runs nothing.
- With the script `mkdir work || exit 1; sleep 0.5; rmdir work`, that one save makes each later version
  `the baseline exited with 1`.

NOTES.md gives a stopped command a second to clean up, and these scripts don't use it. But a save during a
run is lull's everyday case, and nothing told the user that results depend on cleaning up.

**2. A log loses what was printed before a write to /dev/stderr.**
With `lull-time a 10 ms` in both sides' `times`, and any other difference between them:

    lull tree --baseline old --once --suite 's=cat times; sleep 0.1; echo done > /dev/stderr'

- Right: suite-s.log has the times and then `done`, as it does with `>&2`. README.md says "The log has all
  that the run printed".
- Seen: it has only `done`. The same goes for `--bench` and `--build`. After a build that runs
  `echo "error: real cause"; echo failed > /dev/stderr; exit 1`, lull says to see a log that has only `failed`.

**3. Lull's own output is a source of a `--baseline` folder that isn't the tree.**
In old/, run this twice: `lull ../tree --baseline . --once --suite 's=cat times' >> lull.log`
- Right: the same baseline both times, and then `with 12 earlier pairs`. NOTES.md says that a file that lull's
  output is redirected to isn't a source.
- Seen: lull.log is copied into the baseline, whose digest differs on each run, so no earlier pair is found.

**4. A tree or baseline whose path ends in `/.` can't be read.**
`lull tree/. --baseline old --once --suite 's=cat times'`, and likewise `./.`, `../.` and `--baseline old/.`
- Right: the same as for `tree` or `tree/./`, which name the same folder.
- Seen: nothing is measured. It says `lull: "(an invalid path, such as one with a name that's empty, . or ..,
  or contains a slash)": the path or the operation is invalid`, and exits with 1, or with 2 for the baseline.

### Known gaps that could hurt, for the owner to decide
I saw each of these.
- **The report doesn't show that lull has given up.** If the baseline's build fails, lull exits and the file
  says `0 pairs, still measuring` for good. If the tree is moved away, it exits and the last rows look current.
  The ticket wants the file written after each failure, for someone who isn't looking at the terminal.
- **A change of environment gets the old verdict.** A version that takes `$N` ms, against a baseline of 10, is
  `faster` with N=5. Restarted with N=20, it's still `faster`, with no run. A new compiler would do the same.
- **A build that writes outside its copy hides any change.** If it also leaves a log in the copy, there's no
  warning. A version that was five times as slow came out `within 2%`.
- **The tree's .gitignore reaches into a repository inside it,** where git's doesn't. With `lib/` listed at the
  top, an edit to lib/x.c in the repository vendor/ makes no new version, and the earlier rows stand.
- **A save through a hard link outside the tree isn't seen,** so the earlier version's rows stay as the latest.

## 2027-01-09, a second review, at 84aa7ab
The code is as it was for the review above, so its bugs stand. I looked elsewhere, and these showed nothing wrong:
- Real Cargo, Go and gcc builds. Thirty versions of one unchanged C program earned no verdict.
- 1,500 quick edits, with folders made and removed in target/. No pool had another version's times, and
  neither open files nor copies piled up.
- A suite of 3,000 names for 200 pairs (37 s, and 3 s to restart), and one of 100,000 names. A tree with
  45,000 files and 3,000 .gitignore files (7 s), a 2 GB source, and folders nested 1,100 deep.
- The second to clean up, under make, `timeout` and `setsid`. The message after five minutes without quiet.
  Samples cut short. A state folder that's behind a link, or removed while in use.
- Extreme option values, closed streams, an ignored SIGCHLD, and a pipe or a device as the report.

I too ran as root, so unreadable files are still untried.

### Bugs, worst first
Each starts with a fresh state folder. old/times has `lull-time a 10 ms`, and the tree's has `lull-time a 20 ms`.

**1. Builds in a repository's listed target/ aren't seen if the tree is a folder of it, and nothing says so.**
repo/ has a .git, and its .gitignore lists `target/`. The tree is repo/lib, as for a member of a Cargo workspace.
While a loop writes repo/target/x.o every 0.1 s, run:

    lull repo/lib --baseline old --once --quiet 300ms --suite 's=sleep 0.1; cat times'

- Right: it waits for the loop to end, as it does for repo/lib/target, or at least warns as it does for a link.
  README.md says that the .gitignore files above the tree count, and of build folders that "What .gitignore
  lists counts already, unless it's a link out of the tree".
- Seen: all 12 pairs are timed during the writes and kept, with nothing on standard error. In a real workspace,
  eight rounds of `cargo clean; cargo build` in the tree's own folder discarded none of 40 pairs.

**2. With a TREE, `--baseline .` isn't the tree, and the wrong folder replaces the kept baseline.**
In a folder that has tree/ and a copy of old/times, run `lull tree --baseline . --once --suite 's=cat times'`.
- Right: `is the baseline, so there's nothing to compare`. README.md says "`.` is the tree as it is now".
  If the working folder is what's meant, then that sentence is what's wrong.
- Seen: the working folder, with tree/ inside it, becomes the baseline, and the unedited tree is
  `slower +100.00%`. With no `times` there, it's `the baseline exited with 1`.

**3. A build that asks something at the terminal hangs for good.**
At a terminal, run this and type an answer, as one would to a prompt for a password or an SSH key:

    lull tree --baseline old --once --suite 's=cat times' --build 'echo pw? > /dev/tty; read x < /dev/tty; touch o'

- Right: the build gets the answer, or else fails, and lull says so.
- Seen: the prompt shows, but the build is left stopped (state T in `ps`) and never gets the answer. Lull says
  nothing, and waits until Ctrl-C. `--timeout` doesn't apply to builds.

**4. A save is now and then taken for a failure, which ends `--once` with 1.**
While a loop rewrites tree/times with a new number every 0 to 30 ms, run this over and over:

    lull tree --baseline old --once --quiet 5ms --min-pairs 1 --max-pairs 1 -b a=true

- Right: a save only makes lull wait and look again, so every run exits with 0.
- Seen: 11 of 1,958 runs exited with 1. Eight said `"tree/times": it has changed since it was read`, and three
  `"tree/times": it's busy`. Without `--once`, the first of those is printed too, and lull recovers.

**5. Variables whose names begin with STET_ don't reach the commands.**
`STET_MODE=x OTHER_MODE=x lull tree --baseline old --once -b a=true --build 'echo "[$STET_MODE][$OTHER_MODE]"'`
- Right: build.log has `[x][x]`. README.md says that commands get my environment, without Cargo's two variables.
- Seen: it has `[][x]`. STET_ROOT is dropped too, which could matter to a library that's written in Stet.

### Known gaps that could hurt, for the owner to decide
I saw each of these.
- **With CARGO_BUILD_BUILD_DIR set, lull spoils my own build, as well as its verdict.** With Cargo 1.95 and
  `--build 'cargo build --release'`, a version that sleeps 50 ms in place of 10 came out `undecided +0.17%`.
  There's no warning, since the program does land in the copy's target/. Then my own `cargo run --release`, in
  the edited tree, ran the *baseline's* program. Unsetting the variable brought back the same samples.
  README.md warns that both sides may run one program, but not that my own build may.
- **A benchmark that keeps a file in its copy gets a false verdict even if no save cuts it short,** unlike in
  the first review's bug 1. Both sides run `seq 20000 >> hist; sort -n hist`, with `--max-pairs 30`. The first
  version is undecided. After it's finished, an edit to another file is `faster -76.84%`, since the baseline's
  copy has been used and the new version's is fresh.
- **A suite's benchmark can go missing without a word.** A Go benchmark that calls `fmt.Println`, or
  `log.Println` under `go test -bench`, has its line split in two. Two that were three times as slow had no row,
  and weren't in the closing line. So too for a name with a space, as in `test fib 20 ... bench: 26029 ns/iter`.
- **A failed `--bench` may point to an empty log,** since its standard output is dropped, which neither README.md
  nor NOTES.md says. Try `-b 'a=echo "FAIL: real cause"; exit 1'`.
- **A start that's refused can still replace the baseline.** `--baseline tree --report missing/r` exits with 2,
  and the baseline that the first run kept, which may have been the only copy, is gone.
- **Keeping a baseline doesn't wait for quiet.** If a source is being written during the first start, lull
  exits with 2 and says `it has changed since it was read`.
