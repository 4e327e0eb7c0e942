#!/bin/sh
# Checks against real inotify that activity spoils a pair, however late in the pair it comes.
set -eu
. "$(dirname "$0")/common.sh"

make_trees
mkdir -p tree/target/debug tree/.git
echo /target > tree/.gitignore
export TOP="$PWD"

# The benchmark itself plays the user. Every fourth run is the second of its pair, and causes
# activity as the last thing that it does. Seven pairs are kept, so six are discarded between them.
check() {
  rm -rf state && : > runs
  "$PROGRAM" tree --baseline old --once --quiet 20ms --min-pairs 7 --max-pairs 7 \
    --build-folder elsewhere --build-folder tree/link --ignore cache --build-folder tree/cache/obj \
    --ignore /debug \
    -b "a=echo >> \$TOP/runs; [ \$((\$(wc -l < \$TOP/runs) % 4)) != 0 ] || { $2; }" > out 2>&1 \
    || fail "$2: it exited with $?"
  expect_text "7 pairs, $1"
  [ "$(cat state/lull/*/samples/* | wc -l)" = 7 ] || fail "$2: a spoiled pair was saved"
}

check '6 discarded' 'echo new 1<> $TOP/tree/side'
check '6 discarded' ': > $TOP/tree/target/debug/a.o'
check '6 discarded' 'mkdir -p $TOP/elsewhere/new; : > $TOP/elsewhere/new/a.o'

# The first of these moves a folder in, and the rest only write deep inside that.
mkdir -p arriving/deep
check '6 discarded' '[ ! -d $TOP/arriving ] || mv $TOP/arriving $TOP/tree/target
  : > $TOP/tree/target/arriving/deep/a.o'

# Only the first of these counts, since it moves the folder out.
check '1 discarded' '[ -d $TOP/arriving ] || mv $TOP/tree/target/arriving $TOP
  : > $TOP/arriving/deep/a.o'

# A build folder becomes a link to another place while it's watched. Next it starts out as a link
# to a place that's missing, and then as one to a place that's there.
build_through_link='mkdir -p $TOP/far; [ -L $TOP/tree/link ] || ln -s $TOP/far $TOP/tree/link
  : > $TOP/far/a.o'
check '6 discarded' "$build_through_link"
rm -r far
check '6 discarded' "$build_through_link"
check '6 discarded' "$build_through_link"
rm tree/link

# A build folder that's named is watched even below a folder that's ignored.
check '6 discarded' 'mkdir -p $TOP/tree/cache/obj; : > $TOP/tree/cache/obj/a.o'
check 'out of runs' ': > $TOP/tree/cache/other'

# A pattern for the top of the tree says nothing of the top of a build folder.
mkdir elsewhere/debug
check '6 discarded' ': > $TOP/elsewhere/debug/a.o'

check 'out of runs' ': > $TOP/tree/.git/index; : > $TOP/tree/.side.swp; cat $TOP/tree/side'

# While the watcher is paused, a save queues up behind many events that don't count, or is lost
# when the queue overflows. The pair has ended by the time that the watcher goes on.
for events in 5000 $(($(cat /proc/sys/fs/inotify/max_queued_events) + 1)); do
  rm -rf state && : > runs && : > hold
  start_watcher --once $one_pair \
    -b 'a=echo >> $TOP/runs; while [ -e $TOP/hold ] && grep -q new side; do sleep 0.01; done'
  has_begun_second_run() { [ "$(wc -l < runs)" = 2 ]; }
  eventually has_begun_second_run
  kill -STOP $watcher
  for _ in $(seq $((events / 2 + 1))); do : > 'tree/side~'; done
  touch tree/side
  rm hold
  sleep 0.2
  kill -CONT $watcher
  wait $watcher || fail "it exited with $?"
  expect_text '1 pair, 1 discarded'
done
