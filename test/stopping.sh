#!/bin/sh
# However the watcher ends, what its benchmark started ends too.
set -eu
. "$(dirname "$0")/common.sh"

make_trees
export TOP="$PWD"
is_gone() { ! kill -0 "$(cat pid)" 2> /dev/null; }

for signal in TERM HUP KILL; do
  rm -f pid
  start_watcher -b 'a=trap "" TERM; setsid sleep 100 & echo $! > $TOP/pid; wait'
  eventually test -s pid
  kill -$signal $watcher
  wait_for_watcher
  [ "$(kill -l $code)" = $signal ] || fail "$signal: it exited with $code"
  eventually is_gone
done

# It stops by itself if the tree that it's running in is removed.
(cd tree && exec timeout 60 "$PROGRAM" --baseline . --quiet 20ms -b a=true) > out 2>&1 &
watcher=$!
eventually grep -q 'nothing to compare' out
rm -r tree
wait_for_watcher
[ $code = 2 ] || fail "it exited with $code when its tree was removed"
