#!/bin/sh
# Checks how real builds and benchmarks are run: their priority, their logs and what they leave.
set -eu
. "$(dirname "$0")/common.sh"

make_trees
export TOP="$PWD"
one_pair() {
  rm -rf state
  code=0
  "$PROGRAM" tree --baseline old --once --quiet 20ms --min-pairs 1 --max-pairs 1 "$@" > out 2>&1 \
    || code=$?
}

one_pair --build 'nice >> $TOP/builds' -b 'a=nice >> $TOP/benchmarks'
[ "$(echo $(cat builds))" = '19 19' ] || fail "the builds' priorities were $(cat builds)"
[ "$(echo $(cat benchmarks))" = "$(nice) $(nice)" ] || fail "a benchmark's priority was changed"

# Each command leaves a daemon behind, and fails if an earlier one's is still running.
: > pids
daemon='for pid in $(cat $TOP/pids); do ! kill -0 $pid || exit 9; done
  setsid sleep 100 & echo $! >> $TOP/pids'
one_pair --build "$daemon" -b "a=$daemon"
[ $code = 0 ] && [ "$(wc -l < pids)" = 4 ] || fail "a daemon outlived its command"
! kill -0 "$(tail -n 1 pids)" 2> /dev/null || fail "a daemon outlived the watcher"

# A benchmark that crashes gives no timing, and its log has the errors of that run alone.
one_pair -b 'a=echo output; cat side >&2; grep -q old side || kill -KILL $$'
[ $code = 1 ] || fail "it exited with $code after a crash"
expect_text '0 pairs, this version was killed by signal 9'
[ "$(cat state/lull/*/logs/bench-a.log)" = new ] || fail "the benchmark's log is wrong"

one_pair --build 'echo output; cat side >&2; grep -q old side' -b a=true
[ $code = 1 ] || fail "it exited with $code after a failed build"
[ "$(echo $(cat state/lull/*/logs/build.log))" = 'output new' ] || fail "the build's log is wrong"

# Without XDG_STATE_HOME, its files are under HOME, and only their owner can read the copies.
mkdir home
(unset XDG_STATE_HOME && HOME="$PWD/home" && one_pair -b a=true)
[ "$(stat -c %a home/.local/state/lull/*)" = 700 ] || fail "its folder isn't private"
