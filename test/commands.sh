#!/bin/sh
# Checks how real builds and benchmarks are run: their priority, their logs and what they leave.
set -eu
. "$(dirname "$0")/common.sh"

make_trees
export TOP="$PWD"

compare $one_pair --build 'nice >> $TOP/builds' -b 'a=nice >> $TOP/benchmarks'
[ "$(echo $(cat builds))" = '19 19' ] || fail "the builds' priorities were $(cat builds)"
[ "$(echo $(cat benchmarks))" = "$(nice) $(nice)" ] || fail "a benchmark's priority was changed"

# Each command leaves a daemon behind, and fails if an earlier one's is still running.
: > pids
daemon='for pid in $(cat $TOP/pids); do ! kill -0 $pid || exit 9; done
  setsid sleep 100 & echo $! >> $TOP/pids'
compare $one_pair --build "$daemon" -b "a=$daemon"
[ "$(wc -l < pids)" = 4 ] || fail "a daemon outlived its command"
! kill -0 "$(tail -n 1 pids)" 2> /dev/null || fail "a daemon outlived the watcher"

# A benchmark that crashes gives no timing, and its log has the errors of that run alone.
compare_exiting 1 $one_pair -b 'a=echo output; cat side >&2; grep -q old side || kill -KILL $$'
expect_text '0 pairs, this version was killed by signal 9'
[ "$(cat state/lull/*/logs/bench-a.log)" = new ] || fail "the benchmark's log is wrong"

compare_exiting 1 $one_pair --build 'echo output; cat side >&2; grep -q old side' -b a=true
[ "$(echo $(cat state/lull/*/logs/build.log))" = 'output new' ] || fail "the build's log is wrong"

# Without XDG_STATE_HOME, its files are under HOME, and only their owner can read the copies.
mkdir home
(unset XDG_STATE_HOME && HOME="$PWD/home" && compare $one_pair -b a=true)
[ "$(stat -c %a home/.local/state/lull/*)" = 700 ] || fail "its folder isn't private"
