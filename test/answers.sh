#!/bin/sh
# Checks whole answers: at the margin, from earlier samples, with a slow or failed build, and with a lost line.
set -eu
. "$(dirname "$0")/common.sh"

mkdir old tree
suite='s=cat times'
doubled='s/a slower +100.00% (+100.00% to +100.00%), 12 pairs'
one_slower='s: 0 faster, 1 slower, 0 undecided'

# Expects these lines after the baseline's and the version's, without their padding.
expect_rows() {
  [ "$(sed '1,2d; s/^ *//; s/  */ /g' out)" = "$(printf '%s\n' "$@")" ] || fail "expected the rows: $*"
}

# Like `compare`, but with the state folder as it is, and with no baseline unless one is given.
look_again() {
  timeout 60 "$PROGRAM" tree --once --quiet 50ms "$@" > out 2> errors || fail "$*: it exited with $?"
}

# Any run would leave a log.
expect_no_run() {
  rm -f state/lull/*/logs/*
  look_again "$@"
  expect_text '^version [0-9a-f]{8}, with 12 earlier pairs$'
  [ -z "$(ls state/lull/*/logs)" ] || fail "$*: something was run"
}

# A change of just the margin earns no verdict, and earlier pairs serve any margin.
printf 'lull-time %s 100 ms\n' a b c d > old/times
printf 'lull-time %s %s ms\n' a 102 b 102.01 c 98 d 97.99 > tree/times
compare --suite "$suite"
expect_rows 's/a undecided +2.00% (+2.00% to +2.00%), 12 pairs, within 2%' \
  's/b slower +2.01% (+2.01% to +2.01%), 12 pairs' \
  's/c undecided -2.00% (-2.00% to -2.00%), 12 pairs, within 2%' \
  's/d faster -2.01% (-2.01% to -2.01%), 12 pairs' \
  's: 1 faster, 1 slower, 2 undecided'
expect_no_run --baseline old --suite "$suite" --margin 1
expect_text '^  s: 2 faster, 2 slower, 0 undecided$'
expect_no_run --baseline old --suite "$suite" --margin 3
[ "$(grep -c 'undecided .* within 3%$' out)" = 4 ] || fail "they weren't all within 3%"

# Samples go by a suite's very command, and not by its name.
echo 'lull-time a 10 ms' > old/times
echo 'lull-time a 20 ms' > tree/times
compare --suite "$suite"
expect_rows "$doubled" "$one_slower"
expect_no_run --baseline old --suite 'other=cat times'
expect_rows "other${doubled#s}" "other${one_slower#s}"
look_again --baseline old --suite 's=cat  times'
expect_text '^version [0-9a-f]{8}$'
expect_rows "$doubled" "$one_slower"

# They go by the baseline's bytes, and not by its folder.
compare --suite "$suite"
first=$(head -n 1 out)
cp -r tree new
cp -r old older
look_again --baseline new --suite "$suite"
expect_text "is the baseline, so there's nothing to compare"
expect_no_run --baseline older --suite "$suite"
expect_text "^$first\$"
expect_rows "$doubled" "$one_slower"

# A build has no time limit.
compare --suite "$suite" --timeout 200ms --build 'sleep 1; touch o'
expect_rows "$doubled" "$one_slower"

# If the baseline's build fails, the report keeps the two lines that it had.
compare_exiting 2 --suite "$suite" --build 'exit 3' --report r
grep -q "the baseline's build exited with 3" errors || fail "it didn't tell of the build"
[ "$(sed -E 's/ [0-9a-f]{8}$//' r)" = "$(printf 'baseline\nversion')" ] || fail "the report has $(cat r)"

# A --bench and a suite share their leavings, which stay in the copies.
compare --max-pairs 12 -b 'x=echo >> hist' --suite 's=echo lull-time a $(wc -l < hist) ms'
expect_text '^  s/a +undecided +\+0.00% \(\+0.00% to \+0.00%\), 12 pairs, within 2%$'
[ ! -e old/hist ] && [ ! -e tree/hist ] || fail "a run wrote to the sources"

# A line that only one side gets right is warned of. Rows are printed as they finish, and reported sorted.
echo 'test a b ... bench: 1,000 ns/iter' >> old/times
echo 'test a b ... bench: 1,00 ns/iter' >> tree/times
compare --suite "$suite" --report r
lost='s/a b undecided 0 pairs, only in the baseline'
closing='s: 0 faster, 1 slower, 1 undecided'
expect_rows "$lost" "$doubled" "$closing"
[ "$(grep -c 'a benchmark of the suite s may be missing' errors)" = 1 ] || fail "it didn't warn just once"
cp r out
expect_rows "$doubled" "$lost" "$closing"
