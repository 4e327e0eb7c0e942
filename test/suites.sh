#!/bin/sh
# Runs real suites: their streams, their logs, what they leave behind, and 50 MB of output.
set -eu
. "$(dirname "$0")/common.sh"

make_sleepers
export TOP="$PWD"
echo 'lull-time a 10 ms' > old/times
echo 'lull-time a 20 ms' > tree/times

# Standard error has no times, /dev/stdout loses none, and a daemon that holds it delays nothing.
compare --suite 's=cat times; echo lull-time a >&2; sed "s/ a / b /" times > /dev/stdout
  setsid sleep 100 & echo $! > $TOP/pid'
expect_text '^  s: 0 faster, 2 slower, 0 undecided$'
! kill -0 "$(cat pid)" 2> /dev/null || fail "a daemon outlived its suite"

# The log has both streams of the run that failed, and other work goes on.
compare_exiting 1 -b 'w=sh b.sh' \
  --suite 's=cat times; grep -q 10 times || { echo broken; echo badly >&2; exit 3; }'
expect_text '^  w +slower'
log=$(sed -n 's/^  s  undecided  0 pairs, this version exited with 3; see //p' out)
[ "$(echo $(sort "$log"))" = 'badly broken lull-time a 20 ms' ] || fail "its log has $(cat "$log")"

# A suite that never stops printing can still be stopped.
compare_exiting 1 --timeout 200ms --suite 's=cat times; yes'
expect_text '0 pairs, the baseline ran for over 200ms'

# Each side prints 1,000 names among 50 MB of other lines, some of which aren't UTF-8.
yes "$(printf 'test x ... ok\nBenchmarkX \377\376 and some more words')" | head -c 50000 > noise
for side in old:1 tree:2; do
  for name in $(seq 1000); do
    cat noise
    printf '\nlull-time n%s %s us\n' $name $((name * ${side#*:}))
  done > ${side%:*}/times
done

compare --suite 's=cat times'
expect_text '^  s: 0 faster, 1000 slower, 0 undecided$'
[ "$(grep -c 'slower  *+100.00% .*12 pairs$' out)" = 1000 ] || fail "a row is wrong"
