#!/bin/sh
# Keeps a report on a real disk: with 1,000 names and a busy reader, in a build folder, and through links.
set -eu
. "$(dirname "$0")/common.sh"

make_trees
mkdir results
for side in old:1 tree:2; do
  for name in $(seq 1000); do echo "lull-time n$name $((name * ${side#*:})) us"; done > ${side%:*}/times
done

# Prints "whole" if its input has one line, two, 1,002 that agree on the count of pairs, or the last 1,003.
judge() {
  awk '
    NR > 2 && NR <= 1002 { match($0, /[0-9]+ pairs?/); counts[substr($0, RSTART, RLENGTH)] }
    { last = $0 }
    END {
      for (count in counts) kinds++
      is_last = NR == 1003 && last == "  s: 0 faster, 1000 slower, 0 undecided"
      if (NR == 1 || NR == 2 || (kinds == 1 && (NR == 1002 || is_last))) print "whole", NR
      else print "torn", NR
    }'
}

while [ ! -e done ]; do
  if [ -e results/now.txt ]; then judge < results/now.txt; fi
done > reads &
reader=$!
trap 'kill -9 $reader 2> /dev/null || true' EXIT
compare --suite 's=cat times; sleep 0.05' --report results/now.txt
touch done
wait $reader
! grep torn reads || fail "a read found the report torn"
grep -q 'whole 1002' reads || fail "no read came while it was measuring"
cmp out results/now.txt || fail "the report isn't what was printed"
[ "$(ls -A results)" = now.txt ] || fail "it left $(ls -A results)"

# In a build folder, and through a link to a file that isn't there yet, its writes spoil no pair.
ln -s results/linked.txt latest
compare --suite 's=cat times' --build-folder results --ignore '!*~' --report latest
expect_errors ''
cmp out results/linked.txt || fail "the link's file isn't what was printed"

# It's never written in the tree, nor where it can't be replaced whole.
ln -s tree/now.txt inward
mkfifo pipe
for file in tree/now.txt inward pipe /dev/stdout missing/now.txt results; do
  code=0
  timeout 60 "$PROGRAM" tree --once -b "a=touch $PWD/ran" --report $file > out 2>&1 || code=$?
  [ $code = 2 ] || fail "$file: it exited with $code"
  expect_text "^lull: can't write the report: "
  [ ! -e ran ] && [ ! -e tree/now.txt ] && [ ! -e missing ] || fail "$file: it went on"
done

# Its folder may be removed and made again while lull runs.
rm -r state
start_watcher --suite 's=cat times' --report results/now.txt
eventually has_finished 1
rm -r results
echo edited > tree/side
eventually has_finished 2
mkdir results
echo new > tree/side
eventually has_finished 3
expect_errors "lull: can't write the report: \"results/now.txt\": no such file or folder"
[ "$(sed 1d results/now.txt)" = "$(tail -n 1002 out)" ] || fail "the report didn't come back"
