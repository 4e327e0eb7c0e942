#!/bin/sh
# Checks that what a run leaves in its copy never counts against one side alone.
set -eu
. "$(dirname "$0")/common.sh"

export TOP="$PWD"
level='s/a +undecided +\+0.00% \(\+0.00% to \+0.00%\), 12 pairs, (. discarded, )?within 2%'
is_level() { [ "$(grep -cE "$level" out)" = $1 ]; }

# Gives both sides this script, and the tree a note.
begin() {
  rm -rf state old tree count
  mkdir old tree
  echo "$1" | tee old/b > tree/b
  : > tree/note
}

# One version's pairs leave nothing for the next version's, and nothing is built again for that.
check_edit() {
  begin 'echo x >> hist; echo lull-time a $(wc -l < hist) ms'
  start_watcher --suite 's=sh b' "$@"
  eventually has_finished 1
  echo edited > tree/note
  eventually has_finished 2
  kill $watcher
  wait_for_watcher
  is_level 2 || fail "$*: the same code wasn't level"
}

check_edit
check_edit --build 'touch built; echo >> $TOP/count'
[ "$(wc -l < count)" = 3 ] || fail "there were $(wc -l < count) builds"

# An input that's made on first use is made once, and again if a save cuts that short on either side.
for cut_at in 0 1 2; do
  begin '[ -f data ] || {
      echo 5 > data
      echo >> $TOP/count
      [ $(wc -l < $TOP/count) != '$cut_at' ] || { touch $TOP/tree/note; sleep 30; }
      echo 10 > data
    }
    echo lull-time a $(cat data) ms'
  compare --suite 's=sh b'
  is_level 1 || fail "a save in run $cut_at left it uneven"
  [ $cut_at = 0 ] || expect_text '1 discarded'
  [ "$(wc -l < count)" = $((cut_at + 2)) ] || fail "the input was made $(wc -l < count) times"
done

# A benchmark that fails leaves nothing for another.
begin 'echo lull-time a $(cat data) ms'
echo 10 | tee old/data > tree/data
compare_exiting 1 --suite 's=sh b' -b 'x=echo 5 > data; exit 1'
is_level 1 || fail "a failure left it uneven"
expect_text 'x +undecided +0 pairs, the baseline exited with 1'

# After a discarded pair, a run finds all that its build left, and in the place where it left it.
begin 'find . -printf "%p %y %m %T@ %l\n" | sort | diff $TOP/listed.$(ls | grep -c note) - || exit 1
  [ one -ef deep/two ] && [ "$(cat by_path)" = one ] && [ $(du -k sparse | cut -f 1) -lt 1000 ] &&
    cmp sparse $TOP/sparse || exit 2
  [ -e $TOP/count ] || { touch $TOP/count $TOP/tree/note; rm -rf ./*; chmod 0 .; sleep 30; }
  echo lull-time a 1 ms'
truncate -s 20M sparse
printf middle | dd of=sparse bs=1 seek=9999999 conv=notrunc 2> /dev/null
compare $one_pair --suite 's=sh b' --build 'mkdir -p deep/empty locked
  echo one > one; ln one deep/two; ln -s $PWD/one by_path; mkfifo pipe; cp $TOP/sparse .
  chmod 4751 one; chmod 555 locked; touch -h -d 2001-02-03T04:05:06.789 by_path deep pipe
  find . -printf "%p %y %m %T@ %l\n" | sort > $TOP/listed.$(ls | grep -c note)'
expect_text 's/a +undecided +1 pair, 1 discarded'
