#!/bin/sh
# Checks that the user is told of a build folder that's a link out of the tree.
set -eu
. "$(dirname "$0")/common.sh"

make_sleepers
mkdir disk tree/inside
: > file
echo /target | tee old/.gitignore > tree/.gitignore
warning="lull: builds in \"target\" aren't seen, as it's a link out of the tree; name it with \
--build-folder, or leave it out with --ignore"

ln -s ../disk tree/target
compare -b 'a=sh b.sh'
expect_text 'a +slower'
expect_errors "$warning"

expect_silence() {
  compare -b 'a=sh b.sh' $one_pair "$@"
  expect_errors ''
}

expect_silence --build-folder tree/target
expect_silence --build-folder disk
expect_silence --ignore target
for place in ../file ../nothing inside target; do
  ln -sfn $place tree/target
  expect_silence
done

# A link that's made later is told of once the tree is quiet, and not after later saves.
rm -r state tree/target
start_watcher -b 'a=sh b.sh'
has_verdicts() { [ "$(grep -c slower out)" = $1 ]; }
eventually has_verdicts 1
expect_errors ''
ln -s ../disk tree/target
eventually test -s errors
for count in 2 3; do
  echo "# $count" >> tree/b.sh
  eventually has_verdicts $count
done
expect_errors "$warning"
