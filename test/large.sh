#!/bin/sh
# Measures a tree of 20,000 files in 1,000 folders, with a file of 100 MB and some awkward names.
set -eu
. "$(dirname "$0")/common.sh"

mkdir tree
for folder in $(seq 1000); do
  mkdir tree/$folder
  for file in $(seq 20); do echo $folder $file > tree/$folder/$file; done
done
truncate -s 100M tree/large
odd=$(printf 'tree/-a \377\nb')
mkdir "$odd"
echo odd > "$odd/$(printf '\376')"
ln -s ../large "$odd/link"

"$PROGRAM" tree --once --quiet 20ms -b a=true > out 2>&1 || fail "it exited with $?"
expect_text 'is the baseline'
diff -r --no-dereference tree state/lull/*/baseline > out || fail "the copy differs"

echo edited > tree/1000/20
"$PROGRAM" tree --once --quiet 20ms -b 'a=grep -q edited 1000/20 || sleep 0.15' > out 2>&1 \
  || fail "it exited with $?"
expect_text 'a +faster'

# Next it's in a repository that lists a link in each folder, and its build adds no file.
mkdir .git disk
echo target > .gitignore
for folder in $(seq 1000); do ln -s ../../disk tree/$folder/target; done
ln -s ../../disk "$odd/target"
"$PROGRAM" tree --once --quiet 20ms --build true -b 'a=grep -q edited 1000/20 || sleep 0.15' \
  > out 2>&1 || fail "it exited with $?"
expect_text 'a +faster'
expect_text 'added no file'
[ "$(grep -c "aren't seen" out)" = 1001 ] || fail "each link wasn't told of once"

# A build may leave folders that are nested deeper than a path can name.
rm -rf .git tree state
make_trees
compare $one_pair --build 'mkdir -p $(seq -s / 1500) && touch built' \
  -b 'a=[ $(find . -type d -printf x | wc -c) = 1501 ]'
expect_text '1 pair'
