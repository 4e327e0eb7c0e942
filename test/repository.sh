#!/bin/sh
# Checks which .gitignore files count, when the tree is a folder of a larger repository.
set -eu
. "$(dirname "$0")/common.sh"

# Looks at the tree `$tree`, from the folder `$from`.
look() {
  (cd "$from" && "$PROGRAM" "$tree" --once --quiet 50ms -b 'a=sh b.sh' $one_pair) \
    > out 2>&1 || fail "it exited with $?"
}

expect_baseline() { look && expect_text "is the baseline, so there's nothing to compare"; }
expect_new_version() { look && expect_text '^version [0-9a-f]{8}$'; }

# Makes a repository, runs a line in it, and keeps its lib/ as the baseline.
begin() {
  rm -rf state repo
  mkdir -p repo/lib
  printf '*.o\n/lib/gen\n' > repo/.gitignore
  echo 'sleep 0.02' > repo/lib/b.sh
  echo '!keep.o' > repo/lib/.gitignore
  (cd repo && eval "$1")
  expect_baseline
}

ln -s repo/lib alias
for make_git in 'mkdir .git' 'echo "gitdir: elsewhere" > .git'; do
  for place in .:repo/lib repo/lib:. .:alias; do
    from=${place%:*} tree=${place#*:}
    begin "$make_git"
    mkdir repo/lib/gen
    touch repo/lib/a.o repo/lib/gen/x
    expect_baseline
    touch repo/lib/keep.o
    expect_new_version
  done
done

# None counts if the tree is a repository itself, if it's in none, or if it's ignored.
from=. tree=repo/lib
for setup in 'mkdir .git lib/.git' : 'mkdir .git && echo /lib >> .gitignore'; do
  begin "$setup"
  touch repo/lib/a.o
  expect_new_version
done

# Builds in a listed folder above the tree aren't seen, so the user is told of it.
rm -rf state repo
mkdir -p old repo/lib repo/.git repo/target
echo target/ > repo/.gitignore
echo 'lull-time a 10 ms' > old/times
echo 'lull-time a 20 ms' > repo/lib/times
warning="lull: builds in \"../target\" aren't seen, as it's above the tree; name it with \
--build-folder, or leave it out with --ignore"
export TOP="$PWD"
tree=repo/lib
expect_doubled() { expect_text 's/a +slower +\+100.00%'; }

compare --suite 's=cat times'
expect_doubled
expect_errors "$warning"
for option in '--build-folder repo/target' '--ignore /../target'; do
  compare --suite 's=cat times' $option
  expect_doubled
  expect_errors ''
done

mkdir repo/lib/.git
compare --suite 's=cat times'
expect_doubled
expect_errors ''

# One that's made during the third pair is told of before the fourth.
rmdir repo/lib/.git repo/target
compare --suite 's=cat times; grep -c target $TOP/errors >> $TOP/told
  [ $(wc -l < $TOP/told) != 5 ] || mkdir $TOP/repo/target'
expect_doubled
expect_errors "$warning"
[ "$(echo $(uniq -c told))" = '6 0 18 1' ] || fail "the runs found these warnings: $(cat told)"
