#!/bin/sh
# Checks which .gitignore files count, when the tree is a folder of a larger repository.
set -eu
. "$(dirname "$0")/common.sh"

# Looks at the tree `$tree`, from the folder `$from`.
look() {
  (cd "$from" && "$PROGRAM" "$tree" --once --quiet 50ms -b 'a=sh b.sh' --min-pairs 1 --max-pairs 1) \
    > out 2>&1 || fail "it exited with $?"
}

expect_baseline() { look && expect_text "is the baseline, so there's nothing to compare"; }
expect_new_version() { look && expect_text '^version [0-9a-f]{8}$'; }

# Makes a repository, runs a line in it, and keeps its lib/ as the baseline.
begin() {
  rm -rf state repo
  mkdir -p repo/lib
  printf '*.o\n/lib/gen\n' > repo/.gitignore
  echo 'sleep 0.02' > repo/lib/b.sh
  echo '!keep.o' > repo/lib/.gitignore
  (cd repo && eval "$1")
  expect_baseline
}

ln -s repo/lib alias
for make_git in 'mkdir .git' 'echo "gitdir: elsewhere" > .git'; do
  for place in .:repo/lib repo/lib:. .:alias; do
    from=${place%:*} tree=${place#*:}
    begin "$make_git"
    mkdir repo/lib/gen
    touch repo/lib/a.o repo/lib/gen/x
    expect_baseline
    touch repo/lib/keep.o
    expect_new_version
  done
done

# None counts if the tree is a repository itself, if it's in none, or if it's ignored.
from=. tree=repo/lib
for setup in 'mkdir .git lib/.git' : 'mkdir .git && echo /lib >> .gitignore'; do
  begin "$setup"
  touch repo/lib/a.o
  expect_new_version
done
