#!/bin/sh
# Checks that each side's build output stays in its own copy, or else that the user is told.
set -eu
. "$(dirname "$0")/common.sh"

make_sleepers

# A build that adds no file is told of once, and measuring goes on.
compare --build true -b 'a=sh b.sh'
expect_text 'a +slower'
expect_errors "lull: the build added no file to its copy; if its output goes elsewhere, both sides \
run the same program"

# Nothing is said of a file that .gitignore lists, of no build, or of one that fails.
echo out | tee old/.gitignore > tree/.gitignore
compare --build 'mkdir out && touch out/a.o' -b 'a=sh b.sh'
expect_errors ''
compare -b 'a=sh b.sh'
expect_errors ''
compare_exiting 2 --build false -b 'a=sh b.sh'
grep -q "the baseline's build exited with 1" errors || fail "it didn't tell of a failed build"
! grep -q 'added no file' out errors || fail "it told of a failed build's output"

# Cargo's variable would send both builds to one folder, outside the tree or in it.
target='${CARGO_TARGET_DIR:-target}'
for shared in "$PWD/shared" "$PWD/tree/shared"; do
  mkdir "$shared"
  export CARGO_TARGET_DIR="$shared"
  compare --build "mkdir -p $target && cp b.sh $target" -b "a=sh $target/b.sh"
  expect_text 'a +slower'
  expect_errors ''
  rmdir "$shared" || fail "a build wrote to $shared"
done

# None of the three reaches a build, a benchmark or a suite, and other variables are passed on.
export CARGO_BUILD_TARGET_DIR=x CARGO_BUILD_BUILD_DIR=/x CARGO_HOME=/y CFLAGS=-O1
line='test -z "${CARGO_TARGET_DIR+1}${CARGO_BUILD_TARGET_DIR+2}${CARGO_BUILD_BUILD_DIR+3}" &&
  test "$CFLAGS $CARGO_HOME" = "-O1 /y" && touch out'
compare --max-pairs 12 --build "$line" -b "a=$line" --suite "s=$line && echo lull-time a 1 s"

# Each command, on each side, gets all that a shell would but for those three.
export TOP="$PWD" CARGO_HOME=home CARGO_TARGET_DIRS=near CARGO_BUILD_TARGET=wasm EMPTY=
list='env | grep -vE "^(STET_.*|OLDPWD|PWD|SHLVL|_)=" | sort'
sh -c "$list" | grep -vE '^CARGO_(TARGET|BUILD_TARGET|BUILD_BUILD)_DIR=' > wanted
line="$list | diff \$TOP/wanted - > out"
compare $one_pair --build "$line" -b "a=$line" \
  --suite "s=$line && echo lull-time a 1 s"
