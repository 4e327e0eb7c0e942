#!/bin/sh
# Checks that each side's build output stays in its own copy.
set -eu
. "$(dirname "$0")/common.sh"

make_sleepers

# Cargo's variable would send both builds to one folder, outside the tree or in it.
target='${CARGO_TARGET_DIR:-target}'
for shared in "$PWD/shared" "$PWD/tree/shared"; do
  mkdir "$shared"
  export CARGO_TARGET_DIR="$shared"
  compare --build "mkdir -p $target && cp b.sh $target" -b "a=sh $target/b.sh"
  expect_text 'a +slower'
  expect_errors ''
  rmdir "$shared" || fail "a build wrote to $shared"
done

# Other variables are passed on.
export CARGO_BUILD_TARGET_DIR=x CFLAGS=-O1
line='test -z "${CARGO_BUILD_TARGET_DIR+set}" && test "$CFLAGS" = -O1 && touch out'
compare --max-pairs 12 --build "$line" -b "a=$line"
