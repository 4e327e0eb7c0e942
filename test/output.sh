#!/bin/sh
# Checks that each side's build output stays in its own copy.
set -eu
. "$(dirname "$0")/common.sh"

make_sleepers

# Cargo's variable would send both builds to one folder, outside the tree or in it.
target='${CARGO_TARGET_DIR:-target}'
for shared in "$PWD/shared" "$PWD/tree/shared"; do
  mkdir "$shared"
  export CARGO_TARGET_DIR="$shared"
  compare --build "mkdir -p $target && cp b.sh $target" -b "a=sh $target/b.sh"
  expect_text 'a +slower'
  expect_errors ''
  rmdir "$shared" || fail "a build wrote to $shared"
done

# Other variables are passed on.
export CARGO_BUILD_TARGET_DIR=x CFLAGS=-O1
line='test -z "${CARGO_BUILD_TARGET_DIR+set}" && test "$CFLAGS" = -O1 && touch out'
compare --max-pairs 12 --build "$line" -b "a=$line"

# Each build and benchmark, on each side, gets all that a shell would but for those two.
export TOP="$PWD" CARGO_HOME=home CARGO_TARGET_DIRS=near CARGO_BUILD_TARGET=wasm EMPTY=
list='env | grep -vE "^(STET_.*|OLDPWD|PWD|SHLVL|_)=" | sort'
sh -c "$list" | grep -vE '^CARGO_(BUILD_)?TARGET_DIR=' > wanted
line="$list | diff \$TOP/wanted - > out"
compare --min-pairs 1 --max-pairs 1 --build "$line" -b "a=$line"
