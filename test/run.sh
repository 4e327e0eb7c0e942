#!/bin/sh
# Builds and times real commands.
set -eu
. "$(dirname "$0")/common.sh"

mkdir old tree
printf '#!/bin/sh\nsleep 0.15\n' > old/parse.in
printf '#!/bin/sh\n' > old/emit.in
cp old/parse.in tree/emit.in
cp old/emit.in tree/parse.in
chmod +x old/* tree/*
before=$(ls -lR --full-time tree old)

"$PROGRAM" tree --baseline old --once --quiet 50ms --build 'cp parse.in parse && cp emit.in emit' \
  -b parse=./parse -b emit=./emit > out 2>&1 || fail "it exited with $?"
expect_text 'parse +faster'
expect_text 'emit +slower'
[ "$(ls -lR --full-time tree old)" = "$before" ] || fail "it changed the sources"

# Its own output, in a file in the tree, isn't a source, so the earlier samples still serve.
(cd tree && "$PROGRAM" --once --quiet 50ms --build 'cp parse.in parse && cp emit.in emit' \
  -b parse=./parse > 'lull[1].log' 2> errors)
mv 'tree/lull[1].log' out
expect_text 'earlier pairs'

# A deeper file of the same name is still a source.
mkdir tree/lib
: > tree/lib/errors
(cd tree && "$PROGRAM" --baseline . --once --quiet 50ms -b a=true > ../out 2> errors)
[ -f state/lull/*/baseline/lib/errors ] || fail "a source was taken for its own output"
[ ! -e state/lull/*/baseline/errors ] || fail "its own output was taken for a source"

# An output that's among the sources is rebuilt if it's out of date, on either side, as by make.
mkdir stale fresh
echo 'sleep 0.15' | tee stale/work.c > fresh/work.o
echo true | tee stale/work.o > fresh/work.c
touch -d '1 hour ago' stale/work.o fresh/work.o
"$PROGRAM" fresh --baseline stale --once --quiet 50ms --max-pairs 20 \
  --build '[ ! work.c -nt work.o ] || cp work.c work.o' -b 'work=sh work.o' > out 2>&1 \
  || fail "it exited with $?"
expect_text 'work +faster'

# Its own output isn't activity in a build folder outside the tree, either.
mkdir build
"$PROGRAM" fresh --once --quiet 50ms --max-pairs 13 --build-folder build -b a=true -b b=: \
  > build/log 2>&1
mv build/log out
! grep -q discarded out || fail "its own output spoiled a pair"

# A start that can't write its report, or even the baseline's line, leaves the kept baseline.
look() { "$PROGRAM" fresh --once --quiet 50ms $one_pair -b a=true "$@"; }
look > out 2>&1
kept=$(head -n 1 out)
for refusal in '--report missing/r' '> /dev/full'; do
  code=0
  eval "look --baseline fresh $refusal" 2> errors || code=$?
  look > out 2>&1
  [ $code = 2 ] && [ "$(head -n 1 out)" = "$kept" ] || fail "$refusal: it exited with $code"
done
