# Shared by the scripts, which start in an empty folder.
export XDG_STATE_HOME="$PWD/state"

fail() { echo "$*"; echo "--- it printed:"; cat out errors 2> /dev/null; exit 1; }
expect_text() { grep -qE -- "$1" out || fail "expected '$1'"; }
expect_errors() { [ "$(cat errors)" = "$1" ] || fail "expected '$1', and not '$(cat errors)'"; }

# Tries a command for up to a minute, until it succeeds.
eventually() {
  for _ in $(seq 600); do
    if "$@"; then return; fi
    sleep 0.1
  done
  fail "never true: $*"
}

# Makes old/ and tree/, which differ in the file `side`.
make_trees() {
  mkdir old tree
  echo old > old/side
  echo new > tree/side
}

# Makes old/ and tree/, whose b.sh is four times as slow.
make_sleepers() {
  mkdir old tree
  echo 'sleep 0.02' > old/b.sh
  echo 'sleep 0.08' > tree/b.sh
}

tree=tree
one_pair='--min-pairs 1 --max-pairs 1'

# Measures `$tree` against old/, with a fresh state folder, and expects the exit code that's given first.
# Standard output goes to the file `out`, and standard error to `errors`.
compare_exiting() {
  wanted=$1 code=0
  shift
  rm -rf state
  timeout 60 "$PROGRAM" "$tree" --baseline old --once --quiet 50ms "$@" > out 2> errors || code=$?
  [ $code = $wanted ] || fail "$*: it exited with $code"
}

compare() { compare_exiting 0 "$@"; }

# Like `compare`, but in the background, with no --once, and with the state folder as it is. Its process
# is `$watcher`, and ends with the script.
start_watcher() {
  : > out
  "$PROGRAM" "$tree" --baseline old --quiet 50ms "$@" > out 2> errors &
  watcher=$!
  trap 'kill -9 $watcher 2> /dev/null || true' EXIT
}

# Sets `$code` to the watcher's exit code.
wait_for_watcher() {
  code=0
  wait $watcher 2> /dev/null || code=$?
}

# Whether the suite s has had this many closing lines.
has_finished() { [ "$(grep -c '^  s: ' out)" = $1 ]; }
