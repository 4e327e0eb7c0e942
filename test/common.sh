# Shared by the scripts, which start in an empty folder.
export XDG_STATE_HOME="$PWD/state"

fail() { echo "$*"; echo "--- it printed:"; cat out; exit 1; }
expect_text() { grep -qE -- "$1" out || fail "expected '$1'"; }

# Tries a command for up to a minute, until it succeeds.
eventually() {
  for _ in $(seq 600); do
    if "$@"; then return; fi
    sleep 0.1
  done
  fail "never true: $*"
}

# Makes old/ and tree/, which differ in the file `side`.
make_trees() {
  mkdir old tree
  echo old > old/side
  echo new > tree/side
}

# Makes old/ and tree/, whose b.sh is four times as slow.
make_sleepers() {
  mkdir old tree
  echo 'sleep 0.02' > old/b.sh
  echo 'sleep 0.08' > tree/b.sh
}

# Measures tree/ against old/, with a fresh state folder. Standard error goes to the file `errors`.
compare() {
  rm -rf state
  timeout 60 "$PROGRAM" tree --baseline old --once --quiet 50ms "$@" > out 2> errors \
    || fail "$*: it exited with $?: $(cat errors)"
}

expect_errors() { [ "$(cat errors)" = "$1" ] || fail "expected '$1', and not '$(cat errors)'"; }
