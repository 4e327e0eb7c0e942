# Shared by the scripts, which start in an empty folder.
export XDG_STATE_HOME="$PWD/state"

fail() { echo "$*"; echo "--- it printed:"; cat out; exit 1; }
expect_text() { grep -qE -- "$1" out || fail "expected '$1'"; }

# Tries a command for up to a minute, until it succeeds.
eventually() {
  for _ in $(seq 600); do
    if "$@"; then return; fi
    sleep 0.1
  done
  fail "never true: $*"
}

# Makes old/ and tree/, which differ in the file `side`.
make_trees() {
  mkdir old tree
  echo old > old/side
  echo new > tree/side
}
