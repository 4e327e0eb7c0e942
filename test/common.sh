# Shared by the scripts, which start in an empty folder.
export XDG_STATE_HOME="$PWD/state"

fail() { echo "$*"; echo "--- it printed:"; cat out; exit 1; }
expect_text() { grep -qE -- "$1" out || fail "expected '$1'"; }
