#!/bin/sh
# Checks how the program ends after --help, and when its input or its output goes wrong.
set -eu
. "$(dirname "$0")/helpers.sh"

"$PROGRAM" --help > usage || fail "--help should exit with 0"
grep -q usage usage || fail "--help should print the usage"

# A folder is input that can't be read.
status=0
"$PROGRAM" --seed 1 < . > /dev/null 2> complaint || status=$?
[ "$status" = 1 ] || fail "unreadable input should exit with 1, and not $status"
grep -q '^maypole: ' complaint || fail "unreadable input should be reported"

# Output that's lost to a full disk is never taken for success.
status=0
"$PROGRAM" --blue easy --seed 1 > /dev/full 2> complaint || status=$?
[ "$status" = 101 ] || fail "lost output should exit with 101, and not $status"
grep -q 'standard output' complaint || fail "lost output should be reported"

# A reader that goes away ends even the longest tune.
{
  timeout 30 "$PROGRAM" --blue easy --beats 1000000000 --seed 1 || echo $? > status
} | head -n 1 > /dev/null
[ "$(cat status)" = 141 ] || fail "a closed pipe should end the game with 141"
