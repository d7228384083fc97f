#!/bin/sh
# Checks that a long match doesn't stall or miscount, with --match or with --to.
set -eu
. "$(dirname "$0")/helpers.sh"

# A long match doesn't slow down as its card grows, and its totals are those of the printed braids.
# Its input is a folder, which can't be read, and two computers never try.
timeout 60 "$PROGRAM" --red easy --blue easy --beats 4 --seed 1 --match 20000 < . > rounds ||
  fail "a long match shouldn't stall"
totals=$(recount rounds)
expected="Total: Home ${totals% *}, Away ${totals#* }"
[ "$(tail -n 2 rounds | head -n 1)" = "$expected" ] || fail "the match should end with: $expected"
[ "$(grep -c '^The tune ends' rounds)" = 40000 ] || fail "every round should have two dances"

# Playing to that match's higher total gives the same match, without the number of rounds.
points=$(printf '%s\n' $totals | sort -n | tail -n 1)
timeout 60 "$PROGRAM" --red easy --blue easy --beats 4 --seed 1 --to "$points" < . > points ||
  fail "a match to many points shouldn't stall"
sed -e "2s/over 20000 rounds/to $points points/" -e 's/ of 20000, dance/, dance/' rounds |
  cmp -s - points || fail "a match to $points points should have the dances of --match 20000"

# A match of a billion rounds, or to the most points, starts at once.
for length in '--match 1000000000' '--to 9223372036854775807'; do
  timeout 10 "$PROGRAM" $length --seed 1 < /dev/null > endless
  [ "$(tail -n 1 endless)" = "The match stops unfinished, with no winner." ] ||
    fail "the end of the input should stop a match with $length"
done
