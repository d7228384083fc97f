#!/bin/sh
# Plays the built program, $PROGRAM, in an empty folder.
set -eu

fail() {
  echo "$1"
  exit 1
}

# Adds up the crossings that are listed beside the final braid, and compares that with the result.
recount() {
  expected=$(awk '
    /^The tune ends/ { counting = 1 }
    counting && match($0, /[RB][1-4] over [RB][1-4]/) {
      top = substr($0, RSTART, 1)
      if (top != substr($0, RSTART + 8, 1)) points[top] += substr($0, RSTART + 9, 1)
    }
    END {
      lead = points["R"] - points["B"]
      if (lead > 0) print "Red wins by " lead "."
      else if (lead < 0) print "Blue wins by " (-lead) "."
      else print "It\047s a draw."
    }' "$1")
  [ "$(tail -n 1 "$1")" = "$expected" ] || fail "$1 should end with: $expected"
}

"$PROGRAM" --help | grep -q usage

# A player on a pipe answers each prompt only once it has arrived, and takes every hint.
mkfifo answers
timeout 60 "$PROGRAM" --seed 3 < answers | {
  exec 3> answers
  answer=hint
  while IFS= read -r line; do
    printf '%s\n' "$line"
    case $line in
      'Hint: '*) answer=$(echo "$line" | cut -d ' ' -f 2-4) ;;
      'Your move, Blue.')
        echo "$answer" >&3
        answer=hint
        ;;
    esac
  done
} > hinted
[ "$(grep -c '^Blue calls: ' hinted)" = 8 ] || fail "Blue should have made 8 moves"
recount hinted

"$PROGRAM" --red steady --blue easy --beats 2000 --seed 1 > long
recount long

# Seed 1 deals R1 B4 R4 B1 R2 B3 R3 B2. Half of the ring twists for half of a long tune, and then
# stands still, so its crossings lie far back in the braid. The game takes about a second.
awk 'BEGIN {
  for (i = 0; i < 2000; i++) print "r1 b4\nr4 b1\nb4 r1\nb1 r4"
  for (i = 0; i < 2000; i++) print "r2 b3\nr3 b2\nb3 r2\nb2 r3"
}' > twists
timeout 30 "$PROGRAM" --red human --beats 16000 --seed 1 < twists > lopsided ||
  fail "a long tune shouldn't stall when some of the dancers stand still"
[ "$(grep -c ' calls: ' lopsided)" = 16000 ] || fail "every twist should have been danced"
recount lopsided

# So it is for random dances, with pins, unravelings and questions, in any stretch of the ring.
for first in 0 3 6; do
  awk -v first=$first 'BEGIN {
    srand(first)
    split("r1 b4 r4 b1 r2 b3 r3 b2", ring)
    for (beat = 0; beat < 16000; beat++) {
      do { left = (first + (beat < 8000 ? 0 : 4) + int(rand() * 3)) % 8 + 1 } while (left == resting)
      resting = left
      right = left % 8 + 1
      if (beat % 1000 == 0) print "moves\nbraid"
      print ring[left], (rand() < 0.5 ? "over" : "under"), ring[right]
      swapped = ring[left]; ring[left] = ring[right]; ring[right] = swapped
    }
  }' > steps
  timeout 30 "$PROGRAM" --red human --beats 16000 --seed 1 < steps > wandering ||
    fail "a long tune that starts at place $first shouldn't stall"
  recount wandering
done

# A long match doesn't slow down as its card grows, and its totals are those of the printed braids.
# Its input is a folder, which can't be read, and two computers never try.
timeout 60 "$PROGRAM" --red easy --blue easy --beats 4 --seed 1 --match 20000 < . > rounds ||
  fail "a long match shouldn't stall"
expected=$(awk '
  /^Round .* Home is / { home = /Home is Red/ ? "R" : "B"; counting = 0 }
  /^The tune ends/ { counting = 1 }
  counting && match($0, /[RB][1-4] over [RB][1-4]/) {
    top = substr($0, RSTART, 1)
    if (top != substr($0, RSTART + 8, 1)) points[top == home] += substr($0, RSTART + 9, 1)
  }
  END { print "Total: Home " points[1] ", Away " points[0] }' rounds)
[ "$(tail -n 2 rounds | head -n 1)" = "$expected" ] || fail "the match should end with: $expected"
[ "$(grep -c '^The tune ends' rounds)" = 40000 ] || fail "every round should have two dances"

# Playing to that match's higher total gives the same match, without the number of rounds.
points=$(echo "$expected" | tr -cs '0-9' '\n' | sort -n | tail -n 1)
timeout 60 "$PROGRAM" --red easy --blue easy --beats 4 --seed 1 --to "$points" < . > points ||
  fail "a match to many points shouldn't stall"
sed -e "2s/over 20000 rounds/to $points points/" -e 's/ of 20000, dance/, dance/' rounds |
  cmp -s - points || fail "a match to $points points should have the dances of --match 20000"

# A match of a billion rounds, or to the most points, starts at once.
for length in '--match 1000000000' '--to 9223372036854775807'; do
  timeout 10 "$PROGRAM" $length --seed 1 < /dev/null > endless
  [ "$(tail -n 1 endless)" = "The match stops unfinished, with no winner." ] ||
    fail "the end of the input should stop a match with $length"
done

# A huge line that isn't text is just another mistake.
head -c 10000000 /dev/zero | tr '\0' '\377' | "$PROGRAM" --seed 1 > garbled
grep -q '^Type a move' garbled || fail "a garbled line should get a reminder"

# A folder is input that can't be read.
status=0
"$PROGRAM" --seed 1 < . > /dev/null 2> complaint || status=$?
[ "$status" = 1 ] || fail "unreadable input should exit with 1, and not $status"
grep -q '^maypole: ' complaint || fail "unreadable input should be reported"

# Output that's lost to a full disk is never taken for success.
status=0
"$PROGRAM" --blue easy --seed 1 > /dev/full 2> complaint || status=$?
[ "$status" = 101 ] || fail "lost output should exit with 101, and not $status"
grep -q 'standard output' complaint || fail "lost output should be reported"

# A reader that goes away ends even the longest tune.
{
  timeout 30 "$PROGRAM" --blue easy --beats 1000000000 --seed 1 || echo $? > status
} | head -n 1 > /dev/null
[ "$(cat status)" = 141 ] || fail "a closed pipe should end the game with 141"
