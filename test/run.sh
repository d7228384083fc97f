#!/bin/sh
# Plays long tunes.
set -eu
. "$(dirname "$0")/helpers.sh"

"$PROGRAM" --red steady --blue easy --beats 2000 --seed 1 > long
expect_true_verdict long

# Seed 1 deals R1 B4 R4 B1 R2 B3 R3 B2. Half of the ring twists for half of a long tune, and then
# stands still, so its crossings lie far back in the braid. The game takes about a second.
awk 'BEGIN {
  for (i = 0; i < 2000; i++) print "r1 b4\nr4 b1\nb4 r1\nb1 r4"
  for (i = 0; i < 2000; i++) print "r2 b3\nr3 b2\nb3 r2\nb2 r3"
}' > twists
timeout 30 "$PROGRAM" --red human --beats 16000 --seed 1 < twists > lopsided ||
  fail "a long tune shouldn't stall when some of the dancers stand still"
[ "$(grep -c ' calls: ' lopsided)" = 16000 ] || fail "every twist should have been danced"
expect_true_verdict lopsided

# So it is for random dances, with pins, unravelings and questions, in any stretch of the ring.
for first in 0 3 6; do
  awk -v first=$first 'BEGIN {
    srand(first)
    split("r1 b4 r4 b1 r2 b3 r3 b2", ring)
    for (beat = 0; beat < 16000; beat++) {
      do { left = (first + (beat < 8000 ? 0 : 4) + int(rand() * 3)) % 8 + 1 } while (left == resting)
      resting = left
      right = left % 8 + 1
      if (beat % 1000 == 0) print "moves\nbraid"
      print ring[left], (rand() < 0.5 ? "over" : "under"), ring[right]
      swapped = ring[left]; ring[left] = ring[right]; ring[right] = swapped
    }
  }' > steps
  timeout 30 "$PROGRAM" --red human --beats 16000 --seed 1 < steps > wandering ||
    fail "a long tune that starts at place $first shouldn't stall"
  expect_true_verdict wandering
done
