#!/bin/sh
# Checks that a tune of 16,000 beats between two people doesn't stall, and nor do the questions that
# they ask in it, whichever dancers stand still. Each game takes about a second.
set -eu
. "$(dirname "$0")/helpers.sh"

# Seed 1 deals R1 B4 R4 B1 R2 B3 R3 B2.
play_within() {
  timeout "$1" "$PROGRAM" --red human --beats 16000 --seed 1
}

# Prints 16,000 allowed moves for that ring, whose places are numbered from 0. The dance opens with
# a swap at each of the places that are listed in $3, if any. Its random moves then keep to the
# three places from $1 for the first half of the tune, and to the three from $2 for the second.
random_dance() {
  awk -v early="$1" -v late="$2" -v opening="${3-}" 'BEGIN {
    srand(early)
    split("r1 b4 r4 b1 r2 b3 r3 b2", ring)
    fixed = split(opening, places)
    for (beat = 1; beat <= 16000; beat++) {
      if (beat <= fixed) {
        left = places[beat] + 1
        passes = "over"
      } else {
        from = beat <= 8000 ? early : late
        do { left = (from + int(rand() * 3)) % 8 + 1 } while (left == resting)
        passes = rand() < 0.5 ? "over" : "under"
      }
      resting = left
      right = left % 8 + 1
      print ring[left], passes, ring[right]
      swapped = ring[left]; ring[left] = ring[right]; ring[right] = swapped
    }
  }'
}

# Half of the ring twists for half of the tune, and then stands still, so its crossings lie far back
# in the braid.
awk 'BEGIN {
  for (i = 0; i < 2000; i++) print "r1 b4\nr4 b1\nb4 r1\nb1 r4"
  for (i = 0; i < 2000; i++) print "r2 b3\nr3 b2\nb3 r2\nb2 r3"
}' > twists
play_within 30 < twists > lopsided ||
  fail "a long tune shouldn't stall when some of the dancers stand still"
[ "$(grep -c ' calls: ' lopsided)" = 16000 ] || fail "every twist should have been danced"
expect_true_verdict lopsided

# A random dance, with pins, unravelings and questions, moves across the ring halfway through.
for place in 0 3 6; do
  random_dance $place $((place + 4)) | awk 'NR % 1000 == 1 { print "moves\nbraid" } 1' > steps
  play_within 30 < steps > wandering ||
    fail "a long tune that starts at place $place shouldn't stall"
  expect_true_verdict wandering
done

# After a crossing in each pair, the dance keeps to one stretch of the ring. It ends with ten hints,
# which search as deep as the sharp computer does.
for place in 0 3 6; do
  random_dance $place $place '0 2 4 6' |
    awk 'NR > 15000 && NR % 100 == 1 { print "hint" } 1' > steps
  play_within 10 < steps > hinted && [ "$(grep -c '^Hint: ' hinted)" = 10 ] ||
    fail "hints shouldn't stall in a long tune that's danced from place $place"
done
