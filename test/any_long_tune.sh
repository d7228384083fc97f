#!/bin/sh
# Checks that the search of the built program, $PROGRAM, doesn't slow down in a long braid, whoever
# plays and whichever dancers stand still. The times are those of `stet test --thorough --scripts`.
# Without --thorough, the build is about three times as slow.
set -eu

status=0
fail() {
  echo "$1"
  status=1
}

# Each pairing plays from a few fixed seeds, and from a fresh one. A game takes up to 2.5 seconds.
for seed in '--seed 3' '--seed 4' '--seed 5' '--seed -1' ''; do
  for red in easy steady; do
    for blue in easy steady; do
      timeout 10 "$PROGRAM" --red $red --blue $blue --beats 16000 $seed > game ||
        fail "$red against $blue stalled in: $(head -n 1 game)"
    done
  done
done

# Seed 1 deals R1 B4 R4 B1 R2 B3 R3 B2. After a crossing in each pair, two people dance in just a
# stretch of the ring, and then ask for hints, which search as deep as the sharp computer does. A
# game takes about a second.
for first in 0 3 6; do
  awk -v first=$first 'BEGIN {
    srand(first)
    print "r1 b4\nr4 b1\nr2 b3\nr3 b2"
    split("b4 r1 b1 r4 b3 r2 b2 r3", ring)
    resting = 7
    for (beat = 4; beat < 16000; beat++) {
      do { left = (first + int(rand() * 3)) % 8 + 1 } while (left == resting)
      resting = left
      right = left % 8 + 1
      if (beat >= 15000 && beat % 100 == 0) print "hint"
      print ring[left], (rand() < 0.5 ? "over" : "under"), ring[right]
      swapped = ring[left]; ring[left] = ring[right]; ring[right] = swapped
    }
  }' > steps
  timeout 10 "$PROGRAM" --red human --beats 16000 --seed 1 < steps > game &&
    [ "$(grep -c '^Hint: ' game)" = 10 ] ||
    fail "hints stalled in a long tune that's danced from place $first"
done

exit $status
