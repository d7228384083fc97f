#!/bin/sh
# Checks that a long tune between easy or steady computers doesn't stall, miscount or change its
# moves. The times are those of `stet test --thorough --scripts`. Without --thorough, the build is
# about three times as slow.
set -eu
. "$(dirname "$0")/helpers.sh"

"$PROGRAM" --red steady --blue easy --beats 2000 --seed 1 > game
expect_true_verdict game

# Seed 2 soon leaves some dancers standing still. The checksums are of all that's printed, so they
# hold every move, and how each tie between moves is broken.
expect_game() {
  timeout 10 "$PROGRAM" --red "$1" --blue "$2" --beats 16000 --seed 2 > game ||
    fail "$1 against $2 shouldn't stall from seed 2"
  [ "$(tail -n 1 game)" = "$3" ] || fail "$1 against $2 should end with: $3"
  [ "$(cksum < game)" = "$4" ] || fail "$1 against $2 should make the same moves as ever"
}

expect_game steady steady 'Red wins by 1140.' '554528825 6423559'
expect_game steady easy 'Red wins by 2835.' '704636915 6300386'

# Each pairing plays from a few fixed seeds, and from a fresh one. A game takes up to 2.5 seconds.
for seed in '--seed 3' '--seed 4' '--seed 5' '--seed -1' ''; do
  for red in easy steady; do
    for blue in easy steady; do
      timeout 10 "$PROGRAM" --red $red --blue $blue --beats 16000 $seed > game ||
        fail "$red against $blue stalled in: $(head -n 1 game)"
    done
  done
done
