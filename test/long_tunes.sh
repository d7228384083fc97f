#!/bin/sh
# Has the computers of the built program, $PROGRAM, play long tunes.
set -eu

fail() {
  echo "$1"
  exit 1
}

# Seed 2 soon leaves some dancers standing still. The checksums are of all that's printed, so they
# hold every move, and how each tie between moves is broken.
expect_game() {
  timeout 10 "$PROGRAM" --red "$1" --blue "$2" --beats 16000 --seed 2 > game ||
    fail "$1 against $2 shouldn't stall from seed 2"
  [ "$(tail -n 1 game)" = "$3" ] || fail "$1 against $2 should end with: $3"
  [ "$(cksum < game)" = "$4" ] || fail "$1 against $2 should make the same moves as ever"
}

expect_game steady steady 'Red wins by 1140.' '554528825 6423559'
expect_game steady easy 'Red wins by 2835.' '704636915 6300386'
