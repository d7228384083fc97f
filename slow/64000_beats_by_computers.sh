#!/bin/sh
# Times tunes of 64,000 beats between easy and steady computers, which takes about two minutes.
# After `stet build`, run it as: PROGRAM=tmp/main slow/64000_beats_by_computers.sh
set -eu
. "$(dirname "$0")/../test/helpers.sh"

game=$(mktemp)
trap 'rm "$game"' EXIT

for seed in 1 2 3 4; do
  for red in easy steady; do
    for blue in easy steady; do
      start=$(date +%s)
      timeout 60 "$PROGRAM" --red $red --blue $blue --beats 64000 --seed $seed > "$game" ||
        fail "$red against $blue shouldn't stall from seed $seed"
      echo "$red against $blue, seed $seed, $(($(date +%s) - start)) s: $(tail -n 1 "$game")"
    done
  done
done
