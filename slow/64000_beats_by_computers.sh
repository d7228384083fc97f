#!/bin/sh
# Times tunes of 64,000 beats between easy and steady computers, which takes about two minutes.
# After `stet build`, run it as: PROGRAM=tmp/main slow/64000_beats_by_computers.sh
#
# These are the longest times that were measured, over the seeds from 1 to 20:
#
#   Players                            16,000 beats  64,000 beats
#   two easy computers                        0.3 s         4.5 s
#   easy and steady, either way round         1.2 s         7.2 s
#   two steady computers                      2.4 s        14.5 s
set -eu
. "$(dirname "$0")/../test/helpers.sh"

game=$(mktemp)
trap 'rm "$game"' EXIT

for seed in 1 2 3 4; do
  for red in easy steady; do
    for blue in easy steady; do
      start=$(date +%s)
      timeout 60 "$PROGRAM" --red $red --blue $blue --beats 64000 --seed $seed > "$game" ||
        fail "$red against $blue shouldn't stall from seed $seed"
      echo "$red against $blue, seed $seed, $(($(date +%s) - start)) s: $(tail -n 1 "$game")"
    done
  done
done
