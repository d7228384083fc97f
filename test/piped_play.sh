#!/bin/sh
# Plays over real pipes, a line at a time and with a huge line.
set -eu
. "$(dirname "$0")/helpers.sh"

# A player on a pipe answers each prompt only once it has arrived, and takes every hint.
mkfifo answers
timeout 60 "$PROGRAM" --seed 3 < answers | {
  exec 3> answers
  answer=hint
  while IFS= read -r line; do
    printf '%s\n' "$line"
    case $line in
      'Hint: '*) answer=$(echo "$line" | cut -d ' ' -f 2-4) ;;
      'Your move, Blue.')
        echo "$answer" >&3
        answer=hint
        ;;
    esac
  done
} > hinted
[ "$(grep -c '^Blue calls: ' hinted)" = 8 ] || fail "Blue should have made 8 moves"
expect_true_verdict hinted

# A huge line that isn't text is just another mistake.
head -c 10000000 /dev/zero | tr '\0' '\377' | "$PROGRAM" --seed 1 > garbled
grep -q '^Type a move' garbled || fail "a garbled line should get a reminder"
