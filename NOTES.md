# Notes

## Rules that must always hold

1. A move swaps the two neighbors that it names, and nobody else. Canceling never changes where
   the dancers stand, so the printed braid leads from where they began to where they stand now.
2. Two opposite crossings cancel exactly when no crossing between them involves either ribbon. A
   pinned crossing is never lost, and no pair that could slide apart is left for the count.
3. A team's score is what the surviving crossings add up to, and I can count it from the printed
   braid. In a match, my total is the sum of my scores in the finished dances, whichever team I had.
4. The teams take turns, get as many moves as each other, and always have a move until the tune
   ends. A mistyped or refused move costs me nothing.
5. The computer plays by my rules, and makes the best move that it can see, however long the braid
   is.
6. A match has a winner or is a draw only when every round is finished, so that each player has had
   each team once on every ring. In a match to N points, somebody's total must also be at least N.
7. A dance of a match depends only on its seed, its players and its moves. Short of stopping,
   nothing done in another dance or between dances changes it, and nor does `--to` in place of
   `--match`.
8. A long tune between easy or steady computers doesn't stall, whatever the seed: 16,000 beats take
   about 10 seconds at most, and 64,000 under a minute.

## Other rules

These are the ones that neither SPEC.md nor README.md gives.

### A dance

- The teams begin standing alternately, each in a random order.
- Points go to the team whose ribbon is on top, whoever called the move. Passing over a teammate
  scores nothing, though it still pins.
- If a pair swaps back with the other ribbon on top, the two are twisted together, and both
  crossings stay.
- A pair rests after a swap that cancels, too. Either of them may still swap with someone else.
- A dance may repeat itself, as two steady computers can in a long tune.
- Tunes and typed lines have no limit. A line is held whole, in up to about ten times its size.
- The sharp computer is much slower than the others: two of them take about 4 s for 200 beats.
- Quitting a dance, or the end of the input, prints the braid so far and names no winner.

### A match

- If a person plays, the rules are shown once, at the start, and the prompt names the player as well
  as the team. The help says that `quit` will "stop the whole match, with no winner".
- The opening gives the length, as in "over 3 rounds", "to 50 points" or "to 1 point". Only with
  `--match` do the dances' headings give the number of rounds.
- Each dance but the last is followed by its line of the card and the totals.
- `score` costs no beat. In a single game it's an unknown word.
- Between dances, a line of only white space counts as Enter, which includes Unicode's spaces and
  zero-width ones. A move, `moves`, `hint` or a mistake just gets the question again.
- A match that's stopped prints its card. If it's stopped between dances, it prints no braid.
- There's no limit on the rounds that a match to N points may take.

### Options and exit codes

- A number in an option has to fit in 64 bits with its sign, so the largest is 9223372036854775807.
  `--match` and `--to` take a whole number from 1 up. Anything else is a wrong option.
- Giving both `--to` and `--match` is a wrong option. If an option's value is wrong as well, that's
  what is reported.
- If an option is given twice, the last one counts.
- If output is lost, as on a full disk, the game plays on, and then says so and exits with 101. A
  closed pipe ends it at once with 141.
