# Reviews

## 2027-01-09, at 1c457a4

No bug found.

### For the owner to decide

- **Reaching N in a round's first dance doesn't end a `--to N` match.** The ticket ends it "once a
  player's total on the scorecard has reached N". NOTES.md keeps rule 7 on purpose, and asks the
  same question. It can change who wins. With `--red human --seed 1 --beats 2 --to 4`, type `r1 b4`
  and `b3 r2`, and the card reads Home 4, Away 2. By the ticket, Home wins by 2. The program waits
  for another dance. Enter, `r1 b4` and `r2 b1` then give "Away wins the match by 3", and `quit`
  gives "The match stops unfinished, with no winner". It's common: N was reached in a first dance
  in 175 of 300 matches to 50 between steady computers.
- **Two computers of the same level draw a match,** as in `--red sharp --blue sharp --seed 1
  --to 500` (510 each). Both dances of a round have the same seed, so they're the same game with
  the names swapped. That follows from the rules, but neither README.md nor `--help` warns of it.

### What was tried

- 600 random single games, `--match` and `--to` runs (1,898 dances), played over pipes against a
  referee written for this review, which cancels in random order from the whole history. It checked
  each board, loose list, braid (by its strokes), sum, heading, card and verdict, every move of the
  easy computer, and the others' last three beats. The runs had all four kinds of player, the least
  and greatest seeds, many unravelings, and mistakes and questions between moves. All agreed, as did
  the 16 given cases.
- Options: `--to` at and past its limits, in odd spellings, without a value, twice, and with
  `--match` in both orders. The last of a repeated option counts, so `--to 0 --to 6` plays to 6.
  `--to 5 --match 0` names only `--match`, as NOTES.md says.
- Input: CRLF, tabs, capitals, a byte order mark, NUL, Unicode spaces, no final newline, closed or
  unreadable input, closed or full output, and the program piped into itself.
- Every pair of computers finishes a match to 50 at 2, 4, 6 and 8 beats.
- Size: 64,000 beats between easy computers took 28 s, and a hint after 16,000 beats about 1 s. The
  sharp computer takes about 0.08 s a move, so two of them hadn't finished 2,000 beats in 100 s.

### What's called proved

Two slips, made in a scratch copy, left all 127 claims proved: starting every `--to` match from
seed 7, and a panic on adding a tenth dance to the card. The program has neither, but README.md's
words ruled both out, so they've been corrected.
