# Reviews

## 2027-01-09, at 1c457a4

No bug found.

### For the owner to decide

- **Reaching N in a round's first dance doesn't end a `--to N` match.** The ticket ends it "once a
  player's total on the scorecard has reached N". NOTES.md keeps rule 7 on purpose, and asks the
  same question. It can change who wins. With `--red human --seed 1 --beats 2 --to 4`, type `r1 b4`
  and `b3 r2`, and the card reads Home 4, Away 2. By the ticket, Home wins by 2. The program waits
  for another dance. Enter, `r1 b4` and `r2 b1` then give "Away wins the match by 3", and `quit`
  gives "The match stops unfinished, with no winner". It's common: N was reached in a first dance
  in 175 of 300 matches to 50 between steady computers.
- **Two computers of the same level draw a match,** as in `--red sharp --blue sharp --seed 1
  --to 500` (510 each). Both dances of a round have the same seed, so they're the same game with
  the names swapped. That follows from the rules, but neither README.md nor `--help` warns of it.

### What was tried

- 600 random single games, `--match` and `--to` runs (1,898 dances), played over pipes against a
  referee written for this review, which cancels in random order from the whole history. It checked
  each board, loose list, braid (by its strokes), sum, heading, card and verdict, every move of the
  easy computer, and the others' last three beats. The runs had all four kinds of player, the least
  and greatest seeds, many unravelings, and mistakes and questions between moves. All agreed, as did
  the 16 given cases.
- Options: `--to` at and past its limits, in odd spellings, without a value, twice, and with
  `--match` in both orders. The last of a repeated option counts, so `--to 0 --to 6` plays to 6.
  `--to 5 --match 0` names only `--match`, as NOTES.md says.
- Input: CRLF, tabs, capitals, a byte order mark, NUL, Unicode spaces, no final newline, closed or
  unreadable input, closed or full output, and the program piped into itself.
- Every pair of computers finishes a match to 50 at 2, 4, 6 and 8 beats.
- Size: 64,000 beats between easy computers took 28 s, and a hint after 16,000 beats about 1 s. The
  sharp computer takes about 0.08 s a move, so two of them hadn't finished 2,000 beats in 100 s.

### What's called proved

Two slips, made in a scratch copy, left all 127 claims proved: starting every `--to` match from
seed 7, and a panic on adding a tenth dance to the card. The program has neither, but README.md's
words ruled both out, so they've been corrected.

## 2027-01-09, second review, at de246a5

One minor bug, of speed. No wrong move, score or verdict was found.

### Bug: a long tune between steady computers takes minutes where NOTES.md says seconds

- **Input:** `tmp/main --blue steady --beats 64000 --seed 2`. Red is steady by default.
- **Right answer:** the game should end in well under a minute. NOTES.md says that "64,000 beats take
  about 22 seconds", and names no players. Two easy computers take 24 s from this seed, and two
  steady ones take 15 s from seed 1.
- **What it did:** it took 20 min 32 s to reach "Red wins by 4569.", and got slower as it went.
  `--beats 16000` shows it sooner: 88 s, against 4 s from seed 1, though README.md says that tunes
  of that length don't stall. The seed isn't a rare one: at 4,000 beats, 8 of the seeds from 1 to 20
  took 3.6 to 7 s, and the rest about 1 s.
- It takes a tune of thousands of beats, so a person playing by hand won't meet it.

### For the owner to decide

- **In a match, `help` says that `quit` will "stop the dance", but it stops the whole match,** at
  once and with no winner. README.md says so, but someone who goes by the screen, and means to give
  up one dance, loses the match so far.
- **At `--beats 2` the advantage is Red's,** though README.md and NOTES.md give it to Blue. Between
  steady computers, from seeds 0 to 299, Red won half of the games and Blue won none. Blue does have
  the advantage at 4, 8 and 16 beats, at every level. Matches are fair either way.

### What was tried

- 400 random games against a new referee and a separate search, for what the first review left out:
  1,349 steady moves, 1,465 sharp moves and 754 hints at their full depth, and the exact words of
  every call, 3,054 lists of moves and 2,402 refusals. All agreed.
- A real terminal: Ctrl-D at a prompt and partway through a line, Ctrl-C, stopping and continuing,
  an arrow key, rubbing out, typing ahead of the wait, non-blocking input, and output through `tee`.
- Input from a file that's partly read, or that the output is added to. A line of 50 MB in
  one-letter words took 529 MB, about what NOTES.md says.
- Seeds: 57,600 in a row dealt all 576 rings evenly, and 200 fresh ones each repeated their opening.
- Levels: over long matches, sharp beats steady, and steady beats easy.
- Odd spellings and values of the other options, and the longest tune's start.
- Time: the sharp computer kept to about 0.06 s a move over 800 beats, and a hint took 2 s after
  16,000 beats in which half of the ring stood still.

What README.md calls proved wasn't checked again, as the issue asked.
