# Notes

## Rules that must always hold

1. A move swaps the two neighbors that it names, and nobody else. Canceling never changes where
   the dancers stand.
2. Two opposite crossings cancel exactly when no crossing between them involves either ribbon. A
   pinned crossing is never lost, and no pair that could slide apart is left for the count.
3. The score is what the surviving crossings add up to, and I can count it from the printed braid.
4. The printed braid leads from where the dancers began to where they stand now.
5. The teams take turns, get as many moves as each other, and always have a move until the tune
   ends. A mistyped or refused move costs me nothing.
6. The computer plays by my rules, and makes the best move that it can see, however long the braid
   is.
7. A match names a winner only when every round is finished, and each player has had each team once
   on every ring.
8. My total is the sum of what my team scored in each finished dance's braid, whichever team I had.
9. Short of stopping, nothing done in one dance, or between dances, changes another.
10. A match to N has a winner or is a draw only if somebody's total is at least N.
11. Playing to N points never changes a dance. Each is the one that `--match` gives for the same
    seed, players and moves.
12. A long tune between easy or steady computers doesn't stall, whatever the seed: 16,000 beats take
    about 10 seconds at most, and 64,000 under a minute.

## Other rules

### A dance

- The opposite crossing is the swap back with the *same* ribbon on top. If the other ribbon goes on
  top, the two are twisted together, and both crossings stay.
- Passing over a teammate scores nothing, though it still pins.
- A dance may repeat itself, as two steady computers can in a long tune.
- Tunes and typed lines have no limit. A line is held whole, in up to about ten times its size.
- Each beat goes through the braid a few times, but the moves that a computer or a hint tries never
  do. These are the longest times that were measured, over the seeds from 1 to 20:

  | Players                           | 16,000 beats | 64,000 beats |
  |-----------------------------------|-------------:|-------------:|
  | two easy computers                |        0.3 s |        4.5 s |
  | easy and steady, either way round |        1.2 s |        7.2 s |
  | two steady computers              |        2.4 s |       14.5 s |

  The sharp computer is much slower: two of them took about 4 s for 200 beats from seed 1.
- The teams begin standing alternately, each in a random order. The seed is printed, and the same
  seed and moves give the same game, whatever hints are asked for.
- Red leads, and Blue has the last move. A single game isn't evened out: Blue has the advantage at
  the usual 16 beats, so that's the person's team by default, and Red has it at 2 beats.
- Points go to the team whose ribbon is on top, whoever called the move.
- A pair rests after a swap that cancels, too. Either of them may still swap with someone else.
- Loose crossings count at the end if nobody has canceled them. Equal scores are a draw.
- Quitting, or the end of the input, prints the braid so far, names no winner and exits with 0.
  Input that can't be read exits with 1, and a wrong option with 2.
- If output is lost, as on a full disk, the game plays on, and then says so and exits with 101. A
  closed pipe ends it at once with 141.

### A match

- `--match N` plays N rounds. Anything but a whole number from 1 up is a wrong option, and so, as
  with `--beats` and `--seed`, is a number that doesn't fit in 64 bits with its sign.
- Home is the player that `--red` gives, and is Red in a round's first dance and Blue in its second.
  A computer keeps its level when it changes team.
- Round 1 uses the printed seed, and each later round the next number. After 9223372036854775807
  comes 0. Each dance is the single game that its seed, its players and the typed moves give.
- If a person plays, the rules are shown once, at the start, and the prompt names the player.
- The card lists only finished dances. Each dance but the last is followed by its line and the
  totals. `score` prints the whole card and costs no beat. In a single game it's an unknown word.
- Between dances, a match with a person in it waits for a line that's empty or only white space,
  which includes Unicode's spaces and zero-width ones. `braid` draws the dance that has just ended,
  and `score`, `help` and `quit` work. Anything else just gets the question again.
- Two computers never wait or read input.
- Only total points decide a match, however many dances each player has won.
- Quitting, or the end of the input, stops the whole match, prints the card, names no winner and
  exits with 0. It prints the braid so far during a dance, and no braid between dances.
- So in a match, the help always says that `quit` will "stop the whole match, with no winner". A
  single game's says "stop the dance".

### A match to a number of points

- `--to N` plays a match that ends with the first round after which a total is N or more. Points in
  a dance that's still going don't count. There's no limit on the rounds that it may take.
- If N is reached in a first dance, the second is still played. Then the higher total wins, even if
  the other player reached N first, and equal totals are a draw.
- Stopping before that round's second dance is finished names no winner, even with N on the card.
- The opening says "to 50 points" or "to 1 point", and headings leave out the number of rounds. The
  rest is as in any match.
- N is a whole number from 1 to 9223372036854775807. Anything else is a wrong option, and so is
  giving both `--to` and `--match`. If an option's value is wrong as well, that's what is reported.
