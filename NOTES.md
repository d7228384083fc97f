# Notes

## Open questions about the spec

- **Which crossing is the "opposite" one?** It's taken to be the one that lets real ribbons slide
  apart: the pair swaps back with the *same* ribbon on top, so the left one passes over going out
  and the right one coming back. If the other ribbon goes on top, the two are twisted together,
  and both crossings stay. The spec could also mean that the second of these cancels.
- **What does a crossing score?** The spec doesn't say. At one point each, canceling a rival's
  crossing is worth no more than making your own, so nothing needs protecting. So each team's
  ribbons are 1 to 4 wide, and passing over a rival scores the rival's width. Passing over a
  teammate scores nothing, though it still pins. The spec says "passing over others", which could
  include teammates, but then a team could score without ever meeting a rival.
- **May a crossing be canceled on the very next move?** Here it can't: the pair that has just
  swapped rests for one beat. The spec has no such rule, but without it the second team could undo
  every move and draw 0 to 0, and nobody would ever get a turn in which to pin.
- **Should the teams swap sides, or Red get a head start?** Here neither happens, and Blue's last
  move tells. Over seeds 0 to 99, with the sharp computer on both sides, Blue wins 53 games and Red
  19, though Blue's average lead is only half a point.
- **May the dance repeat itself?** Here it may. In a long tune, two steady computers can make and
  unravel the same three crossings until it ends. The alternative is to refuse a move that brings
  back an earlier braid.
- **Should a tune or a typed line have a limit?** Here neither does. Each beat recounts the braid, so
  32,000 beats between easy computers take about 7 seconds, and 64,000 about 22.
  A line is held whole, in up to about ten times its size, so an endless one uses up the memory.

## Rules that must always hold

1. A move swaps the two neighbors that it names, and nobody else. Canceling never changes where
   the dancers stand.
2. Two opposite crossings cancel exactly when no crossing between them involves either ribbon. A
   pinned crossing is never lost, and no pair that could slide apart is left for the count.
3. The score is what the surviving crossings add up to, and I can count it from the printed braid.
4. The printed braid leads from where the dancers began to where they stand now.
5. The teams take turns, get as many moves as each other, and always have a move until the tune
   ends. A mistyped or refused move costs me nothing.
6. The computer plays by my rules, and makes the best move that it can see.

## Other rules

- The teams begin standing alternately, each in a random order. The seed is printed, and the same
  seed and moves give the same game, whatever hints are asked for.
- Red leads. Blue's last move is an advantage, so that's the person's team by default.
- Points go to the team whose ribbon is on top, whoever called the move.
- A pair rests after a swap that cancels, too. Either of them may still swap with someone else.
- Loose crossings count at the end if nobody has canceled them. Equal scores are a draw.
- Quitting, or the end of the input, prints the braid so far, names no winner and exits with 0.
  Input that can't be read exits with 1, and a wrong option with 2.
- If output is lost, as on a full disk, the game plays on, and then says so and exits with 101. A
  closed pipe ends it at once with 141.
