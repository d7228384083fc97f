# Over and Under the Maypole

This is a weaving duel that you play in a terminal, against the computer or another person. Two
teams dance around a maypole, and each tries to weave its ribbons over the other's. But a loose
crossing can slide apart before the count, so points need protecting.

## The rules

Eight dancers stand around the pole, four Red and four Blue, and each holds a ribbon. R3 is Red's
ribbon of width 3. The teams take turns, and Red leads. Each turn is one beat of the tune. On your
beat you swap any two neighbors, of either team, and say who passes over.

- You **score** the width of any rival that one of your ribbons passes over.
- You **unravel** a loose crossing by swapping its pair back with the same ribbon on top. Both
  crossings slide apart, and the points go with them.
- You **pin** a crossing by taking either of its ribbons through another one. If the pin is
  unraveled, the crossing comes loose again.
- A pair that has just swapped **rests** for one beat.

When the tune ends, the game prints the surviving braid and counts every crossing in it, loose or
pinned. The higher score wins, and equal scores are a draw.

## A short game

Build the program with `stet build`. Then start a game of four beats against the easy computer:

```sh
tmp/main --red easy --seed 1 --beats 4
```

You're Blue. Type one of these lines each time that it says "Your move":

```text
b3 r3
r4 b4
```

The first scores 3, and the second unravels Red's best crossing. This is all that the game prints:

```text
Over and Under the Maypole (seed 1)
Red (easy) against Blue (human)

Each dancer holds a ribbon. R3 is Red's ribbon of width 3, and B1 is Blue's of width 1.
On your beat, swap any two neighbors, of either team, and say who passes over.

Scoring     A ribbon that passes over a rival scores the rival's width.
Unraveling  A new crossing is loose. If the pair swaps back with the same ribbon on
            top, both crossings slide apart, and the points are lost.
Pinning     A crossing is pinned once either of its ribbons makes any other crossing.
            If that pin is unraveled, it comes loose again.
Resting     A pair that has just swapped can't swap again on the next beat.
Winning     When the tune ends, the surviving crossings are counted, loose or pinned.

R1 over B2  swap these two, with R1 on top (or type "r1 b2", or "B2 under R1")
moves       list your moves, and what each would do
hint        ask what the sharpest computer would do
braid       draw the braid so far
help        show this again
quit        stop the dance

Beat 1 of 4: Red 0, Blue 0
      R1 --- B4          Nothing is loose.
    /           \
  B2      *      R4
   |     /|\     |
  R3      |      B1
    \           /
      B3 --- R2
Red calls: R4 over B4 scores 4 for Red.

Beat 2 of 4: Red 4, Blue 0
      R1 --- R4          Loose:
    /           \          R4 over B4: Red 4
  B2      *      B4      Resting: R4 with B4
   |     /|\     |
  R3      |      B1
    \           /
      B3 --- R2
Your move, Blue.
Blue calls: B3 over R3 scores 3 for Blue.

Beat 3 of 4: Red 4, Blue 3
      R1 --- R4          Loose:
    /           \          R4 over B4: Red 4
  B2      *      B4        B3 over R3: Blue 3
   |     /|\     |       Resting: B3 with R3
  B3      |      B1
    \           /
      R3 --- R2
Red calls: R1 over B2 scores 2 for Red.

Beat 4 of 4: Red 6, Blue 3
      B2 --- R4          Loose:
    /           \          R4 over B4: Red 4
  R1      *      B4        B3 over R3: Blue 3
   |     /|\     |         R1 over B2: Red 2
  B3      |      B1      Resting: R1 with B2
    \           /
      R3 --- R2
Your move, Blue.
Blue calls: R4 over B4 again: the two crossings slide apart! Red loses 4.

The tune ends. The surviving braid, from the top of the pole:
Red ribbons are | and Blue are :. The middle stroke of a crossing is the ribbon on top.
The left and right edges join behind the pole.

   R1  B4  R4  B1  R2  B3  R3  B2
  /    :   |   :   |    \ /     \     B3 over R3: Blue 3
 /     :   |   :   |     \       /    R1 over B2: Red 2
  \    :   |   :   |    / \     /
   B2  B4  R4  B1  R2  R3  B3  R1

Red: 2
Blue: 3
Blue wins by 1.
```

## Playing

Type a move as `B2 over R4`, `R4 under B2` or just `b2 r4`. You can also type `moves`, `hint`,
`braid`, `help` or `quit`, as the game explains above. The options choose the players and the tune:

    tmp/main                                     # you're Blue, against the steady computer
    tmp/main --red easy                          # an easier rival, or try sharp
    tmp/main --red human                         # two people
    tmp/main --red sharp --blue steady --seed 5  # watch a game
    tmp/main --beats 24                          # a longer tune than the usual 16
    tmp/main --match 3                           # three rounds, with the teams swapped in each
    tmp/main --to 50                             # as many rounds as it takes to reach 50 points

The easy, steady and sharp computers look 1, 4 and 8 beats ahead. A tune has an even number of
beats. Each game prints its seed, and the same seed, players and moves give the same game again,
whatever hints you ask for.

## Matches

A single game favors one team. Blue has the last move, and between equal computers it wins more
often at 4, 6, 8 and the usual 16 beats. At `--beats 2` the advantage is Red's.

`--match N` evens that out over N rounds. The player that `--red` gives is Home, and the other is
Away. A round is two dances from the same ring: Home is Red in the first and Blue in the second, and
a computer keeps its level. Round 1 uses the printed seed, and each later round the next number,
with 0 after the largest. Each dance is just the single game that its seed, its players and your
moves give.

Only total points decide the match, however many dances each player has won. For example,
`tmp/main --red sharp --blue easy --seed -1 --beats 4 --match 2` ends like this:

    Round 1, dance 1: Home 6 as Red, Away 6 as Blue
    Round 1, dance 2: Home 8 as Blue, Away 7 as Red
    Round 2, dance 1: Home 7 as Red, Away 6 as Blue
    Round 2, dance 2: Home 7 as Blue, Away 5 as Red
    Total: Home 28, Away 24
    Home wins the match by 4.

Type `score` to see the card so far, which lists the finished dances. If a person plays, the match
waits for Enter between dances. There `braid` draws the dance that has just ended, and `score`,
`help` and `quit` work too. Quitting, or the end of the input, stops the whole match with no winner.

`--to N` plays the same match to N points, in place of a fixed number of rounds, so it can't be
given with `--match`. The match ends with the round in which a total on the card reaches N. If that
happens in a round's first dance, the second is still played, so that both players have had the last
move on that ring. The higher total wins, also when both have reached N, and equal totals are a
draw.

Two computers of the same level always draw a match, by `--match` or `--to`, since a round's two
dances are the same game with the names swapped. A match to watch needs two different levels, as in
`--red sharp --blue steady --match 3`.

## What's proved, and what's only tested

The program is written in Stet, whose compiler proves the claims in the code for every input. A
test tries only some inputs. `stet prove --thorough` checks the proofs, and
`stet test --thorough --scripts` runs the tests in src/ and the scripts in test/.

The proofs don't say what a typed option or command means, or how anything is put into words or
drawn. They take each ribbon's team and width from src/ribbons.stet.

### The ring and the moves

It's proved that:

- The deal puts everyone between two rivals. A new game has the ring that it's given, no crossings,
  and Red to move. Each move passes the turn, and both teams have had as many when the tune ends.
- A move is accepted exactly when the tune is playing and its dancers are neighbors who didn't swap
  on the last beat. A refused move changes nothing, and gets a true reason. There's always a move
  until the tune ends.
- A move swaps the two dancers that it names and nobody else. The dancers always stand where they
  would if nothing had been canceled.

It's only tested that every order of the dancers can be dealt. The program checks as it runs that no
dancer is dealt twice, and that the tune has an even number of beats.

### The braid and the score

It's proved that:

- A move cancels its opposite exactly when no surviving crossing between them involves either
  ribbon. No other crossing is lost, and no pair that could slide apart is ever left in the weave.
- The surviving crossings, danced alone from the ring that the game began with, swap only neighbors
  and end where the dancers really stand.
- A team's score is the total width of the rivals that it passes over in the surviving crossings,
  and the leader is the team with the higher score.
- The list of loose crossings has just those that nothing pins, oldest first, and each of its pairs
  is still side by side.
- The forecast of a move (what it scores or costs, and what it pins or loosens) is what that move
  really does.

It's only tested that canceling as the dance goes leaves the same braid as canceling at the count.

### The computer

It's proved that the easy, steady and sharp computers make an allowed move that no other beats over
1, 4 and 8 beats, or to the end of the tune, against the best replies. A hint is such a move for 8
beats. src/position.stet defines best play.

Only tests check which of several equally good moves the computer makes, and which team wins more
often between steady computers.

### Playing a game

It's proved that:

- Each team gets the player that the options ask for. A person's move is the last command that was
  read.
- Play starts from the dealt ring, and goes on until the tune ends, a person quits or the input
  ends. A question or a mistake doesn't cost the beat, and an allowed move is never asked for again.

It's only tested that:

- Options and commands are understood as they're described here, and have the right defaults.
- Play starts from the printed seed, and a seed repeats its game, whatever hints are asked for.
- Each question gets its answer. Quitting shows the braid so far, and stops just what the help says.

### What's printed

Everything that's printed is only tested. Generated games are compared with a separate referee, for
every board, list of moves, call and verdict. The braid is read back stroke by stroke, to check its
crossings, captions and sums. A few games are compared whole with saved copies, and so is the short
game above. The program checks as it runs that each crossing that it draws is of two neighbors.

### Playing a match

It's proved that:

- Both dances of a round are dealt afresh from that round's seed, with Home as Red and then as Blue.
  From the same first seed, `--match` and `--to` give each dance the same seed, tune and players,
  whatever happened in earlier dances.
- The card has every finished dance and no other, with each player's points from the team that they
  had. The totals are its sums.
- A match of N rounds is decided exactly when both dances of every round are finished.
- A match to N points is decided exactly when a round is finished with a total of at least N. No
  round begins after that. The proofs don't say that a total ever reaches N.
- In a decided match, the higher total wins by the difference, and equal totals are a draw.
- Only quitting or the end of the input leaves a match unfinished, and no dance follows that.
- When a match waits between dances, only a blank line starts the next one. Two computers never read
  a line.

It's only tested that:

- Each dance prints what its single game does, whatever was typed before it. Random matches are
  compared whole with a referee that runs the single games and counts their braids. Those to N
  points are also compared whole with `--match`.
- A match starts from the printed seed, waits when a person plays, and takes the right lines to be
  blank.
- Two computers of the same level draw a match.

The program checks as it runs that a match is either over at least one round or to at least one
point.

### Crashes and exit codes

It's proved that:

- Short of running out of memory or stack, play can't crash, except perhaps in drawing the braid or
  adding a dance to the card.
- Input that can't be read exits with 1, and a game or match that's finished or stopped exits with
  0, provided that its output could be written.

It's only tested that drawing the braid and adding a dance to the card don't crash. Only tests check
exit code 2 for a wrong option, and the exit codes for lost output.

### Speed

Nothing is proved about speed. It's only tested that:

- Tunes of 16,000 beats don't stall, between two people or any pairing of easy and steady computers.
  Nor do hints in them, whichever part of the ring stands still.
- A match of 20,000 rounds doesn't stall, with `--match` or `--to`. One of a billion rounds, or to
  the most points, starts at once.

slow/64000_beats_by_computers.sh times the easy and steady computers in longer tunes. It has to be
run by hand, and its first lines give the times that were measured.
