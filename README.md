# Over and Under the Maypole

A weaving duel for the terminal. Eight dancers stand around a maypole, four Red and four Blue, and
each holds a ribbon: R3 is Red's ribbon of width 3. On your beat you swap any two neighbors and say
who passes over.

- **Score** the width of any rival that one of your ribbons passes over.
- **Unravel** a loose crossing by swapping its pair back with the same ribbon on top. Both crossings
  slide apart, and the points go with them.
- **Pin** a crossing by taking either of its ribbons through another one. If the pin is unraveled,
  the crossing comes loose again.
- A pair that has just swapped **rests** for one beat.

When the tune ends, the game prints the surviving braid and counts it. Here is part of one:

       R1  B4  R4  B1  R2  B3  R3  B2
       |   :   |    \ /    :   |   :      B1 over R2: Blue 2
       |   :   |     \     :   |   :
       |   :   |    / \    :   |   :
       R1  B4  R4  R2  B1  B3  R3  B2

## Playing

    stet build
    tmp/main                                     # you're Blue, against the steady computer
    tmp/main --red easy                          # an easier rival, or try sharp
    tmp/main --red human                         # two people
    tmp/main --red sharp --blue steady --seed 5  # watch a game
    tmp/main --beats 24                          # a longer tune than the usual 16
    tmp/main --match 3                           # three rounds, with the teams swapped in each
    tmp/main --to 50                             # as many rounds as it takes to reach 50 points

Type a move as `B2 over R4`, `R4 under B2` or just `b2 r4`. You can also type `moves`, `hint`,
`braid`, `help` or `quit`. The easy, steady and sharp computers look 1, 4 and 8 beats ahead.

## Matches

A single game favors one team. Blue has the last move, and between equal computers it wins more
often at 4, 6, 8 and the usual 16 beats. At `--beats 2` the advantage is Red's.

`--match N` evens that out over N rounds. The player that `--red` gives is Home, and the other is
Away. A round is two dances from the same ring: Home is Red in the first and Blue in the second, and
a computer keeps its level. Round 1 uses the printed seed, and each later round the next number,
with 0 after the largest. Each dance is just the single game that its seed, its players and your
moves give.

Only total points decide the match, however many dances each player has won:

    Round 1, dance 1: Home 4 as Red, Away 2 as Blue
    Round 1, dance 2: Home 4 as Blue, Away 3 as Red
    Total: Home 8, Away 5
    Home wins the match by 3.

Type `score` to see this card, which lists the finished dances. If a person plays, the match waits
for Enter between dances. There `braid` draws the dance that has just ended, and `score`, `help` and
`quit` work too. Quitting, or the end of the input, stops the whole match with no winner.

`--to N` plays the same match to N points, in place of a fixed number of rounds, so it can't be
given with `--match`. The match ends with the round in which a total on the card reaches N. If that
happens in a round's first dance, the second is still played, so that both players have had the last
move on that ring. The higher total wins, also when both have reached N, and equal totals are a
draw.

Two computers of the same level always draw a match, by `--match` or `--to`, since a round's two
dances are the same game with the names swapped. A match to watch needs two different levels, as in
`--red sharp --blue steady --match 3`.

## What's proved, and what's tested

Proved:

- The deal puts everyone between two rivals. A new game has the ring that it's given, no crossings,
  and Red to move. Each move passes the turn, and both teams have had as many when the tune ends.
- A move swaps the two dancers that it names and nobody else. The dancers always stand where they
  would if nothing had been canceled.
- A move cancels its opposite exactly when no surviving crossing between them involves either
  ribbon. No other crossing is lost, and no pair that could slide apart is ever left in the weave.
- The surviving crossings, danced alone from the ring that the game began with, swap only neighbors
  and end where the dancers really stand.
- A team's score is the total width of the rivals that it passes over in the surviving crossings,
  and the leader is the team with the higher score.
- A move is accepted exactly when the tune is playing and its dancers are neighbors who didn't swap
  on the last beat. A refused move changes nothing, and gets a true reason. There's always a move
  until the tune ends.
- The list of loose crossings has just those that nothing pins, oldest first, and each of its pairs
  is still side by side.
- The forecast of a move (what it scores or costs, and what it pins or loosens) is what that move
  really does.
- Each team gets the player that the options ask for. A person's move is the last command that was
  read. The easy, steady and sharp computers make an allowed move that no other beats over 1, 4 and
  8 beats, or to the end of the tune, against the best replies. A hint is such a move for 8 beats.
  src/position.stet defines best play.
- Play starts from the dealt ring, and goes on until the tune ends, a person quits or the input
  ends. A question or a mistake doesn't cost the beat, and an allowed move is never asked for again.
- In a match, both dances of a round are dealt afresh from that round's seed, with Home as Red and
  then as Blue. From the same first seed, `--match` and `--to` give each dance the same seed, tune
  and players, whatever happened in earlier dances.
- The card has every finished dance and no other, with each player's points from the team that they
  had. The totals are its sums.
- A match of N rounds is decided exactly when both dances of every round are finished.
- A match to N points is decided exactly when a round is finished with a total of at least N. No
  round begins after that.
- In a decided match, the higher total wins by the difference, and equal totals are a draw.
- Only quitting or the end of the input leaves a match unfinished, and no dance follows that.
- When a match waits between dances, only a blank line starts the next one. Two computers never read
  a line.
- Short of running out of memory or stack, play can't crash, except perhaps in drawing the braid or
  adding a dance to the card. Those two are only tested.
- Input that can't be read exits with 1, and a game or match that's finished or stopped exits with
  0, provided that its output could be written.

The proofs don't say what a typed option or command means, or how anything is put into words or
drawn. Nor do they say that play starts from the printed seed, or that a match to N points ever
reaches N. They take each ribbon's team and width from src/ribbons.stet.

Only tested:

- Parsing the options and commands, the defaults, exit code 2, and the exit codes for lost output.
- All that's printed. Generated games are compared with a separate referee, for every board, list
  of moves, call and verdict. The braid is read back stroke by stroke, to check its crossings,
  captions and sums, and that drawing it doesn't panic.
- That each dance of a match prints what its single game does, whatever was typed before it. Random
  matches are compared whole with a referee that runs the single games and counts their braids.
  Those to N points are also compared whole with `--match`.
- That a match starts from the printed seed, that it waits when a person plays, and which lines are
  blank.
- That two computers of the same level draw a match.
- That a match of 20,000 rounds doesn't stall, with `--match` or `--to`, and that one of a billion
  rounds, or to the most points, starts at once.
- That each question gets its answer, that quitting shows the braid so far, and that it stops just
  what the help says.
- That tunes of 16,000 beats don't stall, between two people or any pairing of easy and steady
  computers, and that hints don't either, whichever part of the ring stands still.
  slow/64000_beats_by_computers.sh tries those computers for longer, and NOTES.md has their times.
- Which team wins more often, between steady computers.
- Which of several equally good moves the computer makes.
- That a seed repeats its game, whatever hints are asked for, and that every order can be dealt.
- Canceling as the dance goes leaves the same braid as canceling at the count.

Checked at run time: no dancer is dealt twice, the tune has an even number of beats, a match is
either over at least one round or to at least one point, and each crossing that's drawn is of two
neighbors.
