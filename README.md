# Over and Under the Maypole

A weaving duel for the terminal. Eight dancers stand around a maypole, four Red and four Blue, and
each holds a ribbon: R3 is Red's ribbon of width 3. On your beat you swap any two neighbors and say
who passes over.

- **Score** the width of any rival that one of your ribbons passes over.
- **Unravel** a loose crossing by swapping its pair back with the same ribbon on top. Both crossings
  slide apart, and the points go with them.
- **Pin** a crossing by taking either of its ribbons through another one. If the pin is unraveled,
  the crossing comes loose again.
- A pair that has just swapped **rests** for one beat.

When the tune ends, the game prints the surviving braid and counts it. Here is part of one:

       R1  B4  R4  B1  R2  B3  R3  B2
       |   :   |    \ /    :   |   :      B1 over R2: Blue 2
       |   :   |     \     :   |   :
       |   :   |    / \    :   |   :
       R1  B4  R4  R2  B1  B3  R3  B2

## Playing

    stet build
    tmp/main                                     # you're Blue, against the steady computer
    tmp/main --red easy                          # an easier rival, or try sharp
    tmp/main --red human                         # two people
    tmp/main --red sharp --blue steady --seed 5  # watch a game
    tmp/main --beats 24                          # a longer tune than the usual 16

Type a move as `B2 over R4`, `R4 under B2` or just `b2 r4`. You can also type `moves`, `hint`,
`braid`, `help` or `quit`. The easy, steady and sharp computers look 1, 4 and 8 beats ahead.

## What's proved, and what's tested

Proved:

- A move swaps the two dancers that it names and nobody else, whether or not it cancels.
- A crossing cancels its opposite exactly when no crossing between them involves either ribbon. No
  other crossing is lost, and no pair that could slide apart is ever left in the weave.
- The surviving crossings, danced alone from the start, swap only neighbors and end where the
  dancers really stand.
- A team's score is the total width of the rivals that it passes over in the surviving crossings,
  and the leader is the team with the higher score.
- A move is accepted exactly when the tune is playing and its dancers are neighbors who didn't swap
  on the last beat. It passes the turn, and a refused move changes nothing. There's always a move
  until the tune ends.
- The computer only chooses moves that are allowed.

Only tested:

- All that's typed and printed. That includes the list of loose crossings and the braid, which a
  test reads back stroke by stroke to recount the score.
- Canceling as the dance goes leaves the same braid as canceling at the count.
- The computer's move is the best within its sight. It's compared with a full search, up to five
  beats deep.

Checked at run time: no dancer is dealt twice, and the tune has an even number of beats.
