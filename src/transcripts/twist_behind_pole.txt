Over and Under the Maypole (seed 1)
Red (human) against Blue (human)

Each dancer holds a ribbon. R3 is Red's ribbon of width 3, and B1 is Blue's of width 1.
On your beat, swap any two neighbors, of either team, and say who passes over.

Scoring     A ribbon that passes over a rival scores the rival's width.
Unraveling  A new crossing is loose. If the pair swaps back with the same ribbon on
            top, both crossings slide apart, and the points are lost.
Pinning     A crossing is pinned once either of its ribbons makes any other crossing.
            If that pin is unraveled, it comes loose again.
Resting     A pair that has just swapped can't swap again on the next beat.
Winning     When the tune ends, the surviving crossings are counted, loose or pinned.

R1 over B2  swap these two, with R1 on top (or type "r1 b2", or "B2 under R1")
moves       list your moves, and what each would do
hint        ask what the sharpest computer would do
braid       draw the braid so far
help        show this again
quit        stop the dance

Beat 1 of 4: Red 0, Blue 0
      R1 --- B4          Nothing is loose.
    /           \
  B2      *      R4
   |     /|\     |
  R3      |      B1
    \           /
      B3 --- R2
Your move, Red.
Red calls: R1 over B2 scores 2 for Red.

Beat 2 of 4: Red 2, Blue 0
      B2 --- B4          Loose:
    /           \          R1 over B2: Red 2
  R1      *      R4      Resting: R1 with B2
   |     /|\     |
  R3      |      B1
    \           /
      B3 --- R2
Your move, Blue.
Blue calls: B1 over R4 scores 4 for Blue.

Beat 3 of 4: Red 2, Blue 4
      B2 --- B4          Loose:
    /           \          R1 over B2: Red 2
  R1      *      B1        B1 over R4: Blue 4
   |     /|\     |       Resting: B1 with R4
  R3      |      R4
    \           /
      B3 --- R2
Your move, Red.
Red calls: B2 over R1 scores 1 for Blue, and pins R1 over B2.

Beat 4 of 4: Red 2, Blue 5
      R1 --- B4          Loose:
    /           \          B1 over R4: Blue 4
  B2      *      B1        B2 over R1: Blue 1
   |     /|\     |       Resting: B2 with R1
  R3      |      R4
    \           /
      B3 --- R2
Your move, Blue.
Red ribbons are | and Blue are :. The middle stroke of a crossing is the ribbon on top.
The left and right edges join behind the pole.

   R1  B4  R4  B1  R2  B3  R3  B2
  /    :    \ /    |   :   |    \     B1 over R4: Blue 4
 /     :     /     |   :   |     /    R1 over B2: Red 2
  \    :    / \    |   :   |    /
   B2  B4  B1  R4  R2  B3  R3  R1
  /    :   :   |   |   :   |    \     B2 over R1: Blue 1
 /     :   :   |   |   :   |     /
  \    :   :   |   |   :   |    /
   R1  B4  B1  R4  R2  B3  R3  B2

Red: 2
Blue: 4 + 1 = 5
Your move, Blue.
Blue calls: R2 over B3 scores 3 for Red.

The tune ends. The surviving braid, from the top of the pole:
Red ribbons are | and Blue are :. The middle stroke of a crossing is the ribbon on top.
The left and right edges join behind the pole.

   R1  B4  R4  B1  R2  B3  R3  B2
  /    :    \ /     \ /    |    \     B1 over R4: Blue 4
 /     :     /       \     |     /    R2 over B3: Red 3
  \    :    / \     / \    |    /     R1 over B2: Red 2
   B2  B4  B1  R4  B3  R2  R3  R1
  /    :   :   |   :   |   |    \     B2 over R1: Blue 1
 /     :   :   |   :   |   |     /
  \    :   :   |   :   |   |    /
   R1  B4  B1  R4  B3  R2  R3  B2

Red: 3 + 2 = 5
Blue: 4 + 1 = 5
It's a draw.
