Over and Under the Maypole (seed 404)
Red (human) against Blue (human)

Each dancer holds a ribbon. R3 is Red's ribbon of width 3, and B1 is Blue's of width 1.
On your beat, swap any two neighbors, of either team, and say who passes over.

Scoring     A ribbon that passes over a rival scores the rival's width.
Unraveling  A new crossing is loose. If the pair swaps back with the same ribbon on
            top, both crossings slide apart, and the points are lost.
Pinning     A crossing is pinned once either of its ribbons makes any other crossing.
            If that pin is unraveled, it comes loose again.
Resting     A pair that has just swapped can't swap again on the next beat.
Winning     When the tune ends, the surviving crossings are counted, loose or pinned.

R1 over B2  swap these two, with R1 on top (or type "r1 b2", or "B2 under R1")
moves       list your moves, and what each would do
hint        ask what the sharpest computer would do
braid       draw the braid so far
help        show this again
quit        stop the dance

Beat 1 of 16: Red 0, Blue 0
      R1 --- B1          Nothing is loose.
    /           \
  B4      *      R2
   |     /|\     |
  R4      |      B2
    \           /
      B3 --- R3
Your move, Red.
Red calls: B2 over R3 scores 3 for Blue.

Beat 2 of 16: Red 0, Blue 3
      R1 --- B1          Loose:
    /           \          B2 over R3: Blue 3
  B4      *      R2      Resting: B2 with R3
   |     /|\     |
  R4      |      R3
    \           /
      B3 --- B2
Your move, Blue.
Blue calls: R3 over R2 scores nothing, and pins B2 over R3.

Beat 3 of 16: Red 0, Blue 3
      R1 --- B1          Loose:
    /           \          R3 over R2: no points
  B4      *      R3      Resting: R3 with R2
   |     /|\     |
  R4      |      R2
    \           /
      B3 --- B2
Your move, Red.
Red calls: B2 over B3 scores nothing.

Beat 4 of 16: Red 0, Blue 3
      R1 --- B1          Loose:
    /           \          R3 over R2: no points
  B4      *      R3        B2 over B3: no points
   |     /|\     |       Resting: B2 with B3
  R4      |      R2
    \           /
      B2 --- B3
Your move, Blue.
Hint: B3 over R2 scores 2 for Blue, and pins R3 over R2 and B2 over B3.
Your move, Blue.

The dance stops after 3 of 16 beats. The braid so far:
Red ribbons are | and Blue are :. The middle stroke of a crossing is the ribbon on top.
The left and right edges join behind the pole.

   R1  B1  R2  B2  R3  B3  R4  B4
   |   :   |    \ /    :   |   :      B2 over R3: Blue 3
   |   :   |     \     :   |   :
   |   :   |    / \    :   |   :
   R1  B1  R2  R3  B2  B3  R4  B4
   |   :    \ /     \ /    |   :      R3 over R2: no points
   |   :     /       \     |   :      B2 over B3: no points
   |   :    / \     / \    |   :
   R1  B1  R3  R2  B3  B2  R4  B4

Red: 0
Blue: 3
