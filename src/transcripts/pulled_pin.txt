Over and Under the Maypole (seed 1)
Red (human) against Blue (human)

Each dancer holds a ribbon. R3 is Red's ribbon of width 3, and B1 is Blue's of width 1.
On your beat, swap any two neighbors, of either team, and say who passes over.

Scoring     A ribbon that passes over a rival scores the rival's width.
Unraveling  A new crossing is loose. If the pair swaps back with the same ribbon on
            top, both crossings slide apart, and the points are lost.
Pinning     A crossing is pinned once either of its ribbons makes any other crossing.
            If that pin is unraveled, it comes loose again.
Resting     A pair that has just swapped can't swap again on the next beat.
Winning     When the tune ends, the surviving crossings are counted, loose or pinned.

R1 over B2  swap these two, with R1 on top (or type "r1 b2", or "B2 under R1")
moves       list your moves, and what each would do
hint        ask what the sharpest computer would do
braid       draw the braid so far
help        show this again
quit        stop the dance

Beat 1 of 6: Red 0, Blue 0
      R1 --- B4          Nothing is loose.
    /           \
  B2      *      R4
   |     /|\     |
  R3      |      B1
    \           /
      B3 --- R2
Your move, Red.
Red calls: R1 over B4 scores 4 for Red.

Beat 2 of 6: Red 4, Blue 0
      B4 --- R1          Loose:
    /           \          R1 over B4: Red 4
  B2      *      R4      Resting: R1 with B4
   |     /|\     |
  R3      |      B1
    \           /
      B3 --- R2
Your move, Blue.
Blue calls: R1 over R4 scores nothing, and pins R1 over B4.

Beat 3 of 6: Red 4, Blue 0
      B4 --- R4          Loose:
    /           \          R1 over R4: no points
  B2      *      R1      Resting: R1 with R4
   |     /|\     |
  R3      |      B1
    \           /
      B3 --- R2
Your move, Red.
Red calls: B3 over R2 scores 2 for Blue.

Beat 4 of 6: Red 4, Blue 2
      B4 --- R4          Loose:
    /           \          R1 over R4: no points
  B2      *      R1        B3 over R2: Blue 2
   |     /|\     |       Resting: B3 with R2
  R3      |      B1
    \           /
      R2 --- B3
Your move, Blue.
  B4 over R4 scores 4 for Blue, and pins R1 over R4.
  R4 over B4 scores 4 for Red, and pins R1 over R4.
  R4 over R1 scores nothing, and pins R1 over R4.
  R1 over R4 again: the two crossings slide apart! That loosens R1 over B4.
  R1 over B1 scores 1 for Red, and pins R1 over R4.
  B1 over R1 scores 1 for Blue, and pins R1 over R4.
  B1 over B3 scores nothing, and pins B3 over R2.
  B3 over B1 scores nothing, and pins B3 over R2.
  R2 over R3 scores nothing, and pins B3 over R2.
  R3 over R2 scores nothing, and pins B3 over R2.
  R3 over B2 scores 2 for Red.
  B2 over R3 scores 3 for Blue.
  B2 over B4 scores nothing.
  B4 over B2 scores nothing.
Your move, Blue.
Blue calls: R1 over R4 again: the two crossings slide apart! That loosens R1 over B4.

Beat 5 of 6: Red 4, Blue 2
      B4 --- R1          Loose:
    /           \          R1 over B4: Red 4
  B2      *      R4        B3 over R2: Blue 2
   |     /|\     |       Resting: R1 with R4
  R3      |      B1
    \           /
      R2 --- B3
Your move, Red.
Red calls: B2 over R3 scores 3 for Blue.

Beat 6 of 6: Red 4, Blue 5
      B4 --- R1          Loose:
    /           \          R1 over B4: Red 4
  R3      *      R4        B3 over R2: Blue 2
   |     /|\     |         B2 over R3: Blue 3
  B2      |      B1      Resting: B2 with R3
    \           /
      R2 --- B3
Your move, Blue.
Blue calls: R1 over B4 again: the two crossings slide apart! Red loses 4.

The tune ends. The surviving braid, from the top of the pole:
Red ribbons are | and Blue are :. The middle stroke of a crossing is the ribbon on top.
The left and right edges join behind the pole.

   R1  B4  R4  B1  R2  B3  R3  B2
   |   :   |   :    \ /     \ /       B3 over R2: Blue 2
   |   :   |   :     /       /        B2 over R3: Blue 3
   |   :   |   :    / \     / \
   R1  B4  R4  B1  B3  R2  B2  R3

Red: 0
Blue: 2 + 3 = 5
Blue wins by 5.
