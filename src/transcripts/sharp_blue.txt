Over and Under the Maypole (seed 5)
Red (easy) against Blue (sharp)

Beat 1 of 6: Red 0, Blue 0
      R1 --- B1          Nothing is loose.
    /           \
  B4      *      R3
   |     /|\     |
  R2      |      B3
    \           /
      B2 --- R4
Red calls: R1 over B4 scores 4 for Red.

Beat 2 of 6: Red 4, Blue 0
      B4 --- B1          Loose:
    /           \          R1 over B4: Red 4
  R1      *      R3      Resting: R1 with B4
   |     /|\     |
  R2      |      B3
    \           /
      B2 --- R4
Blue calls: B2 over R4 scores 4 for Blue.

Beat 3 of 6: Red 4, Blue 4
      B4 --- B1          Loose:
    /           \          R1 over B4: Red 4
  R1      *      R3        B2 over R4: Blue 4
   |     /|\     |       Resting: B2 with R4
  R2      |      B3
    \           /
      R4 --- B2
Red calls: R3 over B3 scores 3 for Red.

Beat 4 of 6: Red 7, Blue 4
      B4 --- B1          Loose:
    /           \          R1 over B4: Red 4
  R1      *      B3        B2 over R4: Blue 4
   |     /|\     |         R3 over B3: Red 3
  R2      |      R3      Resting: R3 with B3
    \           /
      R4 --- B2
Blue calls: B2 over R3 scores 3 for Blue, and pins B2 over R4 and R3 over B3.

Beat 5 of 6: Red 7, Blue 7
      B4 --- B1          Loose:
    /           \          R1 over B4: Red 4
  R1      *      B3        B2 over R3: Blue 3
   |     /|\     |       Resting: B2 with R3
  R2      |      B2
    \           /
      R4 --- R3
Red calls: B1 over B4 scores nothing, and pins R1 over B4.

Beat 6 of 6: Red 7, Blue 7
      B1 --- B4          Loose:
    /           \          B2 over R3: Blue 3
  R1      *      B3        B1 over B4: no points
   |     /|\     |       Resting: B1 with B4
  R2      |      B2
    \           /
      R4 --- R3
Blue calls: B1 over R1 scores 1 for Blue, and pins B1 over B4.

The tune ends. The surviving braid, from the top of the pole:
Red ribbons are | and Blue are :. The middle stroke of a crossing is the ribbon on top.
The left and right edges join behind the pole.

   R1  B1  R3  B3  R4  B2  R2  B4
  /    :    \ /     \ /    |    \     R3 over B3: Red 3
 /     :     \       /     |     /    B2 over R4: Blue 4
  \    :    / \     / \    |    /     R1 over B4: Red 4
   B4  B1  B3  R3  B2  R4  R2  R1
    \ /    :    \ /    |   |   |      B1 over B4: no points
     /     :     /     |   |   |      B2 over R3: Blue 3
    / \    :    / \    |   |   |
   B1  B4  B3  B2  R3  R4  R2  R1
  /    :   :   :   |   |   |    \     B1 over R1: Blue 1
 /     :   :   :   |   |   |     /
  \    :   :   :   |   |   |    /
   R1  B4  B3  B2  R3  R4  R2  B1

Red: 3 + 4 = 7
Blue: 4 + 3 + 1 = 8
Blue wins by 1.
