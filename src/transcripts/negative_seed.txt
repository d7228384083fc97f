Over and Under the Maypole (seed -1)
Home (sharp) against Away (easy), over 2 rounds

Round 1 of 2, dance 1 (seed -1): Home is Red, and Away is Blue.

Beat 1 of 4: Red 0, Blue 0
      R1 --- B1          Nothing is loose.
    /           \
  B3      *      R2
   |     /|\     |
  R3      |      B4
    \           /
      B2 --- R4
Red calls: R3 over B2 scores 2 for Red.

Beat 2 of 4: Red 2, Blue 0
      R1 --- B1          Loose:
    /           \          R3 over B2: Red 2
  B3      *      R2      Resting: R3 with B2
   |     /|\     |
  B2      |      B4
    \           /
      R3 --- R4
Blue calls: B4 over R4 scores 4 for Blue.

Beat 3 of 4: Red 2, Blue 4
      R1 --- B1          Loose:
    /           \          R3 over B2: Red 2
  B3      *      R2        B4 over R4: Blue 4
   |     /|\     |       Resting: B4 with R4
  B2      |      R4
    \           /
      R3 --- B4
Red calls: R3 over B4 scores 4 for Red, and pins R3 over B2 and B4 over R4.

Beat 4 of 4: Red 6, Blue 4
      R1 --- B1          Loose:
    /           \          R3 over B4: Red 4
  B3      *      R2      Resting: R3 with B4
   |     /|\     |
  B2      |      R4
    \           /
      B4 --- R3
Blue calls: B1 over R2 scores 2 for Blue.

The tune ends. The surviving braid, from the top of the pole:
Red ribbons are | and Blue are :. The middle stroke of a crossing is the ribbon on top.
The left and right edges join behind the pole.

   R1  B1  R2  B4  R4  B2  R3  B3
   |    \ /     \ /     \ /    :      B1 over R2: Blue 2
   |     \       \       /     :      B4 over R4: Blue 4
   |    / \     / \     / \    :      R3 over B2: Red 2
   R1  R2  B1  R4  B4  R3  B2  B3
   |   |   :   |    \ /    :   :      R3 over B4: Red 4
   |   |   :   |     /     :   :
   |   |   :   |    / \    :   :
   R1  R2  B1  R4  R3  B4  B2  B3

Red: 2 + 4 = 6
Blue: 2 + 4 = 6
It's a draw.

Round 1, dance 1: Home 6 as Red, Away 6 as Blue
Total: Home 6, Away 6

Round 1 of 2, dance 2 (seed -1): Home is Blue, and Away is Red.

Beat 1 of 4: Red 0, Blue 0
      R1 --- B1          Nothing is loose.
    /           \
  B3      *      R2
   |     /|\     |
  R3      |      B4
    \           /
      B2 --- R4
Red calls: R2 over B4 scores 4 for Red.

Beat 2 of 4: Red 4, Blue 0
      R1 --- B1          Loose:
    /           \          R2 over B4: Red 4
  B3      *      B4      Resting: R2 with B4
   |     /|\     |
  R3      |      R2
    \           /
      B2 --- R4
Blue calls: B2 over R4 scores 4 for Blue.

Beat 3 of 4: Red 4, Blue 4
      R1 --- B1          Loose:
    /           \          R2 over B4: Red 4
  B3      *      B4        B2 over R4: Blue 4
   |     /|\     |       Resting: B2 with R4
  R3      |      R2
    \           /
      R4 --- B2
Red calls: R3 over B3 scores 3 for Red.

Beat 4 of 4: Red 7, Blue 4
      R1 --- B1          Loose:
    /           \          R2 over B4: Red 4
  R3      *      B4        B2 over R4: Blue 4
   |     /|\     |         R3 over B3: Red 3
  B3      |      R2      Resting: R3 with B3
    \           /
      R4 --- B2
Blue calls: B3 over R4 scores 4 for Blue, and pins B2 over R4 and R3 over B3.

The tune ends. The surviving braid, from the top of the pole:
Red ribbons are | and Blue are :. The middle stroke of a crossing is the ribbon on top.
The left and right edges join behind the pole.

   R1  B1  R2  B4  R4  B2  R3  B3
   |   :    \ /     \ /     \ /       R2 over B4: Red 4
   |   :     \       /       \        B2 over R4: Blue 4
   |   :    / \     / \     / \       R3 over B3: Red 3
   R1  B1  B4  R2  B2  R4  B3  R3
   |   :   :   |   :    \ /    |      B3 over R4: Blue 4
   |   :   :   |   :     /     |
   |   :   :   |   :    / \    |
   R1  B1  B4  R2  B2  B3  R4  R3

Red: 4 + 3 = 7
Blue: 4 + 4 = 8
Blue wins by 1.

Round 1, dance 2: Home 8 as Blue, Away 7 as Red
Total: Home 14, Away 13

Round 2 of 2, dance 1 (seed 0): Home is Red, and Away is Blue.

Beat 1 of 4: Red 0, Blue 0
      R2 --- B1          Nothing is loose.
    /           \
  B2      *      R1
   |     /|\     |
  R3      |      B4
    \           /
      B3 --- R4
Red calls: R3 over B3 scores 3 for Red.

Beat 2 of 4: Red 3, Blue 0
      R2 --- B1          Loose:
    /           \          R3 over B3: Red 3
  B2      *      R1      Resting: R3 with B3
   |     /|\     |
  B3      |      B4
    \           /
      R3 --- R4
Blue calls: B4 over R4 scores 4 for Blue.

Beat 3 of 4: Red 3, Blue 4
      R2 --- B1          Loose:
    /           \          R3 over B3: Red 3
  B2      *      R1        B4 over R4: Blue 4
   |     /|\     |       Resting: B4 with R4
  B3      |      R4
    \           /
      R3 --- B4
Red calls: R3 over B4 scores 4 for Red, and pins R3 over B3 and B4 over R4.

Beat 4 of 4: Red 7, Blue 4
      R2 --- B1          Loose:
    /           \          R3 over B4: Red 4
  B2      *      R1      Resting: R3 with B4
   |     /|\     |
  B3      |      R4
    \           /
      B4 --- R3
Blue calls: B1 over R2 scores 2 for Blue.

The tune ends. The surviving braid, from the top of the pole:
Red ribbons are | and Blue are :. The middle stroke of a crossing is the ribbon on top.
The left and right edges join behind the pole.

   R2  B1  R1  B4  R4  B3  R3  B2
    \ /    |    \ /     \ /    :      B1 over R2: Blue 2
     /     |     \       /     :      B4 over R4: Blue 4
    / \    |    / \     / \    :      R3 over B3: Red 3
   B1  R2  R1  R4  B4  R3  B3  B2
   :   |   |   |    \ /    :   :      R3 over B4: Red 4
   :   |   |   |     /     :   :
   :   |   |   |    / \    :   :
   B1  R2  R1  R4  R3  B4  B3  B2

Red: 3 + 4 = 7
Blue: 2 + 4 = 6
Red wins by 1.

Round 2, dance 1: Home 7 as Red, Away 6 as Blue
Total: Home 21, Away 19

Round 2 of 2, dance 2 (seed 0): Home is Blue, and Away is Red.

Beat 1 of 4: Red 0, Blue 0
      R2 --- B1          Nothing is loose.
    /           \
  B2      *      R1
   |     /|\     |
  R3      |      B4
    \           /
      B3 --- R4
Red calls: R4 over B4 scores 4 for Red.

Beat 2 of 4: Red 4, Blue 0
      R2 --- B1          Loose:
    /           \          R4 over B4: Red 4
  B2      *      R1      Resting: R4 with B4
   |     /|\     |
  R3      |      R4
    \           /
      B3 --- B4
Blue calls: B2 over R3 scores 3 for Blue.

Beat 3 of 4: Red 4, Blue 3
      R2 --- B1          Loose:
    /           \          R4 over B4: Red 4
  R3      *      R1        B2 over R3: Blue 3
   |     /|\     |       Resting: B2 with R3
  B2      |      R4
    \           /
      B3 --- B4
Red calls: R2 over B1 scores 1 for Red.

Beat 4 of 4: Red 5, Blue 3
      B1 --- R2          Loose:
    /           \          R4 over B4: Red 4
  R3      *      R1        B2 over R3: Blue 3
   |     /|\     |         R2 over B1: Red 1
  B2      |      R4      Resting: R2 with B1
    \           /
      B3 --- B4
Blue calls: B4 over R4 scores 4 for Blue, and pins R4 over B4.

The tune ends. The surviving braid, from the top of the pole:
Red ribbons are | and Blue are :. The middle stroke of a crossing is the ribbon on top.
The left and right edges join behind the pole.

   R2  B1  R1  B4  R4  B3  R3  B2
    \ /    |    \ /    :    \ /       R2 over B1: Red 1
     \     |     /     :     /        R4 over B4: Red 4
    / \    |    / \    :    / \       B2 over R3: Blue 3
   B1  R2  R1  R4  B4  B3  B2  R3
   :   |   |    \ /    :   :   |      B4 over R4: Blue 4
   :   |   |     /     :   :   |
   :   |   |    / \    :   :   |
   B1  R2  R1  B4  R4  B3  B2  R3

Red: 1 + 4 = 5
Blue: 3 + 4 = 7
Blue wins by 2.

Round 1, dance 1: Home 6 as Red, Away 6 as Blue
Round 1, dance 2: Home 8 as Blue, Away 7 as Red
Round 2, dance 1: Home 7 as Red, Away 6 as Blue
Round 2, dance 2: Home 7 as Blue, Away 5 as Red
Total: Home 28, Away 24
Home wins the match by 4.
