import ./samples { game_after, over }

test "the board lists what's loose and who's resting" {
  expect board(game_after([over(:r1, :b4), over(:b2, :r3), over(:b2, :b3)])) == [
    `Beat 4 of 16: Red 4, Blue 3`,
    `      B4 --- B1          Loose:`,
    `    /           \          R1 over B4: Red 4`,
    `  R1      *      R2        B2 over B3: no points`,
    `   |     /|\     |       Resting: B2 with B3`,
    `  R4      |      R3`,
    `    \           /`,
    `      B2 --- B3`,
  ]
}

test "the board has room for every ribbon to be loose" {
  game = game_after([over(:r1, :b1), over(:r2, :b2), over(:r3, :b3), over(:r4, :b4)])
  expect board(game)[5].ends_with("R4 over B4: Red 4")
  expect board(game)[6].ends_with("Resting: R4 with B4")
}

test "a move's points and pins are announced" {
  game = game_after([over(:r1, :b1), over(:b2, :r2)])
  expect effect(game, over(:r4, :b4)) == "R4 over B4 scores 4 for Red."
  expect effect(game, over(:b1, :b4)) == "B1 over B4 scores nothing, and pins R1 over B1."
  expect effect(game, over(:b2, :r1))
    == "B2 over R1 scores 1 for Blue, and pins R1 over B1 and B2 over R2."
}

test "an unraveling's lost points and loosened crossings are announced" {
  expect effect(game_after([over(:r1, :b4), over(:b2, :r3)]), over(:r1, :b4))
    == "R1 over B4 again: the two crossings slide apart! Red loses 4."
  expect effect(game_after([over(:r1, :b4), over(:b4, :b1), over(:b2, :r3)]), over(:b4, :b1))
    == "B4 over B1 again: the two crossings slide apart! That loosens R1 over B4."
}

test "the ending names a winner only if the tune was finished" {
  moves = [over(:r1, :b1), over(:b2, :r3)]
  expect ending(game_after(moves, beats: 2)).last() == "Blue wins by 2."
  expect ending(game_after([over(:r4, :b3), over(:b2, :r3)], beats: 2)).last() == "It's a draw."

  stopped = ending(game_after(moves))
  expect stopped[0] == "The dance stops after 2 of 16 beats. The braid so far:"
  expect stopped.last() == "Blue: 3"
}
