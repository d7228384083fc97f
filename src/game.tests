import ./samples { game_after, over }

test "only neighbors swap" {
  var game = game_after([])
  expect game.dance(each(over(:r1, :b2), over(:r1, :r1))) fails :not_neighbors
  expect game.turn() == :red and game.moves().size == 16
}

test "a pair rests for one beat, and then can be canceled" {
  var game = game_after([over(:r1, :b4)])
  expect game.dance(each(over(:r1, :b4), over(:b4, :r1))) fails :resting
  expect game.moves().size == 14
  game.dance(over(:b2, :r3))
  game.dance(over(:b2, :b3))
  expect game.weave.score(:red) == 4
  game.dance(over(:r1, :b4))
  expect game.weave.score(:red) == 0
}

test "a pair rests after a swap that cancels" {
  var game = game_after([over(:r1, :b4), over(:b2, :r3), over(:r1, :b4)])
  expect game.dance(over(:r1, :b4)) fails :resting
}

test "points go to the ribbon's team, whoever called the move" {
  expect game_after([over(:b4, :r4)]).lead(:blue) == 4
}

test "the higher score wins when the tune ends" {
  var game = game_after([over(:r1, :b4), over(:b2, :r3)], beats: 2)
  expect game.is_over() and game.leader() == :red
  expect game.dance(over(:b1, :r2)) fails :tune_ended
  expect game_after([over(:r1, :b1), over(:b2, :r3)], beats: 2).leader() == :blue
  expect game_after([over(:r4, :b3), over(:b2, :r3)], beats: 2).leader() is none
}

test "each team gets half of the beats" (choices: [u8; 10]) {
  var game = game_after([], beats: 10), turns = List<Team>()
  while not game.is_over() {
    moves = game.moves()
    turns.push(game.turn())
    game.dance(moves[Int(choices[game.beats_danced]) % moves.size])
  }

  expect turns == [:red, :blue, :red, :blue, :red, :blue, :red, :blue, :red, :blue]
}
