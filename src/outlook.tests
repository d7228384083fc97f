import random
import ./samples { Step, game_after, over }

fn expect_same_gains(outlook: Outlook, game: Game) {
  expect outlook.moves() == game.moves()
  for move in game.moves() {
    expect outlook.gain(move) == game.after(move).lead(game.turn()) - game.lead(game.turn())
  }
}

// Follows the real game, with an outlook that's just deep enough to see one move beyond these.
fn expect_same_as_game(take game: Game, moves: [Crossing]) {
  var outlook = Outlook(game, moves.size + 1)
  expect_same_gains(outlook, game)
  for move in moves {
    outlook = outlook.after(move)
    game.dance(move)
    expect_same_gains(outlook, game)
  }
}

// Takes the steps that are allowed, and returns their moves.
fn take_steps(edit game: Game, steps: [Step]) -> List<Crossing> {
  var moves = List<Crossing>()
  for step in steps {
    move = step.crossing(game.weave.ring)
    game.dance(move) catch _ { continue }
    moves.push(move)
  }

  moves
}

test "an outlook has the moves and gains of the real game" (before: List<Step>, next: [Step; 7]) {
  var game = game_after([], beats: 20)
  _ = take_steps(edit game, before)
  var ahead = copy game
  expect_same_as_game(game, take_steps(edit ahead, next))
}

// Moves all over the ring seldom cancel, so these keep to three places.
test "an outlook follows the real game where the same few ribbons keep pinning and unraveling" {
  var rng = random.new(each(0..100)), game = game_after([], beats: 40)
  steps = List.filled_by(40, _ => Step { place: rng.below(3), is_left_over: rng.below(2) == 0 })
  _ = take_steps(edit game, steps[..33])
  var ahead = copy game
  expect_same_as_game(game, take_steps(edit ahead, steps[33..]))
}

test "an outlook sees one ribbon unravel on every beat, however far back its crossings lie" {
  around = [Ribbon.b1, :r2, :b2, :r3, :b3, :r4, :b4, :b1, :r2].map(other => over(:r1, other))
  var game = game_after(around, beats: 1000)
  for _ in 0..200 {
    for move in [over(:b3, :r3), over(:r4, :b4), over(:r3, :b3), over(:b4, :r4)] {
      game.dance(move)
    }
  }

  expect_same_as_game(game, around.reversed()[..each(0..8)])
}
