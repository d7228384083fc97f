// The computer's search. It knows nothing of pins as such, and finds them by looking ahead to the
// points that the other team could unravel.
import random
import ./game { Game }
import ./weave { Crossing }

// How many beats the computer looks ahead, including its own.
pub table Level | lookahead: Int {
  easy          | 1
  steady        | 4
  sharp         | 8
}

// This is beyond what any search can gain or lose, and is safe to negate and add to.
const unbounded = 1 << 32

data Choice { move: Crossing, gain: Int }

// Finds the move that gains most over the next `depth` beats against the best replies, by negamax
// with alpha-beta pruning. A gain outside `low..high` is only a bound. The earliest of equally good
// moves is chosen, once they're sorted by what they gain at once.
fn search(game: Game, take moves: List<Crossing>, depth: Int, low: Int, high: Int) -> Choice? {
  claim (result is none) == (old moves).is_empty()
  claim if result is some(choice) { (old moves).has(choice.move) }

  moves.sort_by(move => -game.gain(move))
  var best: Choice? = none, floor = low
  for move in moves {
    var gain = game.gain(move)
    if depth > 1 {
      var next = game
      next.dance(move) catch _ { panic("only allowed moves are searched") }
      reply = search(next, next.moves(), depth - 1, gain - high, gain - floor)
      if reply is some(answer) { gain -= answer.gain }
    }

    if best is none or (best is some(chosen) and gain > chosen.gain) {
      best = Choice { move, gain }
    }

    floor = max(floor, gain)
    if floor >= high { break }
  }

  best
}

pub fn choose(game: Game, level: Level, edit rng: random.Rng) -> Crossing {
  require not game.is_over()

  claim game.refusal(result) is none

  var moves = game.moves()
  rng.shuffle(edit moves)
  best = search(game, moves, level.lookahead, -unbounded, unbounded) else {
    panic("there's always a move until the tune ends")
  }

  best.move
}
