// The computer's search. It knows nothing of pins as such, and finds them by looking ahead to the
// points that the other team could unravel.
import random
import ./game { Game }
import ./outlook { Depth, Outlook, deepest }
import ./position { Position }
import ./weave { Crossing }

// How many beats the computer looks ahead, including its own.
pub table Level | lookahead: Depth {
  easy          | 1
  steady        | 4
  sharp         | deepest
}

// This is beyond what any search can gain or lose, and is safe to negate and add to.
const unbounded = 1 << 32

// The bounds start at `unbounded`, and drift by at most one crossing's 4 points on each beat that
// the search goes down, so they can't overflow.
spec fn is_window(low: Int, high: Int, depth: Depth) -> Bool {
  limit = unbounded + 4 * (deepest - depth)
  -limit <= low < high <= limit
}

data Choice { move: Crossing, gain: Int }

// Between `low` and `high`, the gain is just what the move is worth, and no other is worth more.
// Outside them, it's only a bound.
spec fn Choice.is_best_of(
  self,
  position: Position,
  moves: [Crossing],
  depth: Int,
  low: Int,
  high: Int,
) -> Bool {
  (@gain <= low or @gain <= position.worth(@move, depth))
    and (@gain >= high or every move in moves { position.worth(move, depth) <= @gain })
}

// Finds the move that gains most over the outlook's beats against the best replies, by negamax
// with alpha-beta pruning. The earliest of equally good moves is chosen, once they're sorted by
// what they gain at once.
fn search(outlook: Outlook, take moves: List<Crossing>, low: Int, high: Int) -> Choice? {
  proved require is_window(low, high, outlook.depth),
    every move in moves { outlook.position().allows(move) }

  claim never panics except ["deep recursion"]
  claim if result is some(choice) { choice.gain.abs() <= 4 * outlook.depth }
  claim (result is none) == (old moves).is_empty()
  claim if result is some(choice) { (old moves).has(choice.move) }

  spec position = outlook.position()
  claim if result is some(choice) {
    choice.is_best_of(position, old moves, outlook.depth, low, high)
  }

  moves.sort_by(move => -outlook.gain(move))
  var best: Choice? = none, floor = low
  for at, move in moves {
    invariant (best is none) == (at == 0) and floor < high
    invariant floor == max(low, best?.gain else low)
    invariant if best is some(chosen) {
      moves.has(chosen.move)
        and chosen.gain.abs() <= 4 * outlook.depth
        and chosen.is_best_of(position, moves[..at], outlook.depth, low, high)
    }

    var gain = outlook.gain(move)
    if outlook.depth > 1 {
      gain -= reply_gain(outlook.after(move), gain - high, gain - floor)
    }

    // Pruning only overrates a move that's already beaten.
    prove if gain > floor { gain <= position.worth(move, outlook.depth) }

    // It only underrates one that ends the search.
    prove if gain < high { position.worth(move, outlook.depth) <= gain }

    if best is none or (best is some(chosen) and gain > chosen.gain) {
      best = Choice { move, gain }
    }

    floor = max(floor, gain)
    if floor >= high { break }
  }

  best
}

// What the best reply gains, which is nothing if the tune has ended.
fn reply_gain(outlook: Outlook, low: Int, high: Int) -> Int {
  proved require is_window(low, high, outlook.depth)

  claim never panics except ["deep recursion"]
  claim result.abs() <= 4 * outlook.depth

  spec position = outlook.position()
  spec best = position.best_worth(position.moves(), outlook.depth)
  claim (result <= low or result <= best) and (result >= high or result >= best)

  search(outlook, outlook.moves(), low, high)?.gain else 0
}

pub fn choose(game: Game, level: Level, edit rng: random.Rng) -> Crossing {
  require not game.is_over()

  claim never panics except ["deep recursion"]
  claim game.refusal(result) is none
  claim game.position().is_best(result, level.lookahead)

  var moves = game.moves()
  rng.shuffle(edit moves)
  best = search(Outlook(game, level.lookahead), moves, -unbounded, unbounded) else {
    panic("there's always a move until the tune ends")
  }

  best.move
}
