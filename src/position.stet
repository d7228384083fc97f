// Which moves are allowed, and what best play means. This is for proofs alone, so it tries every
// move and recounts every score. The methods of Game and Outlook are proved to agree with it.
import ./ribbons { Ribbon, Team, rival }
import ./ring { Ring }
import ./weave { Crossing, is_unpinned }

const every_crossing: List<Crossing> =
  Ribbon.all.flat_map(over => Ribbon.all.map(under => Crossing { over, under }))

pub spec data Position {
  ring: Ring,
  crossings: List<Crossing>,
  last_move: Crossing?,
  beats_left: Int,
  turn: Team,
}

// The resting rule: a pair that has just swapped can't swap again, with either ribbon on top.
pub spec fn must_rest(move: Crossing, last_move: Crossing?) -> Bool {
  last_move == move or last_move == Crossing { over: move.under, under: move.over }
}

// Any two neighbors may swap while the tune lasts, unless they're resting.
pub spec fn Position.allows(self, move: Crossing) -> Bool {
  @beats_left > 0 and @ring.are_neighbors(move.over, move.under) and not must_rest(move, @last_move)
}

// Finds the crossing that this move would cancel.
pub spec fn Position.opposite(self, move: Crossing) -> Int? {
  opaque

  claim if result is some(at) {
    is_unpinned(@crossings, at, @crossings.size) and @crossings[at] == move
  }

  claim every at in 0..@crossings.size {
    if @crossings[at] == move and is_unpinned(@crossings, at, @crossings.size) {
      result is not none
    }
  }

  size = @crossings.size
  prove every at in 0..size { range_list(0, size)[at] == at }
  range_list(0, size).find_where(at => @crossings[at] == move and is_unpinned(@crossings, at, size))
}

pub spec fn Position.after(self, move: Crossing) -> Position {
  opaque
  Position {
    ring: @ring.swapped(move.over, move.under),
    crossings: if @opposite(move) is some(at) {
      @crossings.without(at)
    } else {
      @crossings + [move]
    },
    last_move: move,
    beats_left: @beats_left - 1,
    turn: rival(@turn),
  }
}

spec fn Position.lead(self, team: Team) -> Int {
  @crossings.sum(crossing => crossing.points_for(team))
    - @crossings.sum(crossing => crossing.points_for(rival(team)))
}

// What a move adds at once to the lead of the team that calls it.
pub spec fn Position.gain(self, move: Crossing) -> Int {
  opaque

  claim result
    == (move.points_for(@turn) - move.points_for(rival(@turn)))
      * if @opposite(move) is none { 1 } else { -1 }
  claim -4 <= result <= 4

  @after(move).lead(@turn) - @lead(@turn)
}

pub spec fn Position.moves(self) -> [Crossing] {
  opaque

  claim every move: Crossing { result.has(move) == @allows(move) }

  prove every move: Crossing {
    every_crossing[Int(move.over) * Ribbon.all.size + Int(move.under)] == move
  }

  every_crossing.filter(move => @allows(move))
}

// What a move adds to that lead over `depth` beats, if both teams play their best after it.
pub spec fn Position.worth(self, move: Crossing, depth: Int) -> Int {
  decreases (max(depth, 0), 0)

  claim result.abs() <= 4 * max(depth, 1)

  if depth <= 1 { return @gain(move) }
  next = @after(move)
  @gain(move) - next.best_worth(next.moves(), depth - 1)
}

// The most that any of these moves is worth, or 0 if there are none.
pub spec fn Position.best_worth(self, moves: [Crossing], depth: Int) -> Int {
  decreases (max(depth, 0), moves.size)

  claim every move in moves { @worth(move, depth) <= result }
  claim if moves.is_empty() {
    result == 0
  } else {
    any move in moves { @worth(move, depth) == result }
  }

  claim result.abs() <= 4 * max(depth, 1)

  last = moves.last() else return 0
  if moves.size == 1 { return @worth(last, depth) }
  max(@best_worth(moves[..moves.size - 1], depth), @worth(last, depth))
}

// The move is allowed, and no other does better over `depth` beats.
pub spec fn Position.is_best(self, move: Crossing, depth: Int) -> Bool {
  @allows(move) and every other: Crossing {
    if @allows(other) { @worth(other, depth) <= @worth(move, depth) }
  }
}
