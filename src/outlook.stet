// As much of a game as a search of a few beats can reach. It has a fixed size, so trying a move
// takes no longer in a long braid than in a short one.
import ./game { Game, open_moves }
import ./position { Position }
import ./ribbons { Ribbon, Team, rival }
import ./ring { Ring, places }
import ./weave { Crossing, is_unpinned }

// The most beats that any search looks ahead. It sets both an outlook's size and the sharp level.
pub const deepest = 8

// How many beats ahead an outlook can see.
pub type Depth = Int where 1 <= it <= deepest

// One ribbon's last few crossings, newest first.
type Recent = [Crossing?; deepest]

// A move unravels at most one of a ribbon's crossings, so `depth` beats can't get below the last
// `depth` of them.
pub type Outlook {
  ring: Ring,
  last_move: Crossing?,
  beats_left: Int,
  turn: Team,
  pub readonly depth: Depth,
  recent: [Recent; places],
  crossings: ProofOnly<List<Crossing>>,
}
  // Each ribbon's first `depth` entries are its last crossings in the whole braid.
  claim every ribbon: Ribbon {
    every back in 0..@depth {
      @recent[Int(ribbon)][back] == latest(@crossings, ribbon, back)
    }
  }

pub spec fn Outlook.position(self) -> Position {
  Position {
    ring: @ring,
    crossings: @crossings,
    last_move: @last_move,
    beats_left: @beats_left,
    turn: @turn,
  }
}

pub fn Outlook.new(game: Game, depth: Depth) -> Outlook {
  claim result.position() == game.position() and result.depth == depth

  var recent: [Recent; places] = [[none; deepest]; places]
  for ribbon in Ribbon.all {
    recent[Int(ribbon)] = find_recent(game.weave.crossings, ribbon, depth)
  }

  Outlook {
    ring: game.weave.ring,
    last_move: game.last_move,
    beats_left: game.beats - game.beats_danced,
    turn: game.turn(),
    depth,
    recent,
    crossings: proof_only(game.weave.crossings),
  }
}

pub fn Outlook.moves(self) -> List<Crossing> {
  claim every move: Crossing { result.has(move) == @position().allows(move) }

  if @beats_left > 0 { open_moves(@ring, @last_move) } else { [] }
}

// A move cancels an equal crossing unless a later crossing of either ribbon pins it. So it cancels
// just when it equals the last crossing of both ribbons. Those two are then one and the same, since
// each involves both ribbons, and so neither can come after the other.
fn Outlook.unravels(self, move: Crossing) -> Bool {
  claim result == (@position().opposite(move) is not none)

  proof latest_is_last(@crossings, move.over)
  proof latest_is_last(@crossings, move.under)
  @recent[Int(move.over)][0] == move and @recent[Int(move.under)][0] == move
}

// How much a move would add to the lead of the team whose turn it is.
pub fn Outlook.gain(self, move: Crossing) -> Int {
  claim result == @position().gain(move)

  worth = move.points_for(@turn) - move.points_for(rival(@turn))
  if @unravels(move) { -worth } else { worth }
}

// The outlook after this move, which sees one beat less.
pub fn Outlook.after(self, move: Crossing) -> Outlook {
  proved require @depth > 1, @position().allows(move)

  claim result.position() == @position().after(move) and result.depth == @depth - 1

  spec next = @position().after(move).crossings
  unravels = @unravels(move)
  prove every ribbon: Ribbon {
    every back in 0..@depth {
      latest(next, ribbon, back)
        == if not move.involves(ribbon) {
          latest(@crossings, ribbon, back)
        } else if unravels {
          latest(@crossings, ribbon, back + 1)
        } else if back == 0 {
          move
        } else {
          latest(@crossings, ribbon, back - 1)
        }
    }
  } by {
    if @position().opposite(move) is some(at) {
      latest_after_unraveling(@crossings, at, ribbon, back)
    }
  }

  var recent = @recent
  recent[Int(move.over)] = recent_after(@recent[Int(move.over)], move, unravels)
  recent[Int(move.under)] = recent_after(@recent[Int(move.under)], move, unravels)

  Outlook {
    ring: @ring.swapped(move.over, move.under),
    last_move: move,
    beats_left: @beats_left - 1,
    turn: rival(@turn),
    depth: @depth - 1,
    recent,
    crossings: proof_only(next),
  }
}

// The crossing that this ribbon made `back` crossings before its last one.
spec fn latest(crossings: [Crossing], ribbon: Ribbon, back: Int) -> Crossing? {
  last = crossings.last() else return none
  earlier = crossings[..crossings.size - 1]
  if not last.involves(ribbon) { return latest(earlier, ribbon, back) }
  if back == 0 { last } else { latest(earlier, ribbon, back - 1) }
}

fn find_recent(crossings: [Crossing], ribbon: Ribbon, depth: Depth) -> Recent {
  claim every back in 0..depth { result[back] == latest(crossings, ribbon, back) }

  var recent: Recent = [none; deepest], found = 0
  for at, crossing in reverse crossings {
    // The entries that have been found are right, and the rest are still to come.
    invariant 0 <= found < depth
    invariant every back in 0..found { recent[back] == latest(crossings, ribbon, back) }
    invariant every back in found..depth {
      recent[back] is none
        and latest(crossings, ribbon, back) == latest(crossings[..at], ribbon, back - found)
    }

    if not crossing.involves(ribbon) { continue }
    recent[found] = crossing
    found += 1
    if found == depth { break }
  }

  recent
}

// A move adds a crossing at the front of its ribbons' lists, or else unravels the one that's there.
fn recent_after(recent: Recent, move: Crossing, unravels: Bool) -> Recent {
  var next: Recent = [none; deepest]
  if unravels {
    for back in 1..deepest { next[back - 1] = recent[back] }
  } else {
    next[0] = move
    for back in 1..deepest { next[back] = recent[back - 1] }
  }

  next
}

// A ribbon's last crossing is the last one that involves it.
proof fn latest_is_last(crossings: [Crossing], ribbon: Ribbon) {
  claim latest(crossings, ribbon, 0)
    == match crossings.find_last_where(crossing => crossing.involves(ribbon)) {
      some(at) => crossings[at]
      none => none
    }

  if not crossings.is_empty() { latest_is_last(crossings[..crossings.size - 1], ribbon) }
}

// Taking out an unpinned crossing takes the last one from each of its ribbons, and no other's.
proof fn latest_after_unraveling(crossings: [Crossing], at: Int, ribbon: Ribbon, back: Int) {
  require is_unpinned(crossings, at, crossings.size), back >= 0

  claim latest(crossings.without(at), ribbon, back)
    == latest(crossings, ribbon, if crossings[at].involves(ribbon) { back + 1 } else { back })

  if at < crossings.size - 1 {
    earlier = crossings[..crossings.size - 1]
    latest_after_unraveling(earlier, at, ribbon, back)
    if back > 0 { latest_after_unraveling(earlier, at, ribbon, back - 1) }
  }
}
