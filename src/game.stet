// The duel: whose turn it is, which moves are allowed, and who wins.
//
// The claims here name each rule, and don't spell it out again. `Position.allows` and `must_rest`
// say which moves are allowed, and `follows_canceling_rule` says what a move does to the braid.
import ./position { Position, must_rest }
import ./ribbons { Team, rival }
import ./ring { Ring, places }
import ./weave { Crossing, Weave, follows_canceling_rule, replayed }

// The length of the tune. Each beat is one move.
pub type Beats = Int
  where it > 0 and it % 2 == 0, "must be even and at least 2, so that both teams get as many moves"

pub type Refusal = tune_ended | not_neighbors | resting

pub type Game {
  pub readonly weave: Weave,
  pub readonly beats: Beats,
  pub readonly beats_danced: Int,
  pub readonly last_move: Crossing?,
  pub readonly history: ProofOnly<List<Crossing>>,  // every move, even those that have slid apart
}
  claim 0 <= @beats_danced <= @beats
  claim @beats_danced == @history.size and @last_move == @history.last()

  // The dancers stand just where they would if nothing had ever been canceled.
  claim @weave.ring == replayed(@weave.start, @history)

pub spec fn Game.position(self) -> Position {
  Position {
    ring: @weave.ring,
    crossings: @weave.crossings,
    last_move: @last_move,
    beats_left: @beats - @beats_danced,
    turn: @turn(),
  }
}

pub fn Game.new(start: Ring, beats: Beats) -> Game {
  claim result.weave.start == start and result.weave.ring == start
  claim result.weave.crossings.is_empty() and result.history.is_empty()
  claim result.beats == beats and not result.is_over() and result.turn() == :red

  Game { weave: Weave(start), beats, beats_danced: 0, last_move: none, history: proof_only([]) }
}

pub fn Game.is_over(self) -> Bool {
  claim result == (@history.size == @beats)

  // Red leads and each move passes the turn, so by now both teams have had as many.
  claim if result { @turn() == :red }

  @beats_danced == @beats
}

pub fn Game.turn(self) -> Team {
  if @beats_danced % 2 == 0 { :red } else { :blue }
}

fn is_resting(move: Crossing, last_move: Crossing?) -> Bool {
  last_move is some(last) and move.is_same_pair(last)
}

pub fn Game.refusal(self, move: Crossing) -> Refusal? {
  claim (result is none) == @position().allows(move)

  // The reason that's given is true.
  claim (result == :tune_ended) == (@beats_danced == @beats)
  claim if result == :not_neighbors { not @weave.ring.are_neighbors(move.over, move.under) }
  claim if result == :resting { must_rest(move, @last_move) }

  if @is_over() { return :tune_ended }
  if not @weave.ring.are_neighbors(move.over, move.under) { return :not_neighbors }
  if is_resting(move, @last_move) { return :resting }
  none
}

// The swaps of any two neighbors but the pair that's resting, clockwise around the ring.
pub fn open_moves(standing: Ring, last_move: Crossing?) -> List<Crossing> {
  claim every move: Crossing {
    result.has(move)
      == (standing.are_neighbors(move.over, move.under) and not must_rest(move, last_move))
  }

  claim not result.is_empty()

  var moves = List<Crossing>()
  for place in 0..places {
    invariant every move: Crossing {
      moves.has(move) == any done in 0..place {
        standing.pair_at(done) == (move.over, move.under)
          or standing.pair_at(done) == (move.under, move.over)
      }
    }

    (left, right) = standing.pair_at(place)
    moves.push(Crossing { over: left, under: right })
    moves.push(Crossing { over: right, under: left })
  }

  moves.retain(move => not is_resting(move, last_move))

  // These two pairs can't both be resting.
  prove moves.has(Crossing { over: standing.dancers[0], under: standing.dancers[1] })
    or moves.has(Crossing { over: standing.dancers[2], under: standing.dancers[3] })
  moves
}

pub fn Game.moves(self) -> List<Crossing> {
  // The list has every move that's allowed and no other, and nobody is ever stuck.
  claim every move: Crossing { result.has(move) == (@refusal(move) is none) }
  claim result.is_empty() == @is_over()

  if @is_over() { [] } else { open_moves(@weave.ring, @last_move) }
}

pub fn Game.dance(edit self, move: Crossing) {
  // A move is made exactly when it's allowed, and one that's refused changes nothing.
  claim succeeds == (old self).position().allows(move)
  claim if fails { identical(self, old self) }

  // The pair swaps, the beat is spent, and the turn passes.
  claim if succeeds {
    @weave.ring == (old @weave).ring.swapped(move.over, move.under)
      and @weave.start == (old @weave).start
      and @history == old @history + [move]
      and @last_move == move
      and @beats_danced == old @beats_danced + 1
      and @beats == old @beats
      and @turn() != (old self).turn()
  }

  claim if succeeds {
    follows_canceling_rule((old @weave).crossings, move, @weave.crossings)
  }

  // The search adds up `Position.gain`, so that has to be what the move really adds to the lead.
  spec mover = (old self).turn()
  claim if succeeds {
    @lead(mover) == (old self).lead(mover) + (old self).position().gain(move)
  }

  if @refusal(move) is some(reason) { fail reason }
  @weave.cross(move)
  @last_move = move
  @history = proof_only(@history + [move])
  @beats_danced += 1
}

// The game as it would be after this move.
pub fn Game.after(self, move: Crossing) -> Game {
  // This ties the search to real play. The positions that it explores come from `Position.after`,
  // and so each is the one that the same moves would really lead to.
  claim result.position() == @position().after(move)

  var next = self
  next.dance(move) catch _ { panic("only allowed moves are tried") }
  next
}

// How far this team is ahead, which is negative if it's behind.
pub fn Game.lead(self, team: Team) -> Int {
  claim every other: Team {
    if other != team { result == @weave.score(team) - @weave.score(other) }
  }

  @weave.score(team) - @weave.score(rival(team))
}

// The team with more points, or none if they're level.
pub fn Game.leader(self) -> Team? {
  claim (result == :red) == (@weave.score(:red) > @weave.score(:blue))
  claim (result == :blue) == (@weave.score(:blue) > @weave.score(:red))

  red_lead = @lead(:red)
  if red_lead > 0 { :red } else if red_lead < 0 { :blue } else { none }
}
