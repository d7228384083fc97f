// Rings and dances that several modules' tests share.
import random
import ./computer { Level }
import ./game { Beats, Game }
import ./ribbons { Ribbon }
import ./ring { Place, Ring }
import ./weave { Crossing, Weave }

pub const in_order = Ring { dancers: [:r1, :b1, :r2, :b2, :r3, :b3, :r4, :b4] }

pub fn over(top: Ribbon, bottom: Ribbon) -> Crossing { Crossing { over: top, under: bottom } }

pub fn woven(crossings: [Crossing]) -> Weave {
  var weave = Weave(in_order)
  for crossing in crossings { weave.cross(crossing) }
  weave
}

// A move that's given by place, so that any list of them can be danced.
pub data Step { place: Place, is_left_over: Bool }

pub fn Step.crossing(self, standing: Ring) -> Crossing {
  (left, right) = standing.pair_at(@place)
  if @is_left_over { over(left, right) } else { over(right, left) }
}

pub fn danced(steps: [Step]) -> Weave {
  var weave = Weave(in_order)
  for step in steps { weave.cross(step.crossing(weave.ring)) }
  weave
}

pub fn game_after(moves: [Crossing], beats: Beats = 16) -> Game {
  var played = Game(in_order, beats)
  for move in moves { played.dance(move) }
  played
}

pub data Duel { game: Game, moves: List<Crossing> }

// A whole game between two computers, played without the command line or the session.
pub fn duel(seed: Int, red: Level, blue: Level, beats: Beats = 16) -> Duel {
  var rng = random.new(seed), moves = List<Crossing>()
  var played = Game(ring.deal(edit rng), beats)
  for beat in 0..beats {
    move = computer.choose(played, if beat % 2 == 0 { red } else { blue }, edit rng)
    moves.push(move)
    played.dance(move)
  }

  Duel { game: played, moves }
}
