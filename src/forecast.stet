// What a move would do. Players choose their moves by this, so it's proved against the real move.
import ./game { Game }
import ./ribbons { Team }
import ./weave { Crossing }

// The team is the one that wins or loses the points.
pub type Forecast =
  | adds(team: Team, points: Int, pinned: List<Crossing>)
  | unravels(team: Team, points: Int, loosened: List<Crossing>)

pub fn of(game: Game, move: Crossing) -> Forecast {
  require game.refusal(move) is none

  spec now = game.weave
  spec next = game.after(move).weave

  // A new crossing pins the loose ones that share a ribbon with it, and loosens nothing.
  claim if result is :adds(team, points, pinned) {
    next.crossings == now.crossings + [move]
      and points >= 0
      and every scorer: Team {
        next.score(scorer) == now.score(scorer) + if scorer == team { points } else { 0 }
      }
      and every other: Crossing {
        pinned.has(other) == (now.is_loose(other) and other.touches(move))
          and next.is_loose(other)
            == (other == move or (now.is_loose(other) and not pinned.has(other)))
      }
  }

  // An unraveling loosens just the crossings that it names, and pins nothing.
  claim if result is :unravels(team, points, loosened) {
    now.is_loose(move)
      and points >= 0
      and every scorer: Team {
        next.score(scorer) == now.score(scorer) - if scorer == team { points } else { 0 }
      }
      and every other: Crossing {
        loosened.has(other) == (next.is_loose(other) and not now.is_loose(other))
          and next.is_loose(other)
            == (other != move and (now.is_loose(other) or loosened.has(other)))
      }
  }

  was_loose = game.weave.loose()
  now_loose = game.after(move).weave.loose()
  top_team = move.over.team
  worth = move.points_for(top_team)
  if game.weave.find_opposite(move) is none {
    :adds(top_team, worth, was_loose.filter(crossing => not now_loose.has(crossing)))
  } else {
    :unravels(top_team, worth, now_loose.filter(crossing => not was_loose.has(crossing)))
  }
}
