import ./game { Beats }
import ./ribbons { Ribbon, Team }
import ./ring
import ./samples { duel, game_after, over }

fn after(take game: Game, move: Crossing) -> Game {
  game.dance(move)
  game
}

// The lead that `team` has after `depth` beats of best play. This tries every pair of ribbons,
// prunes nothing, and counts the real score.
fn minimax(game: Game, team: Team, depth: Int) -> Int {
  if depth == 0 or game.is_over() { return game.lead(team) }
  var leads = List<Int>()
  for top in Ribbon.all {
    for bottom in Ribbon.all {
      if game.refusal(over(top, bottom)) is none {
        leads.push(minimax(after(game, over(top, bottom)), team, depth - 1))
      }
    }
  }

  (if game.turn() == team { leads.max() } else { leads.min() }) else panic("no move")
}

fn random_game(edit rng: random.Rng, beats: Beats, beats_left: Int) -> Game {
  var game = Game(ring.deal(edit rng), beats)
  for _ in 0..beats - beats_left { game.dance(rng.choice(game.moves()) else panic("no move")) }
  game
}

fn expect_best_move(seed: Int, level: Level, beats_left: Int) {
  var rng = random.new(seed)
  game = random_game(edit rng, 12, beats_left)
  move = choose(game, level, edit rng)
  expect minimax(after(game, move), game.turn(), level.lookahead - 1)
    == minimax(game, game.turn(), level.lookahead)
}

test "the search's move is as good as any that a full search finds" {
  set_time_limit(120s)
  level = each(Level.easy, Level.steady)
  for seed in 0..24 { expect_best_move(seed, level, seed % 12 + 1) }
}

test "the search doesn't look past the end of the tune" {
  set_time_limit(120s)
  for seed in 0..20 { expect_best_move(seed, :sharp, seed % 5 + 1) }
}

test "the computer unravels a crossing that's worth more than any that it could make" {
  game = game_after([over(:r1, :b4), over(:b3, :r3), over(:r2, :b2)], beats: 4)
  var rng = random.new(each(0..10))
  expect choose(game, each(Level.all), edit rng) == over(:r1, :b4)
}

// Red could gain 3 at once, but takes 2 with a move that also pins its own loose R4 over B3.
test "a computer that looks ahead gives up a point to pin a crossing" {
  game = game_after([over(:r1, :b4), over(:b2, :r3), over(:r4, :b3), over(:r1, :b4)], beats: 6)
  var rng = random.new(each(0..10))
  expect choose(game, each(Level.steady, Level.sharp), edit rng) == over(:r4, :b2)
  outlook = Outlook(game, 1)
  expect outlook.gain(over(:r4, :b2)) == 2 and outlook.gain(choose(game, :easy, edit rng)) == 3
}

// In each of the next three games, one move is best at the level's own depth. It isn't among the
// best at any smaller depth, or at one beat more.
test "the easy computer looks just 1 beat ahead" {
  game = game_after([over(:b4, :r1), over(:b4, :b1)])
  var rng = random.new(each(0..3))
  expect choose(game, :easy, edit rng) == over(:r2, :b4)
}

test "the steady computer looks just 4 beats ahead" {
  game = game_after([over(:r2, :b1), over(:r1, :r2)])
  var rng = random.new(each(0..3))
  expect choose(game, :steady, edit rng) == over(:r3, :b3)
}

test "the sharp computer looks just 8 beats ahead" {
  game = game_after([over(:b2, :r3), over(:r3, :r2), over(:b2, :b3)])
  var rng = random.new(each(0..3))
  expect choose(game, :sharp, edit rng) == over(:b3, :r2)
}

test "the steady computer beats the easy one, over both sides of the same rings" {
  var total = 0
  for seed in 0..10 {
    total += duel(seed, :steady, :easy).game.lead(:red)
      + duel(seed, :easy, :steady).game.lead(:blue)
  }

  expect total >= 20
}

test "Red has the advantage in a tune of two beats" {
  leads = List.filled_by(300, seed => duel(seed, :steady, :steady, 2).game.lead(:red))
  expect leads.count(lead => lead > 0) == 150 and leads.count(lead => lead < 0) == 0
}

test "Blue wins more often in a tune of 4, 6, 8 or 16 beats" {
  beats = each(4, 6, 8, 16)
  leads = List.filled_by(50, seed => duel(seed, :steady, :steady, beats).game.lead(:red))
  expect leads.count(lead => lead < 0) > leads.count(lead => lead > 0)
}
