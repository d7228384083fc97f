import ./samples { game_after, over }

fn red_by_3() -> Game { game_after([over(:r4, :b4), over(:b1, :r1)], beats: 2) }
fn blue_by_1() -> Game { game_after([over(:r1, :b1), over(:b2, :r2)], beats: 2) }
fn blue_by_7() -> Game { game_after([over(:b2, :r3), over(:b4, :r4)], beats: 2) }

fn card_after(dances: [Game], length: Length, seed: Int = 1) -> Scorecard {
  var card = Scorecard(length, seed)
  for dance in dances { card.record(dance) }
  card
}

test "a player's points follow them from team to team" {
  card = card_after([red_by_3(), blue_by_1(), blue_by_7()], :over(2))
  expect card.entries == [
    Entry { round: 1, leg: :first, home: 4, away: 1 },
    Entry { round: 1, leg: :second, home: 2, away: 1 },
    Entry { round: 2, leg: :first, home: 0, away: 7 },
  ]

  expect (card.home_total, card.away_total) == (6, 9)
  expect (card.round(), card.leg()) == (2, :second)
}

test "nobody wins until both dances of every round are finished" {
  dances = [red_by_3(), blue_by_7(), red_by_3(), blue_by_7()]
  expect card_after(dances[..each(0..4)], :over(2)).outcome() == :unfinished
  expect card_after(dances, :over(2)).outcome() == :win(:home, 20)
  expect card_after(dances, :over(Int.max_value())).outcome() == :unfinished
}

test "only points decide a match, however many dances each player has won" {
  // Home wins the first, second and fourth dances.
  dances = [red_by_3(), blue_by_1(), blue_by_7(), blue_by_1()]
  expect card_after(dances, :over(2)).outcome() == :win(:away, 2)
  expect card_after([red_by_3(), red_by_3()], :over(1)).outcome() == :draw
}

test "a match to some points is finished by either total reaching them, and not by their sum" {
  // These rounds end Home 6, Away 2, and Home 2, Away 6.
  (dances, winner) =
    each(([red_by_3(), blue_by_1()], Side.home), ([blue_by_1(), red_by_3()], Side.away))

  expect card_after(dances, :to(each(5, 6))).outcome() == :win(winner, 4)
  expect card_after(dances, :to(each(7, 8, Int.max_value()))).outcome() == :unfinished
  expect card_after([], :to(1)).outcome() == :unfinished
}

test "points that are reached in a round's first dance win nothing until its second is finished" {
  expect card_after([blue_by_7()], :to(7)).outcome() == :unfinished
  expect card_after([blue_by_7(), red_by_3()], :to(7)).outcome() == :win(:away, 10)
  expect card_after([blue_by_7(), blue_by_7()], :to(7)).outcome() == :draw
  expect card_after([red_by_3(), red_by_3(), red_by_3()], :to(9)).outcome() == :unfinished
}

fn seeds_from(first: Int) -> List<Int> {
  List.filled_by(6, size => card_after(List.filled(size, red_by_3()), :over(3), first).seed())
}

test "both dances of a round have its seed, and after the largest seed comes 0" {
  largest = Int.max_value()
  smallest = Int.min_value()
  expect seeds_from(-1) == [-1, -1, 0, 0, 1, 1]
  expect seeds_from(largest - 1) == [largest - 1, largest - 1, largest, largest, 0, 0]
  expect seeds_from(largest) == [largest, largest, 0, 0, 1, 1]
  expect seeds_from(smallest).last() == smallest + 2
}
