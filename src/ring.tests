import ./samples { in_order }

test "the ring closes behind the pole" {
  expect in_order.are_neighbors(:b4, :r1) and in_order.are_neighbors(:r1, :b4)
  expect not in_order.are_neighbors(:r1, :r2)
  expect not in_order.are_neighbors(:r1, :r1)
  expect in_order.swapped(:r1, :b4).dancers == [:b4, :b1, :r2, :b2, :r3, :b3, :r4, :r1]
}

test "everyone begins between two rivals" (seed: Int) {
  var rng = random.new(seed)
  ring = deal(edit rng)
  for place in 0..places {
    (left, right) = ring.pair_at(place)
    expect left.team != right.team
  }
}

test "each team is dealt in every order, whatever the other's is" {
  var dealt = Set<[Ribbon; places]>()
  for seed in 0..10_000 {
    var rng = random.new(seed)
    dealt.add(deal(edit rng).dancers)
  }

  expect dealt.size == 24 * 24
}

test "the ring's picture goes clockwise from the top left" {
  expect in_order.picture() == [
    `      R1 --- B1`,
    `    /           \`,
    `  B4      *      R2`,
    `   |     /|\     |`,
    `  R4      |      B2`,
    `    \           /`,
    `      B3 --- R3`,
  ]
}
