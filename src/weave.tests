import ./ring { places }
import ./samples { Step, danced, in_order, over, woven }

test "a crossing scores the width of the rival beneath it" {
  weave = woven([over(:r1, :b4), over(:b2, :r3)])
  expect weave.score(:red) == 4 and weave.score(:blue) == 3
}

test "swapping back with the same ribbon on top cancels" {
  weave = woven([over(:r1, :b4), over(:r1, :b4)])
  expect weave.crossings.is_empty() and weave.ring == in_order
}

test "swapping back with the other ribbon on top twists the pair, and pins the first crossing" {
  weave = woven([over(:r1, :b4), over(:b4, :r1)])
  expect weave.score(:red) == 4 and weave.score(:blue) == 1
  expect weave.loose() == [over(:b4, :r1)] and weave.ring == in_order
}

test "a crossing of other ribbons doesn't pin" {
  weave = woven([over(:r1, :b4), over(:b1, :r2), over(:r1, :b4)])
  expect weave.crossings == [over(:b1, :r2)]
}

test "a teammate pins either ribbon, from above or below, and scores nothing" {
  pin = each(over(:b4, :b1), over(:b1, :b4), over(:r1, :r4), over(:r4, :r1))
  twist = over(pin.under, pin.over)
  weave = woven([over(:r1, :b4), pin, twist, over(:r1, :b4)])
  expect weave.crossings.size == 4
  expect weave.score(:red) == 8 and weave.score(:blue) == 0
}

test "pulling a pin out lets the crossing behind it unravel" {
  var weave = woven([over(:r1, :b4), over(:b4, :b1)])
  expect weave.loose() == [over(:b4, :b1)]
  weave.cross(over(:b4, :b1))
  expect weave.loose() == [over(:r1, :b4)]
  weave.cross(over(:r1, :b4))
  expect weave.crossings.is_empty()
}

// The model follows the spec's words. It keeps every crossing until the count, with the side that
// passed over, and only then slides pairs apart, in any order.
data Recorded { left: Ribbon, right: Ribbon, is_left_over: Bool }

fn Recorded.holds(self, ribbon: Ribbon) -> Bool { @left == ribbon or @right == ribbon }

fn sliding_pairs(record: [Recorded]) -> List<(Int, Int)> {
  var pairs = List<(Int, Int)>()
  for i, first in record {
    opposite = Recorded {
      left: first.right,
      right: first.left,
      is_left_over: not first.is_left_over,
    }

    for j in i + 1..record.size {
      is_pinned = record[i + 1..j].any(pin => pin.holds(first.left) or pin.holds(first.right))
      if record[j] == opposite and not is_pinned { pairs.push((i, j)) }
    }
  }

  pairs
}

fn expect_same_as_model(steps: [Step], choice: u8) {
  var dancers = in_order.dancers, record = List<Recorded>()
  for step in steps {
    beside = (step.place + 1) % places
    record.push(Recorded {
      left: dancers[step.place],
      right: dancers[beside],
      is_left_over: step.is_left_over,
    })

    dancers.swap(step.place, beside)
  }

  loop {
    pairs = sliding_pairs(record)
    if pairs.is_empty() { break }
    (i, j) = pairs[Int(choice) % pairs.size]
    _ = record.remove(j)
    _ = record.remove(i)
  }

  // Crossings of unrelated ribbons may be in either order, so this follows one ribbon at a time.
  weave = danced(steps)
  survivors =
    record.map(r => if r.is_left_over { over(r.left, r.right) } else { over(r.right, r.left) })
  expect weave.ring.dancers == dancers
  for ribbon in Ribbon.all {
    expect weave.crossings.filter(crossing => crossing.involves(ribbon))
      == survivors.filter(crossing => crossing.over == ribbon or crossing.under == ribbon)
  }
}

test "canceling at once leaves the same braid as canceling at the count" (
  steps: List<Step>,
  choice: u8,
) {
  expect_same_as_model(steps, choice)
}

test "canceling at once or at the count leaves the same braid, for any five steps behind the pole" {
  var steps = List<Step>()
  for place in [6, 7, 0] {
    for is_left_over in [true, false] { steps.push(Step { place, is_left_over }) }
  }

  for dance in 0..steps.size.pow(5) {
    expect_same_as_model(
      [0, 1, 2, 3, 4].map(at => steps[dance / steps.size.pow(at) % steps.size]),
      1,
    )
  }
}

test "any dance unravels when it's danced backward" (steps: List<Step>) {
  back = steps.reversed().map(step => Step { ..step, is_left_over: not step.is_left_over })
  weave = danced(steps + back)
  expect weave.crossings.is_empty() and weave.ring == in_order
}
