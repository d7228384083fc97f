import ./samples { Step, danced, over, woven }

test "crossings share a tier until they share a ribbon, and one at the slit shows on both edges" {
  weave = woven([over(:r1, :b4), over(:r2, :b1), over(:b3, :r3), over(:b4, :r2), over(:r1, :r4)])
  expect picture(weave) == [
    `   R1  B1  R2  B2  R3  B3  R4  B4`,
    `  /     \ /    :    \ /    |    \     R2 over B1: Red 1`,
    ` /       /     :     /     |     /    B3 over R3: Blue 3`,
    `  \     / \    :    / \    |    /     R1 over B4: Red 4`,
    `   B4  R2  B1  B2  B3  R3  R4  R1`,
    `    \ /    :   :   :   |    \ /       B4 over R2: Blue 2`,
    `     \     :   :   :   |     /        R1 over R4: no points`,
    `    / \    :   :   :   |    / \`,
    `   R2  B4  B1  B2  B3  R3  R1  R4`,
    "",
    `Red: 1 + 4 = 5`,
    `Blue: 3 + 2 = 5`,
  ]
}

test "a weave that has all slid apart is drawn as just the dancers" {
  expect picture(woven([over(:r1, :b1), over(:r1, :b1)]))
    == ["   R1  B1  R2  B2  R3  B3  R4  B4", "", "Red: 0", "Blue: 0"]
}

fn names_in(line: Str) -> List<Text> { line.words().list().first_items(8).map(word => copy word) }

// Reads the picture as a player would, by the top line and the slant in the middle of each
// crossing.
test "the score and the ring can be read from the strokes alone" (steps: List<Step>) {
  weave = danced(steps)
  lines = picture(weave)
  var standing = names_in(lines[0]), red = 0, blue = 0, seen = 0
  for top in 1..lines.size - 3 by 4 {
    for left in 0..8 {
      right = (left + 1) % 8
      slant = lines[top + 1].get(4 * left + 5) else ' '
      if slant == ' ' { continue }
      expect slant is '/' | '\\'
      (above, below) = if slant == '\\' { (left, right) } else { (right, left) }
      points = Int(standing[below][1] - '0')
      if standing[above][0] == 'R' and standing[below][0] == 'B' { red += points }
      if standing[above][0] == 'B' and standing[below][0] == 'R' { blue += points }
      standing.swap(left, right)
      seen += 1
    }

    expect names_in(lines[top + 3]) == standing
  }

  expect seen == weave.crossings.size
  expect standing == weave.ring.dancers.map(dancer => copy dancer.label)
  expect lines[lines.size - 2].ends_with(" {red}") and lines[lines.size - 1].ends_with(" {blue}")
}

// Reads one tier's crossings from left to right, by the names above it and its middle strokes.
fn crossings_in(tier: [Text]) -> List<Crossing> {
  ribbons =
    names_in(tier[0]).map(name => Ribbon.from_name(name.lower_ascii()) else panic("not a ribbon"))
  var crossings = List<Crossing>()
  for left in 0..8 {
    right = (left + 1) % 8
    slant = tier[2].get(4 * left + 5)
    if slant == '\\' { crossings.push(over(ribbons[left], ribbons[right])) }
    if slant == '/' { crossings.push(over(ribbons[right], ribbons[left])) }
  }

  crossings
}

// Each ribbon leans toward its partner's middle stroke, or else hangs straight in its team's mark.
fn expect_unbroken_ribbons(tier: [Text]) {
  rows = tier[1..4].map(line => line.pad_end(width))
  expect rows[1][1] == rows[1][33]  // A crossing at the slit looks the same from both edges.
  for place, name in names_in(tier[0]) {
    x = 4 * place + 3
    straight = if name[0] == 'R' { " | " } else { " : " }
    expect rows.map(row => copy row[x - 1..x + 2])
      == if rows[1][x + 2] != ' ' {
        [`  \`, `   `, `  /`]
      } else if rows[1][x - 2] != ' ' {
        [`/  `, `   `, `\  `]
      } else {
        [straight, straight, straight]
      }
  }
}

fn sum_line(title: Str, terms: [Int]) -> Text {
  if terms.size < 2 { return "{title}: {terms.sum()}" }
  "{title}: {terms.map(term => "{term}").join(" + ")} = {terms.sum()}"
}

fn expect_true_picture(weave: Weave) {
  lines = picture(weave)
  expect lines[0] == "   R1  B1  R2  B2  R3  B3  R4  B4"

  var drawn = List<Crossing>(), red = List<Int>(), blue = List<Int>()
  for top in 0..lines.size - 4 by 4 {
    tier = lines[top..top + 5]
    expect_unbroken_ribbons(tier)

    var captions = List<Text>()
    for crossing in crossings_in(tier) {
      drawn.push(crossing)
      match (crossing.over.team, crossing.under.team) {
        (:red, :blue) => {
          red.push(crossing.under.width)
          captions.push("{crossing}: Red {crossing.under.width}")
        }
        (:blue, :red) => {
          blue.push(crossing.under.width)
          captions.push("{crossing}: Blue {crossing.under.width}")
        }
        else => captions.push("{crossing}: no points")
      }
    }

    expect tier[1..].filter(line => line.size > width).map(line => copy line[width..].trim())
      == captions
  }

  expect lines[lines.size - 2..] == [sum_line("Red", red), sum_line("Blue", blue)]

  // Each ribbon meets its crossings in the order that they were danced, so a pin shows as one.
  for ribbon in Ribbon.all {
    expect drawn.filter(crossing => crossing.involves(ribbon))
      == weave.crossings.filter(crossing => crossing.involves(ribbon))
  }
}

test "a braid's strokes are the surviving crossings, and the captions and sums agree" (
  steps: List<Step>,
) {
  expect_true_picture(danced(steps))
}

test "a full tier has room for its four captions" {
  first = each(0, 1)
  is_left_over = each(true, false)
  expect_true_picture(danced([0, 2, 4, 6].map(place => Step {
    place: place + first,
    is_left_over,
  })))
}
