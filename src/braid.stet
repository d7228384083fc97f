// Draws a weave as it would look if it were slit down the back of the pole and laid flat.
import ./ribbons { Ribbon, Team }
import ./ring { Place, Ring, next_place, places }
import ./weave { Crossing, Weave }

const spacing = 4
const width = spacing * places + 3

// A tier is four lines high: three of ribbons, and one that names them.
const tier_height = 4

table strand(team: Team) -> Char {
  :red  => '|'
  :blue => ':'
}

fn column(place: Place) -> Int { spacing * place + 3 }

// Slides each crossing up until it meets one that shares a ribbon, as it would on a real pole.
fn tiers(crossings: [Crossing]) -> List<List<Crossing>> {
  var stacked = List<List<Crossing>>(), first_free = Map<Ribbon, Int>()
  for crossing in crossings {
    tier = max(first_free.get(crossing.over) else 0, first_free.get(crossing.under) else 0)
    if tier == stacked.size { stacked.push([]) }
    stacked[tier].push(crossing)
    first_free[crossing.over] = tier + 1
    first_free[crossing.under] = tier + 1
  }

  stacked
}

fn names(standing: Ring) -> Text {
  "   " + standing.dancers.map(dancer => dancer.label).join("  ")
}

// Draws one ribbon's side of a crossing. `toward` is 1 if its partner is to the right, or else -1.
// The two sides meet in the middle, except at the slit, where each runs off its own edge.
fn draw_side(edit rows: [[Char; width]], place: Place, toward: Int, is_left_over: Bool) {
  x = column(place)
  for edit row in rows { row[x] = ' ' }
  rows[0][x + toward] = if toward > 0 { '\\' } else { '/' }
  rows[1][x + 2 * toward] = if is_left_over { '\\' } else { '/' }
  rows[2][x + toward] = if toward > 0 { '/' } else { '\\' }
}

fn place_of(standing: Ring, crossing: Crossing) -> Place {
  standing.find_pair(crossing.over, crossing.under) else panic("only neighbors cross")
}

// Returns the tier's lines, with its crossings listed beside them, and moves the dancers past it.
fn draw_tier(edit standing: Ring, tier: [Crossing]) -> List<Text> {
  var rows = [[' '; width]; tier_height - 1]
  for edit row in rows {
    for place in 0..places { row[column(place)] = strand(standing.dancers[place].team) }
  }

  for crossing in tier {
    place = place_of(standing, crossing)
    is_left_over = standing.dancers[place] == crossing.over
    draw_side(edit rows, place, 1, is_left_over)
    draw_side(edit rows, next_place(place), -1, is_left_over)
    standing = standing.swapped(crossing.over, crossing.under)
  }

  var lines = rows.map(row => row.map(mark => "{mark}").join("")) + [names(standing)]
  for at, crossing in tier {
    lines[at] = "{lines[at].pad_end(width)}   {crossing.with_points()}"
  }

  lines.map(line => copy line.trim_end())
}

// The part of "4 + 3 = 7" that comes before the total, or nothing if there's no adding to do.
fn working(crossings: [Crossing], team: Team) -> Text {
  terms = crossings.map(crossing => crossing.points_for(team)).filter(points => points > 0)
  if terms.size > 1 { terms.map(points => "{points}").join(" + ") + " = " } else { "" }
}

// Draws the braid, and then adds up each team's points in the order that they're drawn.
pub fn picture(weave: Weave) -> List<Text> {
  var standing = weave.start, drawn = List<Crossing>(), lines: List<Text> = [names(weave.start)]
  for tier in tiers(weave.crossings) {
    ordered = tier.sorted_by(crossing => place_of(standing, crossing))
    lines.append(draw_tier(edit standing, ordered))
    drawn.append(ordered)
  }

  lines.push("")
  for team in Team.all {
    lines.push("{team.title}: {working(drawn, team)}{weave.score(team)}")
  }

  lines
}
