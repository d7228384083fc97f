// The crossings that have been danced, less those that have slid apart.
import ./ribbons { Ribbon, Team }
import ./ring { Ring, places }

// Two neighbors swap places, and one's ribbon passes over the other's.
//
// A crossing's opposite is the swap back with the same ribbon on top. Since the pair has changed
// sides by then, the two are mirror images in the braid, but they're equal as values.
pub data Crossing { over: Ribbon, under: Ribbon }

pub fn Crossing.involves(self, ribbon: Ribbon) -> Bool { @over == ribbon or @under == ribbon }

pub fn Crossing.is_same_pair(self, other: Crossing) -> Bool {
  other.involves(@over) and other.involves(@under)
}

pub fn Crossing.touches(self, other: Crossing) -> Bool {
  claim result == [@over, @under].any(ribbon => [other.over, other.under].has(ribbon))

  other.involves(@over) or other.involves(@under)
}

pub fn Crossing.points_for(self, team: Team) -> Int {
  if @over.team == team and @under.team != team { @under.width } else { 0 }
}

pub Crossing is Shown {
  fn text(self) -> Text { "{@over.label} over {@under.label}" }
}

// Says who scores what, as in "R1 over B4: Red 4".
pub fn Crossing.with_points(self) -> Text {
  points = @points_for(@over.team)
  if points == 0 { "{self}: no points" } else { "{self}: {@over.team.title} {points}" }
}

// No crossing after the one at `at`, and before `end`, involves either of its ribbons.
pub spec fn is_unpinned(crossings: [Crossing], at: Int, end: Int) -> Bool {
  0 <= at < end <= crossings.size
    and every between in at + 1..end { not crossings[between].touches(crossings[at]) }
}

// The canceling rule: an unpinned opposite cancels, and takes no other crossing with it. Without
// one, the new crossing is added and none is lost.
pub spec fn follows_canceling_rule(
  before: [Crossing],
  crossing: Crossing,
  after: [Crossing],
) -> Bool {
  cancels_opposite = every at in 0..before.size {
    if before[at] == crossing and is_unpinned(before, at, before.size) {
      after == before[..at] + before[at + 1..]
    }
  }

  has_opposite = any at in 0..before.size {
    before[at] == crossing and is_unpinned(before, at, before.size)
  }

  cancels_opposite and (has_opposite or after == before + [crossing])
}

// Where the dancers would stand after these crossings alone.
pub spec fn replayed(start: Ring, crossings: [Crossing]) -> Ring {
  last = crossings.last() else return start
  replayed(start, crossings[..crossings.size - 1]).swapped(last.over, last.under)
}

// Each crossing is of a pair that the ones before it leave side by side.
spec fn can_be_danced(start: Ring, crossings: [Crossing]) -> Bool {
  last = crossings.last() else return true
  earlier = crossings[..crossings.size - 1]
  can_be_danced(start, earlier) and replayed(start, earlier).are_neighbors(last.over, last.under)
}

// Taking out an unpinned crossing swaps its pair back, and disturbs no later crossing.
proof fn unpinned_slides_out(start: Ring, crossings: [Crossing], at: Int) {
  require is_unpinned(crossings, at, crossings.size), can_be_danced(start, crossings)

  spec rest = crossings[..at] + crossings[at + 1..]
  claim can_be_danced(start, rest)
  claim replayed(start, rest)
    == replayed(start, crossings).swapped(crossings[at].over, crossings[at].under)

  if at < crossings.size - 1 {
    unpinned_slides_out(start, crossings[..crossings.size - 1], at)
  }
}

proof fn unpinned_stay_together(start: Ring, crossings: [Crossing], at: Int) {
  require is_unpinned(crossings, at, crossings.size), can_be_danced(start, crossings)

  claim replayed(start, crossings).are_neighbors(crossings[at].over, crossings[at].under)

  if at < crossings.size - 1 {
    unpinned_stay_together(start, crossings[..crossings.size - 1], at)
  }
}

pub type Weave {
  pub readonly start: Ring,
  pub readonly ring: Ring,
  pub readonly crossings: List<Crossing>,
}
  // The surviving crossings are a dance of their own, which ends where the dancers really stand.
  claim can_be_danced(@start, @crossings) and replayed(@start, @crossings) == @ring
  claim every crossing in @crossings { crossing.over != crossing.under }

  // No pair that could slide apart is left in the weave.
  claim every later in 0..@crossings.size {
    every earlier in 0..later {
      if @crossings[earlier] == @crossings[later] { not is_unpinned(@crossings, earlier, later) }
    }
  }

pub fn Weave.new(start: Ring) -> Weave {
  claim result.start == start and result.ring == start and result.crossings.is_empty()

  Weave { start, ring: start, crossings: [] }
}

// Finds the crossing that this one would cancel.
pub fn Weave.find_opposite(self, crossing: Crossing) -> Int? {
  claim if result is some(at) {
    is_unpinned(@crossings, at, @crossings.size) and @crossings[at] == crossing
  }

  claim every at in 0..@crossings.size {
    if @crossings[at] == crossing and is_unpinned(@crossings, at, @crossings.size) { result == at }
  }

  at = try @crossings.find_last_where(earlier => earlier.touches(crossing))
  if @crossings[at] == crossing { at } else { none }
}

pub fn Weave.cross(edit self, crossing: Crossing) {
  require @ring.are_neighbors(crossing.over, crossing.under)

  // The pair swaps, whether or not anything cancels.
  claim @ring == (old @ring).swapped(crossing.over, crossing.under) and @start == old @start
  claim follows_canceling_rule(old @crossings, crossing, @crossings)

  if @find_opposite(crossing) is some(at) {
    proof unpinned_slides_out(@start, @crossings, at)
    _ = @crossings.remove(at)
  } else {
    @crossings.push(crossing)
  }

  @ring = @ring.swapped(crossing.over, crossing.under)
}

pub spec fn Weave.is_loose(self, crossing: Crossing) -> Bool {
  any at in 0..@crossings.size {
    @crossings[at] == crossing and is_unpinned(@crossings, at, @crossings.size)
  }
}

// The crossings that nothing has pinned yet, oldest first.
pub fn Weave.loose(self) -> List<Crossing> {
  spec size = @crossings.size
  claim result
    == range_list(0, size).filter(at => is_unpinned(@crossings, at, size)).map(at => @crossings[at])
  claim every crossing: Crossing { result.has(crossing) == @is_loose(crossing) }

  // Nobody is warned of a threat that isn't real: each pair is still side by side.
  claim every crossing in result { @ring.are_neighbors(crossing.over, crossing.under) }

  // No two of them share a ribbon.
  claim result.size <= places / 2

  prove every at in 0..size {
    if is_unpinned(@crossings, at, size) {
      @ring.are_neighbors(@crossings[at].over, @crossings[at].under)
    }
  } by {
    unpinned_stay_together(@start, @crossings, at)
  }

  // Every beat asks for this list, so it takes one pass. Going backward, a crossing is loose if
  // neither of its ribbons has been met yet.
  var loose = List<Crossing>(), is_met = [false; places]
  for at, crossing in reverse @crossings {
    invariant every ribbon: Ribbon {
      is_met[Int(ribbon)] == any later in at..size { @crossings[later].involves(ribbon) }
    }

    invariant 2 * loose.size <= is_met.count(met => met)
    invariant loose
      == range_list(at, size).filter(i => is_unpinned(@crossings, i, size)).map(i => @crossings[i])

    prove range_list(at, size) == [at] + range_list(at + 1, size)
    is_free = not is_met[Int(crossing.over)] and not is_met[Int(crossing.under)]
    prove is_free == is_unpinned(@crossings, at, size)
    if is_free { loose.insert(0, crossing) }
    is_met[Int(crossing.over)] = true
    is_met[Int(crossing.under)] = true
  }

  loose
}

pub fn Weave.score(self, team: Team) -> Int {
  claim result == @crossings.sum(crossing => {
    if crossing.over.team == team and crossing.under.team != team {
      crossing.under.width
    } else {
      0
    }
  })

  @crossings.sum(crossing => crossing.points_for(team))
}
