// Where the dancers stand around the maypole.
import random
import ./ribbons { Ribbon }

pub const places = 8

// Places are numbered clockwise, and the last is beside the first.
pub type Place = Int where 0 <= it < places

pub data Ring { dancers: [Ribbon; places] }
  where every a in 0..places {
    every b in 0..a { dancers[a] != dancers[b] }
  }

pub fn next_place(place: Place) -> Place { (place + 1) % places }

// The teams stand alternately, each in a random order.
pub fn deal(edit rng: random.Rng) -> Ring {
  claim every place in 0..places {
    result.dancers[place].team != result.dancers[(place + 1) % places].team
  }

  var red: [Ribbon; 4] = [:r1, :r2, :r3, :r4], blue: [Ribbon; 4] = [:b1, :b2, :b3, :b4]
  rng.shuffle(edit red)
  rng.shuffle(edit blue)

  // allow(slow-guard): the ring is dealt once, and has only eight places.
  Ring { dancers: [red[0], blue[0], red[1], blue[1], red[2], blue[2], red[3], blue[3]] }
}

// Returns the dancer at this place, and the next one clockwise.
pub fn Ring.pair_at(self, place: Place) -> (Ribbon, Ribbon) {
  (@dancers[place], @dancers[next_place(place)])
}

// Finds the place of whichever of two neighbors comes first, going clockwise.
pub fn Ring.find_pair(self, a: Ribbon, b: Ribbon) -> Place? {
  for place in 0..places {
    if @pair_at(place) == (a, b) or @pair_at(place) == (b, a) { return place }
  }

  none
}

pub fn Ring.are_neighbors(self, a: Ribbon, b: Ribbon) -> Bool {
  claim result == any i in 0..places {
    any j in 0..places {
      @dancers[i] == a and @dancers[j] == b and ((i - j).abs() == 1 or (i - j).abs() == places - 1)
    }
  }

  @find_pair(a, b) is not none
}

pub fn Ring.swapped(self, a: Ribbon, b: Ribbon) -> Ring {
  // The two trade places, and nobody else moves.
  claim every place in 0..places {
    result.dancers[place]
      == if @dancers[place] == a { b } else if @dancers[place] == b { a } else { @dancers[place] }
  }

  var dancers = @dancers
  for edit dancer in dancers {
    if dancer == a { dancer = b } else if dancer == b { dancer = a }
  }

  Ring { dancers }
}

pub fn Ring.picture(self) -> List<Text> {
  [a, b, c, d, e, f, g, h] = @dancers
  [
    "      {a.label} --- {b.label}",
    "    /           \\",
    "  {h.label}      *      {c.label}",
    "   |     /|\\     |",
    "  {g.label}      |      {d.label}",
    "    \\           /",
    "      {f.label} --- {e.label}",
  ]
}
