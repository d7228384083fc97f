// What the tests expect the program to say. It's written out here, apart from the program's own
// text, so that one slip can't change both.

pub const single_help = """
  Each dancer holds a ribbon. R3 is Red's ribbon of width 3, and B1 is Blue's of width 1.
  On your beat, swap any two neighbors, of either team, and say who passes over.

  Scoring     A ribbon that passes over a rival scores the rival's width.
  Unraveling  A new crossing is loose. If the pair swaps back with the same ribbon on
              top, both crossings slide apart, and the points are lost.
  Pinning     A crossing is pinned once either of its ribbons makes any other crossing.
              If that pin is unraveled, it comes loose again.
  Resting     A pair that has just swapped can't swap again on the next beat.
  Winning     When the tune ends, the surviving crossings are counted, loose or pinned.

  R1 over B2  swap these two, with R1 on top (or type "r1 b2", or "B2 under R1")
  moves       list your moves, and what each would do
  hint        ask what the sharpest computer would do
  braid       draw the braid so far
  help        show this again
  quit        stop the dance
  """

pub const match_help = """
  Each dancer holds a ribbon. R3 is Red's ribbon of width 3, and B1 is Blue's of width 1.
  On your beat, swap any two neighbors, of either team, and say who passes over.

  Scoring     A ribbon that passes over a rival scores the rival's width.
  Unraveling  A new crossing is loose. If the pair swaps back with the same ribbon on
              top, both crossings slide apart, and the points are lost.
  Pinning     A crossing is pinned once either of its ribbons makes any other crossing.
              If that pin is unraveled, it comes loose again.
  Resting     A pair that has just swapped can't swap again on the next beat.
  Winning     When the tune ends, the surviving crossings are counted, loose or pinned.
  Match       Each ring is danced twice, with the teams swapped. The higher total wins.

  R1 over B2  swap these two, with R1 on top (or type "r1 b2", or "B2 under R1")
  moves       list your moves, and what each would do
  hint        ask what the sharpest computer would do
  braid       draw the braid so far
  score       show the match's scorecard
  help        show this again
  quit        stop the whole match, with no winner
  """

pub const match_reminder =
  `Type a move such as "R1 over B2", or moves, hint, braid, score, help or quit.`

pub const pause = "Press Enter for the next dance."
