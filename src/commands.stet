// What a player can type.
import ./mode { Mode }
import ./ribbons { Ribbon }
import ./scorecard { Scorecard }
import ./weave { Crossing }

// `score` comes with the card that it shows, so a single game can't have that command.
pub type Command = dance(Crossing) | moves | hint | braid | score(read Scorecard) | help | quit

pub fn reminder(mode: Mode) -> Text {
  score = if mode is :in_match(_) { "score, " } else { "" }
  "Type a move such as \"R1 over B2\", or moves, hint, braid, {score}help or quit."
}

pub fn help(mode: Mode) -> Text {
  (match_rule, score_command, what_quit_stops) = match mode {
    :single_game => ("", "", "the dance")
    :in_match(_) => (
      "\nMatch       Each ring is danced twice, with the teams swapped. The higher total wins.",
      "\nscore       show the match's scorecard",
      "the whole match, with no winner",
    )
  }

  """
    Each dancer holds a ribbon. R3 is Red's ribbon of width 3, and B1 is Blue's of width 1.
    On your beat, swap any two neighbors, of either team, and say who passes over.

    Scoring     A ribbon that passes over a rival scores the rival's width.
    Unraveling  A new crossing is loose. If the pair swaps back with the same ribbon on
                top, both crossings slide apart, and the points are lost.
    Pinning     A crossing is pinned once either of its ribbons makes any other crossing.
                If that pin is unraveled, it comes loose again.
    Resting     A pair that has just swapped can't swap again on the next beat.
    Winning     When the tune ends, the surviving crossings are counted, loose or pinned.{match_rule}

    R1 over B2  swap these two, with R1 on top (or type "r1 b2", or "B2 under R1")
    moves       list your moves, and what each would do
    hint        ask what the sharpest computer would do
    braid       draw the braid so far{score_command}
    help        show this again
    quit        stop {what_quit_stops}
    """
}

fn crossing(over: Str, under: Str) -> Command? {
  :dance(Crossing { over: try Ribbon.from_name(over), under: try Ribbon.from_name(under) })
}

pub fn parse(line: [u8], mode: Mode) -> Command? {
  text = (try line.utf8()).lower_ascii()
  match text.words().list() {
    [over, under] | [over, "over", under] | [under, "under", over] => crossing(over, under)
    ["moves"] => :moves
    ["hint"] => :hint
    ["braid"] => :braid
    ["score"] if mode is :in_match(card) => :score(card)
    ["help"] | ["?"] => :help
    ["quit"] => :quit
    else => none
  }
}

// Bytes that aren't text aren't white space either.
pub fn is_blank(line: [u8]) -> Bool { line.utf8() is some(text) and text.is_blank() }
