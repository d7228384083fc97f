// Whether a dance is a single game or part of a match. All that differs between the two asks this.
import ./scorecard { Scorecard }

// In a match, the card has the dances that have been finished so far.
pub type Mode = single_game | in_match(read Scorecard)
