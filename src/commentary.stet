// What the players are told as the game goes on.
import ./braid
import ./forecast
import ./game { Game, Refusal }
import ./mode { Mode }
import ./scorecard { Entry, Outcome, Scorecard }
import ./weave { Crossing }

const ring_width = 25

fn listed(crossings: [Crossing]) -> Text { crossings.map(crossing => "{crossing}").join(" and ") }

// The score, the ring, and beside it the crossings that could still slide apart.
pub fn board(game: Game) -> List<Text> {
  var panel = List<Text>()
  loose = game.weave.loose()
  panel.push(if loose.is_empty() { "Nothing is loose." } else { "Loose:" })
  for crossing in loose { panel.push("  {crossing.with_points()}") }
  if game.last_move is some(last) {
    panel.push("Resting: {last.over.label} with {last.under.label}")
  }

  // The panel fits beside the ring, since no two loose crossings share a ribbon.
  var lines = game.weave.ring.picture()
  for at, entry in panel { lines[at] = lines[at].pad_end(ring_width) + entry }

  score = "Red {game.weave.score(:red)}, Blue {game.weave.score(:blue)}"
  lines.insert(0, "Beat {game.beats_danced + 1} of {game.beats}: {score}")
  lines
}

// In a match, this names the player as well as the team.
pub fn prompt(game: Game, mode: Mode) -> Text {
  team = game.turn()
  match mode {
    :single_game => "Your move, {team.title}."
    :in_match(card) => "Your move, {team.title} ({card.leg().side_of(team).title})."
  }
}

// Says what a move would do: what it scores or cancels, and what it pins or frees.
pub fn effect(game: Game, move: Crossing) -> Text {
  require game.refusal(move) is none

  match forecast.of(game, move) {
    :adds(team, points, pinned) => {
      scored = if points == 0 { "nothing" } else { "{points} for {team.title}" }
      pins = if pinned.is_empty() { "" } else { ", and pins {listed(pinned)}" }
      "{move} scores {scored}{pins}."
    }
    :unravels(team, points, loosened) => {
      cost = if points == 0 { "" } else { " {team.title} loses {points}." }
      loosens = if loosened.is_empty() { "" } else { " That loosens {listed(loosened)}." }
      "{move} again: the two crossings slide apart!{cost}{loosens}"
    }
  }
}

pub fn refused(move: Crossing, reason: Refusal) -> Text {
  pair = "{move.over.label} and {move.under.label}"
  match reason {
    :tune_ended => "The tune has ended."
    :not_neighbors => "{pair} aren't neighbors."
    :resting => "{pair} have only just swapped, so they can't swap again on this beat."
  }
}

pub fn braid_with_key(game: Game) -> List<Text> {
  key: List<Text> = [
    "Red ribbons are | and Blue are :. The middle stroke of a crossing is the ribbon on top.",
    "The left and right edges join behind the pole.",
    "",
  ]

  key + braid.picture(game.weave)
}

// The surviving braid and the count. A game that was cut short has no winner.
pub fn ending(game: Game) -> List<Text> {
  var lines = braid_with_key(game)
  if not game.is_over() {
    lines.insert(
      0,
      "The dance stops after {game.beats_danced} of {game.beats} beats. The braid so far:",
    )
    return lines
  }

  lines.insert(0, "The tune ends. The surviving braid, from the top of the pole:")
  lines.push(match game.leader() {
    some(team) => "{team.title} wins by {game.lead(team)}."
    none => "It's a draw."
  })

  lines
}

// Introduces the next dance of a match.
pub fn heading(card: Scorecard) -> Text {
  leg = card.leg()
  of_rounds = if card.length is :over(rounds) { " of {rounds}" } else { "" }
  "Round {card.round()}{of_rounds}, dance {leg.number} (seed {card.seed()}): "
    + "Home is {leg.home.title}, and Away is {leg.away.title}."
}

pub fn card_line(entry: Entry) -> Text {
  "Round {entry.round}, dance {entry.leg.number}: "
    + "Home {entry.home} as {entry.leg.home.title}, Away {entry.away} as {entry.leg.away.title}"
}

pub fn totals(card: Scorecard) -> Text { "Total: Home {card.home_total}, Away {card.away_total}" }

// A line for each finished dance, and then the totals.
pub fn whole_card(card: Scorecard) -> List<Text> {
  claim before totals(shown) { identical(shown, card) }
  claim last totals(shown) returned _ and identical(shown, card)

  var lines = card.entries.map(entry => card_line(entry))
  lines.push(totals(card))
  lines
}

pub fn match_verdict(outcome: Outcome) -> Text {
  match outcome {
    :unfinished => "The match stops unfinished, with no winner."
    :draw => "The match is a draw."
    :win(side, margin) => "{side.title} wins the match by {margin}."
  }
}
