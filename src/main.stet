// The command line of Over and Under the Maypole.
import cli
import io
import ./braid
import ./commands
import ./game { Beats }
import ./match_session
import ./mode { Mode }
import ./scorecard { Length, Points, Rounds, Scorecard }
import ./session { Player }

// Over and Under the Maypole, a weaving duel.
data Options {
  red: Player = :steady,  // who plays Red, which leads, or Home in a match
  blue: Player = :human,  // who plays Blue, which has the last move, or Away in a match
  beats: Beats = 16,      // the length of the tune, in moves
  seed: Int?,             // get the same ring and the same replies again

  // play a match of N rounds, in which the higher total wins. Each round's
  // ring is danced twice, with the teams swapped
  rounds: Rounds?,

  // play a match to N points, in place of --match. It ends with the round in
  // which a total reaches N, and the higher total wins
  points: Points?,
} where rounds is none or points is none, "--to and --match can't be given together"

Options is cli.Cli {
  red as "--red",
  blue as "--blue",
  beats as "--beats N",
  seed as "--seed N",
  rounds as "--match N",
  points as "--to N"
}

// This is none for a single game.
fn Options.match_length(self) -> Length? {
  if @rounds is some(rounds) { :over(rounds) } else { :to(try @points) }
}

// A fresh seed is short, so that it's easy to type again.
const fresh_seeds = 1_000_000

fn describe(length: Length) -> Text {
  match length {
    :over(1) => "over 1 round"
    :over(rounds) => "over {rounds} rounds"
    :to(1) => "to 1 point"
    :to(points) => "to {points} points"
  }
}

fn print_opening(options: Options, seed: Int, mode: Mode) {
  Options { red, blue, .. } = options
  Console.print("Over and Under the Maypole (seed {seed})")
  Console.print(match mode {
    :single_game => "Red ({red.name}) against Blue ({blue.name})"
    :in_match(card) => "Home ({red.name}) against Away ({blue.name}), {describe(card.length)}"
  })

  if red == :human or blue == :human { Console.print("\n{commands.help(mode)}") }
}

fn play(options: Options, seed: Int) {
  claim (match_session.play called) == (options.rounds is not none or options.points is not none)
  claim fails == io.Reader.read_line failed _

  // Only drawing the braid could crash, or in a match, a total that passes the largest Int. The
  // search goes no deeper than its level's lookahead.
  claim never uses Scorecard.record except [match_session.play]
  claim never panics except [
    "deep recursion",
    braid.tiers,
    braid.draw_side,
    braid.draw_tier,
    braid.place_of,
    Scorecard.record,
  ]

  Options { red, blue, beats, .. } = options
  var input = io.stdin()
  if options.match_length() is some(length) {
    card = Scorecard(length, seed)
    print_opening(options, seed, :in_match(card))
    match_session.play(card, beats, red, blue, edit input)
  } else {
    print_opening(options, seed, :single_game)
    _ = session.play(seed, beats, red, blue, :single_game, edit input)
  }
}

fn main() -> u8 {
  claim before session.play(_, beats, red, blue, _, _) {
    any cli.read<Options>(_, _, _, _, _) returned asked {
      beats == asked.beats
        and if asked.rounds is none and asked.points is none {
          red == asked.red and blue == asked.blue
        }
    }
  }

  claim before match_session.play(card, _, home, away, _) {
    any cli.read<Options>(_, _, _, _, _) returned asked {
      home == asked.red and away == asked.blue and match card.length {
        :over(rounds) => asked.rounds == rounds and asked.points is none
        :to(points) => asked.points == points and asked.rounds is none
      }
    }
  }

  claim session.play called or cli.read<Options> failed _
  claim if play returned _ { result == 0 }
  claim if play failed _ or session.play failed _ { result == 1 }

  options = cli.read<Options>("maypole") catch e { return cli.report(e) }
  seed = options.seed else Random.below(fresh_seeds)
  play(options, seed) catch e { return io.report(1, "maypole: {e}") }

  0
}
