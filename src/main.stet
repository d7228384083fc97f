// The command line of Over and Under the Maypole.
import cli
import io
import ./commands
import ./game { Beats }
import ./session { Player }

// Over and Under the Maypole, a weaving duel.
data Options {
  red: Player = :steady,  // who plays Red, which leads
  blue: Player = :human,  // who plays Blue, which has the last move
  beats: Beats = 16,      // the length of the tune, in moves
  seed: Int?,             // get the same ring and the same replies again
}

Options is cli.Cli {
  red as "--red", blue as "--blue", beats as "--beats N", seed as "--seed N"
}

// A fresh seed is short, so that it's easy to type again.
const fresh_seeds = 1_000_000

fn main() -> u8 {
  claim before session.play(_, beats, red, blue, _) {
    any cli.read<Options>(_, _, _, _, _) returned asked {
      red == asked.red and blue == asked.blue and beats == asked.beats
    }
  }

  claim session.play called or cli.read<Options> failed _
  claim if session.play returned _ { result == 0 }
  claim if session.play failed _ { result == 1 }

  options = cli.read<Options>("maypole") catch e { return cli.report(e) }
  seed = options.seed else Random.below(fresh_seeds)
  var input = io.stdin()
  Console.print("Over and Under the Maypole (seed {seed})")
  Console.print("Red ({options.red.name}) against Blue ({options.blue.name})")
  if options.red == :human or options.blue == :human { Console.print("\n{commands.help}") }
  _ = session.play(seed, options.beats, options.red, options.blue, edit input) catch e {
    return io.report(1, "maypole: {e}")
  }

  0
}
