// The command line of Over and Under the Maypole.
import cli
import random
import ./ring

// Over and Under the Maypole, a weaving duel.
data Options {
  seed: Int?,  // deal the same ring again
}

Options is cli.Cli { seed as "--seed N" }

// A fresh seed is short, so that it's easy to type again.
const fresh_seeds = 1_000_000

fn main() -> u8 {
  options = cli.read<Options>("maypole") catch e { return cli.report(e) }
  seed = options.seed else Random.below(fresh_seeds)
  var rng = random.new(seed)
  Console.print("Over and Under the Maypole (seed {seed})")
  for line in ring.deal(edit rng).picture() { Console.print(line) }
  0
}
