// Helpers for the tests that run the real main on a simulated machine.
import random
import server/scenarios { run_command }
import ./main
import ./ribbons { Ribbon }

pub fn with_tool(scene: fn()) { scenarios.run(main.main, autostart: false, scene) }

// The options for a game between two people. Seed 1 deals R1 B4 R4 B1 R2 B3 R3 B2.
pub fn two_people(beats: Int, seed: Int = 1) -> Text {
  "--red human --blue human --seed {seed} --beats {beats}"
}

pub fn printed_seed(output: Str) -> Text {
  output.lines()[0].trim_prefix("Over and Under the Maypole (seed ").trim_suffix(")")
}

// What a single game prints, from its first board on.
pub fn single_game(arguments: Str, input: Str = "") -> Text {
  output = run_command(arguments, input: input).stdout
  "Beat 1 " + (output.cut_text("Beat 1 ").1 else panic("no board"))
}

// What a single game prints, with the prompts that it has in a round's first or second dance.
pub fn dance(number: Int, arguments: Str, input: Str) -> Text {
  (red, blue) = if number == 1 { ("Home", "Away") } else { ("Away", "Home") }
  single_game(arguments, input)
    .replace("Your move, Red.", "Your move, Red ({red}).")
    .replace("Your move, Blue.", "Your move, Blue ({blue}).")
}

// Half of these lines are moves, of which about one in four is allowed.
pub fn random_line(edit rng: random.Rng) -> Text {
  if rng.below(300) == 0 { return "quit" }
  if rng.below(2) == 0 {
    return "{Ribbon.all[rng.below(8)].name} {Ribbon.all[rng.below(8)].name}"
  }

  others: List<Text> = ["", " \t", "score", "braid", "help", "moves", "hint", "jig"]
  others[rng.below(others.size)]
}
