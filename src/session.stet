// Plays one game on standard input and output.
import io
import random
import ./commands { Command }
import ./commentary
import ./computer { Level }
import ./game { Game }
import ./weave { Crossing }

// Who calls a team's moves: a person, or the computer at some level.
pub table Player | level: Level? {
  human          | none
  easy           | :easy
  steady         | :steady
  sharp          | :sharp
}

fn print_lines(lines: [Text]) {
  for line in lines { Console.print(line) }
}

// A hint has its own random numbers, so that asking for one doesn't change the computer's replies.
fn hint(game: Game) -> Text {
  var rng = random.new(game.beats_danced)
  "Hint: {commentary.effect(game, computer.choose(game, :sharp, edit rng))}"
}

// Asks until the player gives a move that's allowed. Returns none if they quit or the input ends.
fn ask_for_move(game: Game, edit input: io.Reader) -> Crossing? {
  loop {
    Console.print("Your move, {game.turn().title}.")
    command = commands.parse(try input.read_line()) else {
      Console.print(commands.reminder)
      continue
    }

    match command {
      :dance(move) => {
        reason = game.refusal(move) else return move
        Console.print(commentary.refused(move, reason))
      }
      :moves => for move in game.moves() { Console.print("  {commentary.effect(game, move)}") }
      :hint => Console.print(hint(game))
      :braid => print_lines(commentary.braid_with_key(game))
      :help => Console.print(commands.help)
      :quit => return none
    }
  }
}

pub fn play(take start: Game, red: Player, blue: Player, edit rng: random.Rng) {
  var game = start, input = io.stdin()
  if red == :human or blue == :human { Console.print("\n{commands.help}") }
  while not game.is_over() {
    Console.print("")
    print_lines(commentary.board(game))
    player = match game.turn() {
      :red => red
      :blue => blue
    }

    move = match player.level {
      some(level) => computer.choose(game, level, edit rng)
      none => ask_for_move(game, edit input) else break
    }

    Console.print("{game.turn().title} calls: {commentary.effect(game, move)}")
    game.dance(move) catch _ { panic("the move was checked when it was chosen") }
  }

  Console.print("")
  print_lines(commentary.ending(game))
}
