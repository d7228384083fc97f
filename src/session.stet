// Plays one game on standard input and output.
import io
import ./braid
import ./commands { Command }
import ./commentary
import ./game { Game }
import ./weave { Crossing }

fn print_lines(lines: [Text]) {
  for line in lines { Console.print(line) }
}

// Asks until the player gives a move that's allowed. Returns none if they quit or the input ends.
fn ask_for_move(game: Game, edit input: io.Reader) -> Crossing? {
  loop {
    Console.print("Your move, {game.turn().title}.")
    command = commands.parse(try input.read_line()) else {
      Console.print(commands.reminder)
      continue
    }

    match command {
      :dance(move) => {
        reason = game.refusal(move) else return move
        Console.print(commentary.refused(move, reason))
      }
      :moves => for move in game.moves() { Console.print("  {commentary.effect(game, move)}") }
      :braid => print_lines(braid.picture(game.weave))
      :help => Console.print(commands.help)
      :quit => return none
    }
  }
}

pub fn play(take start: Game) {
  var game = start, input = io.stdin()
  Console.print(commands.help)
  while not game.is_over() {
    Console.print("")
    print_lines(commentary.board(game))
    move = ask_for_move(game, edit input) else break
    Console.print("{game.turn().title} calls: {commentary.effect(game, move)}")
    game.dance(move) catch _ { panic("the move was checked when it was chosen") }
  }

  Console.print("")
  print_lines(commentary.ending(game))
}
