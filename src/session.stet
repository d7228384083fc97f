// Plays one game on standard input and output.
import io
import random
import ./commands { Command }
import ./commentary
import ./computer { Level }
import ./game { Beats, Game }
import ./mode { Mode }
import ./ring
import ./weave { Crossing }

// Who calls a team's moves: a person, or the computer at some level.
pub table Player | level: Level? {
  human          | none
  easy           | :easy
  steady         | :steady
  sharp          | :sharp
}

// The depths are the ones that README.md promises. They're written out here, so that a slip in the
// table of players or of levels can't change the promise too.
spec fn Player.may_call(self, game: Game, move: Crossing) -> Bool {
  match self {
    :human => game.position().allows(move)
    :easy => game.position().is_best(move, 1)
    :steady => game.position().is_best(move, 4)
    :sharp => game.position().is_best(move, 8)
  }
}

pub fn print_lines(lines: [Text]) {
  for line in lines { Console.print(line) }
}

// A hint has its own random numbers, so that asking for one doesn't change the computer's replies.
fn hint(game: Game) -> Crossing {
  require not game.is_over()

  claim Player.sharp.may_call(game, result)

  var rng = random.new(game.beats_danced)
  computer.choose(game, :sharp, edit rng)
}

// Asks until the player gives a move that's allowed. Returns none if they quit or the input ends.
fn ask_for_move(game: Game, mode: Mode, edit input: io.Reader) -> Crossing? {
  claim before commands.parse(line, _) { last io.Reader.read_line returned typed and typed == line }

  // Nobody is asked again once they've typed an allowed move, or quit.
  claim before io.Reader.read_line(_, _) {
    every commands.parse returned typed {
      typed != :quit and not (typed is some(:dance(move)) and game.position().allows(move))
    }
  }

  // A question or a mistake never ends the game.
  claim if succeeds {
    (result is none) == (io.Reader.read_line returned none or commands.parse returned some(:quit))
  }

  claim before commentary.refused(move, reason) {
    game.refusal(move) == reason and last commands.parse returned typed and typed == :dance(move)
  }

  claim before commentary.totals(shown) { mode is :in_match(card) and identical(shown, card) }

  // What's described is the game as it stands, and a hint is the sharp computer's move in it.
  claim before commentary.braid_with_key(shown) { identical(shown, game) }
  claim before commentary.effect(shown, move) {
    identical(shown, game)
      and if last commands.parse returned some(:hint) { Player.sharp.may_call(game, move) }
  }

  loop {
    Console.print(commentary.prompt(game, mode))
    command = commands.parse(try input.read_line(), mode) else {
      Console.print(commands.reminder(mode))
      continue
    }

    match command {
      :dance(move) => {
        reason = game.refusal(move) else return move
        Console.print(commentary.refused(move, reason))
      }
      :moves => for move in game.moves() { Console.print("  {commentary.effect(game, move)}") }
      :hint => Console.print("Hint: {commentary.effect(game, hint(game))}")
      :braid => print_lines(commentary.braid_with_key(game))
      :score(card) => print_lines(commentary.whole_card(card))
      :help => Console.print(commands.help(mode))
      :quit => return none
    }
  }
}

fn call_move(edit game: Game, move: Crossing) {
  claim game.history == (old game).history + [move]

  Console.print("{game.turn().title} calls: {commentary.effect(game, move)}")
  game.dance(move) catch _ { panic("the move was checked when it was chosen") }
}

// The game began as `start`, and has had just the moves that were called since.
spec fn has_come_from(game: Game, start: Game) -> Bool {
  game.weave.start == start.weave.start
    and game.beats == start.beats
    and game.history.size == start.history.size + call_move.calls.size
}

// Returns the game as it ended, or as it stood when a person stopped it.
fn play_from(
  take start: Game,
  red: Player,
  blue: Player,
  mode: Mode,
  edit rng: random.Rng,
  edit input: io.Reader,
) -> Game {
  claim before call_move(current, danced) {
    (if current.turn() == :red { red } else { blue }).may_call(current, danced)
  }

  // A person's move is the one that they typed last.
  claim before call_move(current, danced) {
    if (if current.turn() == :red { red } else { blue }) == :human {
      last commands.parse returned typed and typed == :dance(danced)
    }
  }

  // There's one game, and it goes on to its count unless a person stops it.
  claim before call_move(current, _) { has_come_from(current, start) }
  claim before commentary.ending(counted) {
    has_come_from(counted, start) and (counted.is_over() or last ask_for_move returned none)
  }

  // The game that's returned is the one whose braid was printed.
  claim if succeeds {
    last commentary.ending(counted) returned _ and identical(counted, result)
  }

  // A failure to read isn't taken for the end of the input, and nothing else fails.
  claim fails == io.Reader.read_line failed _

  var game = start
  while not game.is_over() {
    Console.print("")
    print_lines(commentary.board(game))
    player = match game.turn() {
      :red => red
      :blue => blue
    }

    move = match player.level {
      some(level) => computer.choose(game, level, edit rng)
      none => ask_for_move(game, mode, edit input) else break
    }

    call_move(edit game, move)
  }

  Console.print("")
  print_lines(commentary.ending(game))
  game
}

// Plays the game that a seed gives. The seed deals the ring, and then picks the computer's replies.
pub fn play(
  seed: Int,
  beats: Beats,
  red: Player,
  blue: Player,
  mode: Mode,
  edit input: io.Reader,
) -> Game {
  claim before play_from(start, first, second, _, _, _) {
    first == red and second == blue and start.beats == beats
  }

  claim before play_from(start, _, _, _, _, _) {
    start.history.is_empty() and last ring.deal returned dealt and dealt == start.weave.start
  }

  // The ring and the computer's replies come from the seed alone.
  claim before ring.deal(unused) { identical(unused, random.new(seed)) }
  claim before play_from(_, _, _, _, replies, _) {
    any ring.deal(used) returned _ { identical(used, replies) }
  }

  claim before commentary.totals(shown) { mode is :in_match(card) and identical(shown, card) }
  claim if succeeds { result.is_over() or last ask_for_move returned none }
  claim fails == io.Reader.read_line failed _
  claim play_from.calls.size == 1
  claim fails == play_from failed _
  claim if succeeds { last play_from returned played and identical(played, result) }

  var rng = random.new(seed)
  game = Game(ring.deal(edit rng), beats)
  play_from(game, red, blue, mode, edit rng, edit input)
}
