// Tests of single games, played through the real main on a simulated machine.
import random
import server/scenarios { becomes_true, run_command, start_command }
import ./computer { Level }
import ./referee { Referee }
import ./samples { Step, duel }
import ./tool { two_people, with_tool }

test "two people play a game in which a loose crossing is lost and a pinned one is kept"
    with scenarios {
  with_tool(() => {
    played = run_command(two_people(beats: 4), input: "r1 b4\nB1 over R2\nb1 under b3\nr1 b4")
    expect played.exit_code == 0 and played.stderr == ""
    expect played.stdout.ends_with("""
      Blue calls: R1 over B4 again: the two crossings slide apart! Red loses 4.

      The tune ends. The surviving braid, from the top of the pole:
      Red ribbons are | and Blue are :. The middle stroke of a crossing is the ribbon on top.
      The left and right edges join behind the pole.

         R1  B4  R4  B1  R2  B3  R3  B2
         |   :   |    \\ /    :   |   :      B1 over R2: Blue 2
         |   :   |     \\     :   |   :
         |   :   |    / \\    :   |   :
         R1  B4  R4  R2  B1  B3  R3  B2
         |   :   |   |    \\ /    |   :      B3 over B1: no points
         |   :   |   |     /     |   :
         |   :   |   |    / \\    |   :
         R1  B4  R4  R2  B3  B1  R3  B2

      Red: 0
      Blue: 2
      Blue wins by 2.

      """)
  })
}

fn expect_same_as_referee(steps: [Step], beats: Beats) {
  var judge = Referee("R1 B4 R4 B1 R2 B3 R3 B2", beats)
  for step in steps { judge.try_swap(step.place, step.is_left_over) }
  played = run_command(two_people(beats), input: judge.typed)
  lines = played.stdout.lines()
  first = lines.find_where(line => line.starts_with("Beat ")) else panic("no board")
  for at, line in judge.expected { expect lines[first + at] == line }

  (heading, verdict) = judge.ending()
  ending = lines[first + judge.expected.size..].filter(line => line != "").map(line => copy line)
  expect played.exit_code == 0 and ending[0] == heading
  expect ending.first_where(line => line.contains("wins") or line.contains("draw")) == verdict
}

test "every board, list of moves, call and verdict is what a referee expects" (steps: List<Step>)
    with scenarios {
  with_tool(() => expect_same_as_referee(steps, 8))
}

// Moves all over the ring seldom cancel, so these keep to three places, around its back.
test "a long game that keeps pinning and unraveling the same few ribbons is what a referee expects"
    with scenarios {
  var rng = random.new(each(0..6))
  steps =
    List.filled_by(80, _ => Step { place: (6 + rng.below(3)) % 8, is_left_over: rng.below(2) == 0 })
  with_tool(() => expect_same_as_referee(steps, 40))
}

table Aside | line: Str | reply: Str {
  nonsense  | "jig"     | "Type a move such as"
  blank     | ""        | "Type a move such as"
  score     | "score"   | "or moves, hint, braid, help or quit."
  far_apart | "r1 r2"   | "R1 and R2 aren't neighbors."
  resting   | "b4 r1"   | "B4 and R1 have only just swapped"
  moves     | "moves"   | "  R4 over R1 scores nothing, and pins R1 over B4."
  hint      | "hint"    | "Hint: "
  braid     | "braid"   | "   R1  B4  R4  B1  R2  B3  R3  B2"
  help      | "help"    | "Each dancer holds a ribbon."
  puzzled   | "?"       | "Each dancer holds a ribbon."
}

test "a question or a mistake gets an answer, and doesn't cost the beat" with scenarios {
  aside = each(Aside.all)
  with_tool(() => {
    played = run_command(two_people(beats: 2), input: "r1 b4\n{aside.line}\nb1 r2\n")
    [_, answer, rest] = played.stdout.split_text("Your move, Blue.\n").list() else {
      panic("Blue should be asked twice")
    }

    expect answer.contains(aside.reply)
    expect rest.ends_with("Red: 4\nBlue: 2\nRed wins by 2.\n")
  })
}

test "asking for the braid shows the one that quitting would, with the crossings so far"
    with scenarios {
  with_tool(() => {
    played = run_command(two_people(beats: 16), input: "r1 b4\nb1 r2\nbraid\n")
    [_, _, answer, ending] = played.stdout.split_text("Your move, Red.\n").list() else {
      panic("Red should be asked three times")
    }

    expect answer.ends_with("Red: 4\nBlue: 2\n")
    expect ending == "\nThe dance stops after 2 of 16 beats. The braid so far:\n{answer}"
  })
}

test "quitting, or the end of the input, shows the braid so far" with scenarios {
  input = each("r1 b4\n", "r1 b4\nquit\nb1 r2\n")
  with_tool(() => {
    played = run_command(two_people(beats: 2), input: input)
    expect played.exit_code == 0 and played.stdout.contains("The dance stops after 1 of 2 beats.")
    expect played.stdout.ends_with("Red: 4\nBlue: 0\n")
  })
}

test "input that can't be read is reported, and exits with 1" with scenarios {
  with_tool(() => {
    Stdin.read_into.answer_next(:failed(:denied))
    played = run_command(two_people(beats: 16), input: "r1 b4\n")
    expect played.exit_code == 1 and played.stderr.starts_with(`maypole: "standard input": `)
    expect played.stdout.ends_with("Your move, Red.\n")
  })
}

test "two computers play the whole tune without any input" with scenarios {
  with_tool(() => {
    played = run_command("--red easy --blue steady --seed 7")
    expect played.exit_code == 0 and played.stdout.contains("The tune ends.")
    expect played.stdout.count("Red calls: ") == 8 and played.stdout.count("Blue calls: ") == 8
    expect not played.stdout.contains("Your move")
  })
}

// The move that follows each use of this prefix.
fn moves_after(output: Str, prefix: Str) -> List<Text> {
  output.split_text(prefix).list()[1..].map(rest => copy rest.first_bytes("R1 over B1".size))
}

test "each team gets the computer that its option names" with scenarios {
  with_tool(() => {
    var games = Set<List<Text>>()
    for red in Level.all {
      for blue in Level.all {
        played = run_command("--red {red.name} --blue {blue.name} --beats 8 --seed 2").stdout
        expect played.lines()[1] == "Red ({red.name}) against Blue ({blue.name})"
        moves = moves_after(played, " calls: ")
        expect moves == duel(2, red, blue, beats: 8).moves.map(move => "{move}")
        games.add(moves)
      }
    }

    // With this seed all nine games differ, so no level could have stood in for another.
    expect games.size == 9
  })
}

test "a seed settles every move of two computers, ties included" with scenarios {
  with_tool(() => {
    played = run_command("--red steady --blue steady --seed 2 --beats 32")
    expect played.exit_code == 0 and played.stdout.ends_with(" = 35\nBlue wins by 1.\n")
    expect moves_after(played.stdout, " calls: ") == [
      "R1 over B4", "B2 over R2", "R3 over B1", "R1 over B4", "R1 over B3", "B1 over R3",
      "R3 over B4", "B3 over R3", "B2 over R2", "B1 over R4", "R4 over B4", "B3 over R4",
      "R2 over B2", "B1 over R2", "R2 over B4", "B3 over R2", "R1 over B2", "B2 over R3",
      "R2 over B3", "B3 over R4", "R2 over B4", "B4 over R4", "B2 over R3", "B3 over R3",
      "R4 over B4", "B1 over R2", "B3 over R3", "B2 over R3", "R4 over B3", "B2 over R4",
      "B1 over R2", "B4 over R2",
    ]
  })
}

test "the last move doesn't save Blue in a tune of two beats" with scenarios {
  with_tool(() => {
    played = run_command("--red steady --blue steady --seed 1 --beats 2")
    expect moves_after(played.stdout, " calls: ") == ["R4 over B4", "B3 over R3"]
    expect played.exit_code == 0 and played.stdout.ends_with("Red: 4\nBlue: 3\nRed wins by 1.\n")
  })
}

test "the computer's move is shown before the game waits for the person's" with scenarios {
  with_tool(() => {
    process = start_command("--seed 1", has_terminal: true)
    expect becomes_true(1s, () => process.terminal_output().contains("Your move, Blue."))
    expect process.terminal_output().count("Red calls: ") == 1
    process.type_text("quit\n")
    expect process.wait_for_exit(1s) == 0
  })
}

// Seed 404 deals R1 B1 R2 B2 R3 B3 R4 B4. These moves lead to the game in computer.tests whose best
// move only shows at 8 beats.
test "a hint is the sharp computer's move" with scenarios {
  with_tool(() => {
    played = run_command("--seed 404 --red human", input: "b2 r3\nr3 r2\nb2 b3\nhint\n")
    expect moves_after(played.stdout, "Hint: ") == ["B3 over R2"]
  })
}

test "asking for a hint doesn't change the computer's replies" with scenarios {
  arguments = "--red human --blue easy --beats 4 --seed {each(0..6)}"
  with_tool(() => {
    hinted = run_command(arguments, input: "hint\n").stdout.lines()
    advice = hinted.first_where(line => line.starts_with("Hint: ")) else panic("no hint")
    move = advice.trim_prefix("Hint: ").first_bytes("R1 over B1".size)
    plain = run_command(arguments, input: "{move}\n").stdout.cut_text("Red calls: ").1
    expect plain is not none
    expect run_command(arguments, input: "hint\n{move}\n").stdout.cut_text("Red calls: ").1 == plain
  })
}
