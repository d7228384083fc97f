// Tests of what any match does, such as waiting between dances and stopping early. What's special
// to --match is in match_rounds.tests, and to --to in match_points.tests.
import server/scenarios { becomes_true, run_command, start_command }
import ./tool { dance, two_people, with_tool }
import ./wording { match_help, pause }

test "between dances, braid, score and help work, and a move or a hint does nothing"
    with scenarios {
  input = "score\nb3 r3\nr1 b4\nhint\nbraid\nSCORE\nhelp\n  \nnext\nhint\nr1 b4\n"
  with_tool(() => {
    first = dance(1, "--red easy --blue human --seed 1 --beats 2", "b3 r3")
    second = dance(2, "--red human --blue easy --seed 1 --beats 2", "next\nhint\nr1 b4")
    braid = (first.cut_text("of the pole:\n").1 else panic("no braid")).cut_text("\nRed wins").0
    asked = "Your move, Blue (Away)."
    played = run_command("--red easy --blue human --seed 1 --beats 2 --match 1", input: input)
    expect played.exit_code == 0
    expect played.stdout == """
      Over and Under the Maypole (seed 1)
      Home (easy) against Away (human), over 1 round

      {match_help}

      Round 1 of 1, dance 1 (seed 1): Home is Red, and Away is Blue.

      {first.replace(asked, "{asked}\nTotal: Home 0, Away 0\n{asked}")}
      Round 1, dance 1: Home 4 as Red, Away 3 as Blue
      Total: Home 4, Away 3
      {pause}
      {pause}
      {pause}
      {braid}
      {pause}
      Round 1, dance 1: Home 4 as Red, Away 3 as Blue
      Total: Home 4, Away 3
      {pause}
      {match_help}
      {pause}

      Round 1 of 1, dance 2 (seed 1): Home is Blue, and Away is Red.

      {second.replace("braid, help", "braid, score, help")}
      Round 1, dance 1: Home 4 as Red, Away 3 as Blue
      Round 1, dance 2: Home 4 as Blue, Away 4 as Red
      Total: Home 8, Away 7
      Home wins the match by 1.

      """
  })
}

test "a match waits at a terminal until Enter is pressed" with scenarios {
  with_tool(() => {
    process = start_command("--red easy --seed 1 --beats 2 --match 1", has_terminal: true)
    process.type_text("b3 r3\n")
    expect becomes_true(1s, () => process.terminal_output().contains(pause))
    expect not becomes_true(1s, () => process.terminal_output().contains("dance 2"))
    process.type_text("\n")
    expect becomes_true(1s, () => process.terminal_output().contains("Your move, Red (Away)."))
    process.type_text("quit\n")
    expect process.wait_for_exit(1s) == 0
  })
}

test "stopping in a dance prints its braid so far, and a card that leaves it out" with scenarios {
  rounds = each(1_000_000_000, Int.max_value())
  ending = each("", "quit\nb3 r2\n")
  arguments = two_people(beats: 4)
  moves = "r1 b4\nb3 r2\nr1 b4\nb2 r3\n"
  card = "Round 1, dance 1: Home 0 as Red, Away 5 as Blue\nTotal: Home 0, Away 5"
  asked = "Your move, Blue (Home)."
  with_tool(() => {
    played = run_command("{arguments} --match {rounds}", input: "{moves}\nr1 b4\nscore\n{ending}")
    expect played.exit_code == 0
    expect played.stdout == """
      Over and Under the Maypole (seed 1)
      Home (human) against Away (human), over {rounds} rounds

      {match_help}

      Round 1 of {rounds}, dance 1 (seed 1): Home is Red, and Away is Blue.

      {dance(1, arguments, moves)}
      {card}
      {pause}

      Round 1 of {rounds}, dance 2 (seed 1): Home is Blue, and Away is Red.

      {dance(2, arguments, "r1 b4").replace(asked, "{asked}\n{card}\n{asked}")}
      {card}
      The match stops unfinished, with no winner.

      """
  })
}

test "stopping between dances prints the card and no braid, even after a whole round"
    with scenarios {
  input = "r1 b4\nb3 r2\n\nr2 b3\nb1 r4\n" + each("", "quit\n\nr2 b2\n")
  with_tool(() => {
    played = run_command("{two_people(beats: 2)} --match 2", input: input)
    expect played.exit_code == 0
    expect played.stdout.ends_with("""
      {dance(2, two_people(beats: 2), "r2 b3\nb1 r4")}
      Round 1, dance 2: Home 4 as Blue, Away 3 as Red
      Total: Home 8, Away 5
      {pause}

      Round 1, dance 1: Home 4 as Red, Away 2 as Blue
      Round 1, dance 2: Home 4 as Blue, Away 3 as Red
      Total: Home 8, Away 5
      The match stops unfinished, with no winner.

      """)
  })
}

test "input that can't be read ends a match with exit code 1, in a dance or between two"
    with scenarios {
  (typed, last_line) = each(("r1 b4\n", "Your move, Blue (Away)."), ("r1 b4\nb3 r2\n", pause))
  with_tool(() => {
    process = start_command("{two_people(beats: 2)} --match 1", has_terminal: true)
    expect becomes_true(1s, () => process.terminal_output().contains("Your move"))

    // One read is already waiting, and gets what's typed. The read after it fails.
    Stdin.read_into.answer_next(:failed(:denied))
    process.type_text(typed)
    expect process.wait_for_exit(1s) == 1
    expect process.terminal_output().contains(last_line)
    expect not process.terminal_output().contains("The match stops")
  })
}

test "two computers of the same level draw any match" with scenarios {
  level = each("easy", "steady", "sharp")
  options = "--seed {each(0..4)} --beats 4 {each("--match 3", "--to 20")}"
  with_tool(() => {
    played = run_command("--red {level} --blue {level} {options}")
    expect played.stdout.ends_with("The match is a draw.\n")
  })
}
