// These tests play matches through the real main, on a simulated machine.
import random
import server/scenarios { becomes_true, run_command, start_command }
import ./match_referee { Terms, expected_output }
import ./tool { dance, random_line, single_game, two_people, with_tool }
import ./wording { match_help, pause }

test "two computers dance each ring both ways, and never wait or read input" with scenarios {
  with_tool(() => {
    expected = """
      Over and Under the Maypole (seed 1)
      Home (steady) against Away (easy), over 2 rounds

      Round 1 of 2, dance 1 (seed 1): Home is Red, and Away is Blue.

      {single_game("--red steady --blue easy --seed 1 --beats 4")}
      Round 1, dance 1: Home 6 as Red, Away 7 as Blue
      Total: Home 6, Away 7

      Round 1 of 2, dance 2 (seed 1): Home is Blue, and Away is Red.

      {single_game("--red easy --blue steady --seed 1 --beats 4")}
      Round 1, dance 2: Home 7 as Blue, Away 6 as Red
      Total: Home 13, Away 13

      Round 2 of 2, dance 1 (seed 2): Home is Red, and Away is Blue.

      {single_game("--red steady --blue easy --seed 2 --beats 4")}
      Round 2, dance 1: Home 3 as Red, Away 4 as Blue
      Total: Home 16, Away 17

      Round 2 of 2, dance 2 (seed 2): Home is Blue, and Away is Red.

      {single_game("--red easy --blue steady --seed 2 --beats 4")}
      Round 1, dance 1: Home 6 as Red, Away 7 as Blue
      Round 1, dance 2: Home 7 as Blue, Away 6 as Red
      Round 2, dance 1: Home 3 as Red, Away 4 as Blue
      Round 2, dance 2: Home 4 as Blue, Away 3 as Red
      Total: Home 20, Away 20
      The match is a draw.

      """
    played = run_command("--red steady --blue easy --seed 1 --beats 4 --match 2", input: "quit\n")
    expect played.exit_code == 0 and played.stdout == expected
    expect Stdin.read_into never called
  })
}

test "a round between equal computers is one game with the names swapped" with scenarios {
  arguments = "--red steady --blue steady --seed 2 --beats 4"
  with_tool(() => {
    played = run_command("{arguments} --match 1")
    expect played.exit_code == 0 and played.stdout.count(single_game(arguments)) == 2
    expect played.stdout.ends_with("""
      Round 1, dance 1: Home 3 as Red, Away 4 as Blue
      Round 1, dance 2: Home 4 as Blue, Away 3 as Red
      Total: Home 7, Away 7
      The match is a draw.

      """)
  })
}

test "so two computers of the same level draw any match" with scenarios {
  level = each("easy", "steady", "sharp")
  options = "--seed {each(0..4)} --beats 4 {each("--match 3", "--to 20")}"
  with_tool(() => {
    played = run_command("--red {level} --blue {level} {options}")
    expect played.stdout.ends_with("The match is a draw.\n")
  })
}

test "two people play a round, with a pause between its dances" with scenarios {
  with_tool(() => {
    played =
      run_command("{two_people(beats: 2)} --match 1", input: "r1 b4\nb3 r2\n\nr2 b3\nb1 r4\n")
    expect played.exit_code == 0 and played.stderr == ""
    expect played.stdout == """
      Over and Under the Maypole (seed 1)
      Home (human) against Away (human), over 1 round

      {match_help}

      Round 1 of 1, dance 1 (seed 1): Home is Red, and Away is Blue.

      {dance(1, two_people(beats: 2), "r1 b4\nb3 r2")}
      Round 1, dance 1: Home 4 as Red, Away 2 as Blue
      Total: Home 4, Away 2
      {pause}

      Round 1 of 1, dance 2 (seed 1): Home is Blue, and Away is Red.

      {dance(2, two_people(beats: 2), "r2 b3\nb1 r4")}
      Round 1, dance 1: Home 4 as Red, Away 2 as Blue
      Round 1, dance 2: Home 4 as Blue, Away 3 as Red
      Total: Home 8, Away 5
      Home wins the match by 3.

      """
  })
}

test "the round after the largest seed has seed 0, and one big win beats three small ones"
    with scenarios {
  largest = two_people(beats: 2, seed: 9223372036854775807)
  zero = two_people(beats: 2, seed: 0)
  input = "r4 b4\nb2 r3\n\nr2 b3\nb2 r4\n\nr1 b4\nb3 r3\n\nr1 b4\nr4 b3\n"
  with_tool(() => {
    played = run_command("{largest} --match 2", input: input)
    expect played.exit_code == 0
    expect played.stdout == """
      Over and Under the Maypole (seed 9223372036854775807)
      Home (human) against Away (human), over 2 rounds

      {match_help}

      Round 1 of 2, dance 1 (seed 9223372036854775807): Home is Red, and Away is Blue.

      {dance(1, largest, "r4 b4\nb2 r3")}
      Round 1, dance 1: Home 4 as Red, Away 3 as Blue
      Total: Home 4, Away 3
      {pause}

      Round 1 of 2, dance 2 (seed 9223372036854775807): Home is Blue, and Away is Red.

      {dance(2, largest, "r2 b3\nb2 r4")}
      Round 1, dance 2: Home 4 as Blue, Away 3 as Red
      Total: Home 8, Away 6
      {pause}

      Round 2 of 2, dance 1 (seed 0): Home is Red, and Away is Blue.

      {dance(1, zero, "r1 b4\nb3 r3")}
      Round 2, dance 1: Home 4 as Red, Away 3 as Blue
      Total: Home 12, Away 9
      {pause}

      Round 2 of 2, dance 2 (seed 0): Home is Blue, and Away is Red.

      {dance(2, zero, "r1 b4\nr4 b3")}
      Round 1, dance 1: Home 4 as Red, Away 3 as Blue
      Round 1, dance 2: Home 4 as Blue, Away 3 as Red
      Round 2, dance 1: Home 4 as Red, Away 3 as Blue
      Round 2, dance 2: Home 0 as Blue, Away 7 as Red
      Total: Home 12, Away 16
      Away wins the match by 4.

      """
  })
}

test "between dances, braid, score and help work, and a move or a hint does nothing"
    with scenarios {
  input = "score\nb3 r3\nr1 b4\nhint\nbraid\nSCORE\nhelp\n  \nnext\nhint\nr1 b4\n"
  with_tool(() => {
    first = dance(1, "--red easy --blue human --seed 1 --beats 2", "b3 r3")
    second = dance(2, "--red human --blue easy --seed 1 --beats 2", "next\nhint\nr1 b4")
    braid = (first.cut_text("of the pole:\n").1 else panic("no braid")).cut_text("\nRed wins").0
    asked = "Your move, Blue (Away)."
    played = run_command("--red easy --blue human --seed 1 --beats 2 --match 1", input: input)
    expect played.exit_code == 0
    expect played.stdout == """
      Over and Under the Maypole (seed 1)
      Home (easy) against Away (human), over 1 round

      {match_help}

      Round 1 of 1, dance 1 (seed 1): Home is Red, and Away is Blue.

      {first.replace(asked, "{asked}\nTotal: Home 0, Away 0\n{asked}")}
      Round 1, dance 1: Home 4 as Red, Away 3 as Blue
      Total: Home 4, Away 3
      {pause}
      {pause}
      {pause}
      {braid}
      {pause}
      Round 1, dance 1: Home 4 as Red, Away 3 as Blue
      Total: Home 4, Away 3
      {pause}
      {match_help}
      {pause}

      Round 1 of 1, dance 2 (seed 1): Home is Blue, and Away is Red.

      {second.replace("braid, help", "braid, score, help")}
      Round 1, dance 1: Home 4 as Red, Away 3 as Blue
      Round 1, dance 2: Home 4 as Blue, Away 4 as Red
      Total: Home 8, Away 7
      Home wins the match by 1.

      """
  })
}

test "a match waits at a terminal until Enter is pressed" with scenarios {
  with_tool(() => {
    process = start_command("--red easy --seed 1 --beats 2 --match 1", has_terminal: true)
    process.type_text("b3 r3\n")
    expect becomes_true(1s, () => process.terminal_output().contains(pause))
    expect not becomes_true(1s, () => process.terminal_output().contains("dance 2"))
    process.type_text("\n")
    expect becomes_true(1s, () => process.terminal_output().contains("Your move, Red (Away)."))
    process.type_text("quit\n")
    expect process.wait_for_exit(1s) == 0
  })
}

test "stopping in a dance prints its braid so far, and a card that leaves it out" with scenarios {
  rounds = each(1_000_000_000, Int.max_value())
  ending = each("", "quit\nb3 r2\n")
  arguments = two_people(beats: 4)
  moves = "r1 b4\nb3 r2\nr1 b4\nb2 r3\n"
  card = "Round 1, dance 1: Home 0 as Red, Away 5 as Blue\nTotal: Home 0, Away 5"
  asked = "Your move, Blue (Home)."
  with_tool(() => {
    played = run_command("{arguments} --match {rounds}", input: "{moves}\nr1 b4\nscore\n{ending}")
    expect played.exit_code == 0
    expect played.stdout == """
      Over and Under the Maypole (seed 1)
      Home (human) against Away (human), over {rounds} rounds

      {match_help}

      Round 1 of {rounds}, dance 1 (seed 1): Home is Red, and Away is Blue.

      {dance(1, arguments, moves)}
      {card}
      {pause}

      Round 1 of {rounds}, dance 2 (seed 1): Home is Blue, and Away is Red.

      {dance(2, arguments, "r1 b4").replace(asked, "{asked}\n{card}\n{asked}")}
      {card}
      The match stops unfinished, with no winner.

      """
  })
}

test "stopping between dances prints the card and no braid, even after a whole round"
    with scenarios {
  input = "r1 b4\nb3 r2\n\nr2 b3\nb1 r4\n" + each("", "quit\n\nr2 b2\n")
  with_tool(() => {
    played = run_command("{two_people(beats: 2)} --match 2", input: input)
    expect played.exit_code == 0
    expect played.stdout.ends_with("""
      {dance(2, two_people(beats: 2), "r2 b3\nb1 r4")}
      Round 1, dance 2: Home 4 as Blue, Away 3 as Red
      Total: Home 8, Away 5
      {pause}

      Round 1, dance 1: Home 4 as Red, Away 2 as Blue
      Round 1, dance 2: Home 4 as Blue, Away 3 as Red
      Total: Home 8, Away 5
      The match stops unfinished, with no winner.

      """)
  })
}

test "input that can't be read exits with 1, in a dance or between two" with scenarios {
  (typed, last_line) = each(("r1 b4\n", "Your move, Blue (Away)."), ("r1 b4\nb3 r2\n", pause))
  with_tool(() => {
    process = start_command("{two_people(beats: 2)} --match 1", has_terminal: true)
    expect becomes_true(1s, () => process.terminal_output().contains("Your move"))

    // One read is already waiting, and gets what's typed. The read after it fails.
    Stdin.read_into.answer_next(:failed(:denied))
    process.type_text(typed)
    expect process.wait_for_exit(1s) == 1
    expect process.terminal_output().contains(last_line)
    expect not process.terminal_output().contains("The match stops")
  })
}

// What a match prints after its two opening lines.
fn play_match(terms: Terms, typed: [Text]) -> Text {
  option = match terms.limit {
    :rounds(rounds) => "--match {rounds}"
    :points(points) => "--to {points}"
  }

  played = run_command(
    "--red {terms.home} --blue {terms.away} --seed {terms.seed} --beats {terms.beats} {option}",
    input: typed.map(line => "{line}\n").join(""),
  )

  expect played.exit_code == 0
  played.stdout.split('\n').list()[2..].join("\n")
}

fn expect_same_as_referee(terms: Terms, typed: [Text]) {
  rules = if terms.home == "human" or terms.away == "human" { "\n{match_help}\n" } else { "" }
  expect play_match(terms, typed) == rules + expected_output(terms, typed)
}

test "whatever is typed, a match is the single games that its seeds, players and moves give"
    with scenarios {
  (home, away) = each(("human", "human"), ("human", "easy"), ("steady", "human"), ("easy", "sharp"))
  seed = each(-2, 5, 404, Int.max_value() - 1, Int.min_value())
  rounds = each(1, 3)
  var rng = random.new(seed + i128(rounds) + home.size * away.size)
  typed = List.filled_by(rng.below(400), _ => random_line(edit rng))
  with_tool(() => {
    expect_same_as_referee(Terms { home, away, seed, beats: 4, limit: :rounds(rounds) }, typed)
  })
}

test "a match to some points ends when a total is just that many, and both may get there"
    with scenarios {
  (points, second, home, away, ending) = each(
    (8, "r2 b3\nb1 r4", 4, 3, "Total: Home 8, Away 5\nHome wins the match by 3."),
    (6, "r1 b4\nb3 r2", 2, 4, "Total: Home 6, Away 6\nThe match is a draw."),
  )

  with_tool(() => {
    played =
      run_command("{two_people(beats: 2)} --to {points}", input: "r1 b4\nb3 r2\n\n{second}\n")
    expect played.exit_code == 0 and played.stderr == ""
    expect played.stdout == """
      Over and Under the Maypole (seed 1)
      Home (human) against Away (human), to {points} points

      {match_help}

      Round 1, dance 1 (seed 1): Home is Red, and Away is Blue.

      {dance(1, two_people(beats: 2), "r1 b4\nb3 r2")}
      Round 1, dance 1: Home 4 as Red, Away 2 as Blue
      Total: Home 4, Away 2
      {pause}

      Round 1, dance 2 (seed 1): Home is Blue, and Away is Red.

      {dance(2, two_people(beats: 2), second)}
      Round 1, dance 1: Home 4 as Red, Away 2 as Blue
      Round 1, dance 2: Home {home} as Blue, Away {away} as Red
      {ending}

      """
  })
}

test "one point short, a match goes on to the next ring, and the higher total wins" with scenarios {
  next_ring = two_people(beats: 2, seed: 2)
  input = "r1 b4\nb3 r2\n\nr2 b3\nb1 r4\n\nb2 r2\nr2 r4\n\nr1 b4\nb2 r2\n"
  with_tool(() => {
    played = run_command("{two_people(beats: 2)} --to 9", input: input)
    expect played.exit_code == 0
    expect played.stdout == """
      Over and Under the Maypole (seed 1)
      Home (human) against Away (human), to 9 points

      {match_help}

      Round 1, dance 1 (seed 1): Home is Red, and Away is Blue.

      {dance(1, two_people(beats: 2), "r1 b4\nb3 r2")}
      Round 1, dance 1: Home 4 as Red, Away 2 as Blue
      Total: Home 4, Away 2
      {pause}

      Round 1, dance 2 (seed 1): Home is Blue, and Away is Red.

      {dance(2, two_people(beats: 2), "r2 b3\nb1 r4")}
      Round 1, dance 2: Home 4 as Blue, Away 3 as Red
      Total: Home 8, Away 5
      {pause}

      Round 2, dance 1 (seed 2): Home is Red, and Away is Blue.

      {dance(1, next_ring, "b2 r2\nr2 r4")}
      Round 2, dance 1: Home 0 as Red, Away 2 as Blue
      Total: Home 8, Away 7
      {pause}

      Round 2, dance 2 (seed 2): Home is Blue, and Away is Red.

      {dance(2, next_ring, "r1 b4\nb2 r2")}
      Round 1, dance 1: Home 4 as Red, Away 2 as Blue
      Round 1, dance 2: Home 4 as Blue, Away 3 as Red
      Round 2, dance 1: Home 0 as Red, Away 2 as Blue
      Round 2, dance 2: Home 2 as Blue, Away 4 as Red
      Total: Home 10, Away 11
      Away wins the match by 1.

      """
  })
}

test "points that slide apart before the count don't end a match" with scenarios {
  arguments = two_people(beats: 4)
  (first, second) = ("r1 b4\nb3 r2\nr1 b4\nb3 r2", "r1 b4\nb3 r2\nr1 b4\nr4 b1")
  with_tool(() => {
    played = run_command("{arguments} --to 1", input: "{first}\n\n{second}\n")
    expect played.exit_code == 0
    expect played.stdout == """
      Over and Under the Maypole (seed 1)
      Home (human) against Away (human), to 1 point

      {match_help}

      Round 1, dance 1 (seed 1): Home is Red, and Away is Blue.

      {dance(1, arguments, first)}
      Round 1, dance 1: Home 0 as Red, Away 0 as Blue
      Total: Home 0, Away 0
      {pause}

      Round 1, dance 2 (seed 1): Home is Blue, and Away is Red.

      {dance(2, arguments, second)}
      Round 1, dance 1: Home 0 as Red, Away 0 as Blue
      Round 1, dance 2: Home 2 as Blue, Away 1 as Red
      Total: Home 2, Away 1
      Home wins the match by 1.

      """
  })
}

test "two computers play to some points, and never wait or read input" with scenarios {
  with_tool(() => {
    expected = """
      Over and Under the Maypole (seed 5)
      Home (easy) against Away (steady), to 20 points

      Round 1, dance 1 (seed 5): Home is Red, and Away is Blue.

      {single_game("--red easy --blue steady --seed 5 --beats 4")}
      Round 1, dance 1: Home 2 as Red, Away 4 as Blue
      Total: Home 2, Away 4

      Round 1, dance 2 (seed 5): Home is Blue, and Away is Red.

      {single_game("--red steady --blue easy --seed 5 --beats 4")}
      Round 1, dance 2: Home 7 as Blue, Away 7 as Red
      Total: Home 9, Away 11

      Round 2, dance 1 (seed 6): Home is Red, and Away is Blue.

      {single_game("--red easy --blue steady --seed 6 --beats 4")}
      Round 2, dance 1: Home 3 as Red, Away 4 as Blue
      Total: Home 12, Away 15

      Round 2, dance 2 (seed 6): Home is Blue, and Away is Red.

      {single_game("--red steady --blue easy --seed 6 --beats 4")}
      Round 1, dance 1: Home 2 as Red, Away 4 as Blue
      Round 1, dance 2: Home 7 as Blue, Away 7 as Red
      Round 2, dance 1: Home 3 as Red, Away 4 as Blue
      Round 2, dance 2: Home 5 as Blue, Away 7 as Red
      Total: Home 17, Away 22
      Away wins the match by 5.

      """
    played = run_command("--red easy --blue steady --seed 5 --beats 4 --to 20")
    expect played.exit_code == 0 and played.stdout == expected
    expect Stdin.read_into never called
  })
}

test "score and quit work in a match to the most points" with scenarios {
  arguments = "--red easy --blue human --seed 1 --beats 2"
  card = "Round 1, dance 1: Home 4 as Red, Away 3 as Blue\nTotal: Home 4, Away 3"
  asked = "Your move, Red (Away)."
  with_tool(() => {
    second = dance(2, "--red human --blue easy --seed 1 --beats 2", "quit")
    played =
      run_command("{arguments} --to 9223372036854775807", input: "b3 r3\nscore\n\nscore\nquit\n")
    expect played.exit_code == 0
    expect played.stdout == """
      Over and Under the Maypole (seed 1)
      Home (easy) against Away (human), to 9223372036854775807 points

      {match_help}

      Round 1, dance 1 (seed 1): Home is Red, and Away is Blue.

      {dance(1, arguments, "b3 r3")}
      {card}
      {pause}
      {card}
      {pause}

      Round 1, dance 2 (seed 1): Home is Blue, and Away is Red.

      {second.replace(asked, "{asked}\n{card}\n{asked}")}
      {card}
      The match stops unfinished, with no winner.

      """
  })
}

// Home has 4 points after the first dance.
const to_four = "{two_people(beats: 2)} --to 4"

test "reaching the points in a round's first dance still leaves its second to decide the match"
    with scenarios {
  (second, ending) = each(
    ("r2 b3\nb1 r4", "Total: Home 8, Away 5\nHome wins the match by 3.\n"),
    ("r1 b4\nb3 r2", "Total: Home 6, Away 6\nThe match is a draw.\n"),
    ("r1 b4\nr2 b1", "Total: Home 4, Away 7\nAway wins the match by 3.\n"),
    ("r1 b4\nr2 b3", "Total: Home 4, Away 9\nAway wins the match by 5.\n"),
  )

  with_tool(() => {
    played = run_command(to_four, input: "r1 b4\nb3 r2\n\n{second}\n")
    expect played.stdout.contains("Total: Home 4, Away 2\n{pause}\n\nRound 1, dance 2 (seed 1)")
    expect played.exit_code == 0 and played.stdout.ends_with(ending)
  })
}

test "so stopping before that second dance is finished names no winner" with scenarios {
  input = "r1 b4\nb3 r2\n" + each("", "\n", "\nr2 b3\n") + each("", "quit\n")
  with_tool(() => {
    played = run_command(to_four, input: input)
    expect played.exit_code == 0
    expect played.stdout.ends_with(
      "Total: Home 4, Away 2\nThe match stops unfinished, with no winner.\n"
    )
  })
}

test "whatever is typed, a match to some points is the referee's, and is --match's for its rounds"
    with scenarios {
  (home, away) = each(("human", "human"), ("human", "easy"), ("steady", "human"), ("easy", "sharp"))
  seed = each(-2, 404, Int.max_value() - 1)
  points = each(1, 7, 20)
  var rng = random.new(seed + i128(points) + home.size * away.size)
  typed = List.filled_by(rng.below(400), _ => random_line(edit rng))
  terms = Terms { home, away, seed, beats: 4, limit: :points(points) }
  with_tool(() => {
    expect_same_as_referee(terms, typed)

    // The match over rounds gets one to spare if this one was stopped.
    played = play_match(terms, typed)
    rounds = played.count(", dance 1 (seed ") + played.count("The match stops")
    over_rounds = play_match(Terms { ..terms, limit: :rounds(rounds) }, typed)
    expect played == over_rounds.replace(" of {rounds}, dance", ", dance")
  })
}
