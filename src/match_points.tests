// Tests of whole matches to a number of points, as --to plays them.
import server/scenarios { run_command }
import ./tool { dance, single_game, two_people, with_tool }
import ./wording { match_help, pause }

test "a match to some points ends when a total is just that many, and both may get there"
    with scenarios {
  (points, second, home, away, ending) = each(
    (8, "r2 b3\nb1 r4", 4, 3, "Total: Home 8, Away 5\nHome wins the match by 3."),
    (6, "r1 b4\nb3 r2", 2, 4, "Total: Home 6, Away 6\nThe match is a draw."),
  )

  with_tool(() => {
    played =
      run_command("{two_people(beats: 2)} --to {points}", input: "r1 b4\nb3 r2\n\n{second}\n")
    expect played.exit_code == 0 and played.stderr == ""
    expect played.stdout == """
      Over and Under the Maypole (seed 1)
      Home (human) against Away (human), to {points} points

      {match_help}

      Round 1, dance 1 (seed 1): Home is Red, and Away is Blue.

      {dance(1, two_people(beats: 2), "r1 b4\nb3 r2")}
      Round 1, dance 1: Home 4 as Red, Away 2 as Blue
      Total: Home 4, Away 2
      {pause}

      Round 1, dance 2 (seed 1): Home is Blue, and Away is Red.

      {dance(2, two_people(beats: 2), second)}
      Round 1, dance 1: Home 4 as Red, Away 2 as Blue
      Round 1, dance 2: Home {home} as Blue, Away {away} as Red
      {ending}

      """
  })
}

test "a match that's one point short goes on to the next ring, and the higher total wins"
    with scenarios {
  next_ring = two_people(beats: 2, seed: 2)
  input = "r1 b4\nb3 r2\n\nr2 b3\nb1 r4\n\nb2 r2\nr2 r4\n\nr1 b4\nb2 r2\n"
  with_tool(() => {
    played = run_command("{two_people(beats: 2)} --to 9", input: input)
    expect played.exit_code == 0
    expect played.stdout == """
      Over and Under the Maypole (seed 1)
      Home (human) against Away (human), to 9 points

      {match_help}

      Round 1, dance 1 (seed 1): Home is Red, and Away is Blue.

      {dance(1, two_people(beats: 2), "r1 b4\nb3 r2")}
      Round 1, dance 1: Home 4 as Red, Away 2 as Blue
      Total: Home 4, Away 2
      {pause}

      Round 1, dance 2 (seed 1): Home is Blue, and Away is Red.

      {dance(2, two_people(beats: 2), "r2 b3\nb1 r4")}
      Round 1, dance 2: Home 4 as Blue, Away 3 as Red
      Total: Home 8, Away 5
      {pause}

      Round 2, dance 1 (seed 2): Home is Red, and Away is Blue.

      {dance(1, next_ring, "b2 r2\nr2 r4")}
      Round 2, dance 1: Home 0 as Red, Away 2 as Blue
      Total: Home 8, Away 7
      {pause}

      Round 2, dance 2 (seed 2): Home is Blue, and Away is Red.

      {dance(2, next_ring, "r1 b4\nb2 r2")}
      Round 1, dance 1: Home 4 as Red, Away 2 as Blue
      Round 1, dance 2: Home 4 as Blue, Away 3 as Red
      Round 2, dance 1: Home 0 as Red, Away 2 as Blue
      Round 2, dance 2: Home 2 as Blue, Away 4 as Red
      Total: Home 10, Away 11
      Away wins the match by 1.

      """
  })
}

test "points that slide apart before the count don't end a match" with scenarios {
  arguments = two_people(beats: 4)
  (first, second) = ("r1 b4\nb3 r2\nr1 b4\nb3 r2", "r1 b4\nb3 r2\nr1 b4\nr4 b1")
  with_tool(() => {
    played = run_command("{arguments} --to 1", input: "{first}\n\n{second}\n")
    expect played.exit_code == 0
    expect played.stdout == """
      Over and Under the Maypole (seed 1)
      Home (human) against Away (human), to 1 point

      {match_help}

      Round 1, dance 1 (seed 1): Home is Red, and Away is Blue.

      {dance(1, arguments, first)}
      Round 1, dance 1: Home 0 as Red, Away 0 as Blue
      Total: Home 0, Away 0
      {pause}

      Round 1, dance 2 (seed 1): Home is Blue, and Away is Red.

      {dance(2, arguments, second)}
      Round 1, dance 1: Home 0 as Red, Away 0 as Blue
      Round 1, dance 2: Home 2 as Blue, Away 1 as Red
      Total: Home 2, Away 1
      Home wins the match by 1.

      """
  })
}

// In the next two tests, Home has 4 points after the first dance.
test "reaching the points in a round's first dance still leaves its second to decide the match"
    with scenarios {
  (second, ending) = each(
    ("r2 b3\nb1 r4", "Total: Home 8, Away 5\nHome wins the match by 3.\n"),
    ("r1 b4\nb3 r2", "Total: Home 6, Away 6\nThe match is a draw.\n"),
    ("r1 b4\nr2 b1", "Total: Home 4, Away 7\nAway wins the match by 3.\n"),
    ("r1 b4\nr2 b3", "Total: Home 4, Away 9\nAway wins the match by 5.\n"),
  )

  with_tool(() => {
    played = run_command("{two_people(beats: 2)} --to 4", input: "r1 b4\nb3 r2\n\n{second}\n")
    expect played.stdout.contains("Total: Home 4, Away 2\n{pause}\n\nRound 1, dance 2 (seed 1)")
    expect played.exit_code == 0 and played.stdout.ends_with(ending)
  })
}

test "stopping before a round is finished names no winner, even with the points reached"
    with scenarios {
  input = "r1 b4\nb3 r2\n" + each("", "\n", "\nr2 b3\n") + each("", "quit\n")
  with_tool(() => {
    played = run_command("{two_people(beats: 2)} --to 4", input: input)
    expect played.exit_code == 0
    expect played.stdout.ends_with(
      "Total: Home 4, Away 2\nThe match stops unfinished, with no winner.\n"
    )
  })
}

test "two computers play to some points, and never wait or read input" with scenarios {
  with_tool(() => {
    expected = """
      Over and Under the Maypole (seed 5)
      Home (easy) against Away (steady), to 20 points

      Round 1, dance 1 (seed 5): Home is Red, and Away is Blue.

      {single_game("--red easy --blue steady --seed 5 --beats 4")}
      Round 1, dance 1: Home 2 as Red, Away 4 as Blue
      Total: Home 2, Away 4

      Round 1, dance 2 (seed 5): Home is Blue, and Away is Red.

      {single_game("--red steady --blue easy --seed 5 --beats 4")}
      Round 1, dance 2: Home 7 as Blue, Away 7 as Red
      Total: Home 9, Away 11

      Round 2, dance 1 (seed 6): Home is Red, and Away is Blue.

      {single_game("--red easy --blue steady --seed 6 --beats 4")}
      Round 2, dance 1: Home 3 as Red, Away 4 as Blue
      Total: Home 12, Away 15

      Round 2, dance 2 (seed 6): Home is Blue, and Away is Red.

      {single_game("--red steady --blue easy --seed 6 --beats 4")}
      Round 1, dance 1: Home 2 as Red, Away 4 as Blue
      Round 1, dance 2: Home 7 as Blue, Away 7 as Red
      Round 2, dance 1: Home 3 as Red, Away 4 as Blue
      Round 2, dance 2: Home 5 as Blue, Away 7 as Red
      Total: Home 17, Away 22
      Away wins the match by 5.

      """
    played = run_command("--red easy --blue steady --seed 5 --beats 4 --to 20")
    expect played.exit_code == 0 and played.stdout == expected
    expect Stdin.read_into never called
  })
}

test "score and quit work in a match to the most points" with scenarios {
  arguments = "--red easy --blue human --seed 1 --beats 2"
  card = "Round 1, dance 1: Home 4 as Red, Away 3 as Blue\nTotal: Home 4, Away 3"
  asked = "Your move, Red (Away)."
  with_tool(() => {
    second = dance(2, "--red human --blue easy --seed 1 --beats 2", "quit")
    played =
      run_command("{arguments} --to 9223372036854775807", input: "b3 r3\nscore\n\nscore\nquit\n")
    expect played.exit_code == 0
    expect played.stdout == """
      Over and Under the Maypole (seed 1)
      Home (easy) against Away (human), to 9223372036854775807 points

      {match_help}

      Round 1, dance 1 (seed 1): Home is Red, and Away is Blue.

      {dance(1, arguments, "b3 r3")}
      {card}
      {pause}
      {card}
      {pause}

      Round 1, dance 2 (seed 1): Home is Blue, and Away is Red.

      {second.replace(asked, "{asked}\n{card}\n{asked}")}
      {card}
      The match stops unfinished, with no winner.

      """
  })
}
