// Tests of whole matches over a number of rounds, as --match plays them.
import server/scenarios { run_command }
import ./tool { dance, single_game, two_people, with_tool }
import ./wording { match_help, pause }

test "two people play a round, with a pause between its dances" with scenarios {
  with_tool(() => {
    played =
      run_command("{two_people(beats: 2)} --match 1", input: "r1 b4\nb3 r2\n\nr2 b3\nb1 r4\n")
    expect played.exit_code == 0 and played.stderr == ""
    expect played.stdout == """
      Over and Under the Maypole (seed 1)
      Home (human) against Away (human), over 1 round

      {match_help}

      Round 1 of 1, dance 1 (seed 1): Home is Red, and Away is Blue.

      {dance(1, two_people(beats: 2), "r1 b4\nb3 r2")}
      Round 1, dance 1: Home 4 as Red, Away 2 as Blue
      Total: Home 4, Away 2
      {pause}

      Round 1 of 1, dance 2 (seed 1): Home is Blue, and Away is Red.

      {dance(2, two_people(beats: 2), "r2 b3\nb1 r4")}
      Round 1, dance 1: Home 4 as Red, Away 2 as Blue
      Round 1, dance 2: Home 4 as Blue, Away 3 as Red
      Total: Home 8, Away 5
      Home wins the match by 3.

      """
  })
}

test "two computers dance each ring both ways, and never wait or read input" with scenarios {
  with_tool(() => {
    expected = """
      Over and Under the Maypole (seed 1)
      Home (steady) against Away (easy), over 2 rounds

      Round 1 of 2, dance 1 (seed 1): Home is Red, and Away is Blue.

      {single_game("--red steady --blue easy --seed 1 --beats 4")}
      Round 1, dance 1: Home 6 as Red, Away 7 as Blue
      Total: Home 6, Away 7

      Round 1 of 2, dance 2 (seed 1): Home is Blue, and Away is Red.

      {single_game("--red easy --blue steady --seed 1 --beats 4")}
      Round 1, dance 2: Home 7 as Blue, Away 6 as Red
      Total: Home 13, Away 13

      Round 2 of 2, dance 1 (seed 2): Home is Red, and Away is Blue.

      {single_game("--red steady --blue easy --seed 2 --beats 4")}
      Round 2, dance 1: Home 3 as Red, Away 4 as Blue
      Total: Home 16, Away 17

      Round 2 of 2, dance 2 (seed 2): Home is Blue, and Away is Red.

      {single_game("--red easy --blue steady --seed 2 --beats 4")}
      Round 1, dance 1: Home 6 as Red, Away 7 as Blue
      Round 1, dance 2: Home 7 as Blue, Away 6 as Red
      Round 2, dance 1: Home 3 as Red, Away 4 as Blue
      Round 2, dance 2: Home 4 as Blue, Away 3 as Red
      Total: Home 20, Away 20
      The match is a draw.

      """
    played = run_command("--red steady --blue easy --seed 1 --beats 4 --match 2", input: "quit\n")
    expect played.exit_code == 0 and played.stdout == expected
    expect Stdin.read_into never called
  })
}

test "the round after the largest seed has seed 0, and one big win beats three small ones"
    with scenarios {
  largest = two_people(beats: 2, seed: 9223372036854775807)
  zero = two_people(beats: 2, seed: 0)
  input = "r4 b4\nb2 r3\n\nr2 b3\nb2 r4\n\nr1 b4\nb3 r3\n\nr1 b4\nr4 b3\n"
  with_tool(() => {
    played = run_command("{largest} --match 2", input: input)
    expect played.exit_code == 0
    expect played.stdout == """
      Over and Under the Maypole (seed 9223372036854775807)
      Home (human) against Away (human), over 2 rounds

      {match_help}

      Round 1 of 2, dance 1 (seed 9223372036854775807): Home is Red, and Away is Blue.

      {dance(1, largest, "r4 b4\nb2 r3")}
      Round 1, dance 1: Home 4 as Red, Away 3 as Blue
      Total: Home 4, Away 3
      {pause}

      Round 1 of 2, dance 2 (seed 9223372036854775807): Home is Blue, and Away is Red.

      {dance(2, largest, "r2 b3\nb2 r4")}
      Round 1, dance 2: Home 4 as Blue, Away 3 as Red
      Total: Home 8, Away 6
      {pause}

      Round 2 of 2, dance 1 (seed 0): Home is Red, and Away is Blue.

      {dance(1, zero, "r1 b4\nb3 r3")}
      Round 2, dance 1: Home 4 as Red, Away 3 as Blue
      Total: Home 12, Away 9
      {pause}

      Round 2 of 2, dance 2 (seed 0): Home is Blue, and Away is Red.

      {dance(2, zero, "r1 b4\nr4 b3")}
      Round 1, dance 1: Home 4 as Red, Away 3 as Blue
      Round 1, dance 2: Home 4 as Blue, Away 3 as Red
      Round 2, dance 1: Home 4 as Red, Away 3 as Blue
      Round 2, dance 2: Home 0 as Blue, Away 7 as Red
      Total: Home 12, Away 16
      Away wins the match by 4.

      """
  })
}

test "a round between equal computers is one game with the names swapped" with scenarios {
  arguments = "--red steady --blue steady --seed 2 --beats 4"
  with_tool(() => {
    played = run_command("{arguments} --match 1")
    expect played.exit_code == 0 and played.stdout.count(single_game(arguments)) == 2
    expect played.stdout.ends_with("""
      Round 1, dance 1: Home 3 as Red, Away 4 as Blue
      Round 1, dance 2: Home 4 as Blue, Away 3 as Red
      Total: Home 7, Away 7
      The match is a draw.

      """)
  })
}
