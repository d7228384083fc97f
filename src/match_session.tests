// These tests play matches through the real main, on a simulated machine.
import server/scenarios { run_command }
import ./main

fn with_tool(scene: fn()) { scenarios.run(main.main, autostart: false, scene) }

// What a single game prints, from its first board on.
fn single_game(arguments: Str, input: Str = "") -> Text {
  output = run_command(arguments, input: input).stdout
  "Beat 1 " + (output.cut_text("Beat 1 ").1 else panic("no board"))
}

test "two computers dance each ring both ways, and never wait or read input" with scenarios {
  with_tool(() => {
    expected = """
      Over and Under the Maypole (seed 1)
      Home (steady) against Away (easy), over 2 rounds

      Round 1 of 2, dance 1 (seed 1): Home is Red, and Away is Blue.

      {single_game("--red steady --blue easy --seed 1 --beats 4")}
      Round 1, dance 1: Home 6 as Red, Away 7 as Blue
      Total: Home 6, Away 7

      Round 1 of 2, dance 2 (seed 1): Home is Blue, and Away is Red.

      {single_game("--red easy --blue steady --seed 1 --beats 4")}
      Round 1, dance 2: Home 7 as Blue, Away 6 as Red
      Total: Home 13, Away 13

      Round 2 of 2, dance 1 (seed 2): Home is Red, and Away is Blue.

      {single_game("--red steady --blue easy --seed 2 --beats 4")}
      Round 2, dance 1: Home 3 as Red, Away 4 as Blue
      Total: Home 16, Away 17

      Round 2 of 2, dance 2 (seed 2): Home is Blue, and Away is Red.

      {single_game("--red easy --blue steady --seed 2 --beats 4")}
      Round 1, dance 1: Home 6 as Red, Away 7 as Blue
      Round 1, dance 2: Home 7 as Blue, Away 6 as Red
      Round 2, dance 1: Home 3 as Red, Away 4 as Blue
      Round 2, dance 2: Home 4 as Blue, Away 3 as Red
      Total: Home 20, Away 20
      The match is a draw.

      """
    played = run_command("--red steady --blue easy --seed 1 --beats 4 --match 2", input: "quit\n")
    expect played.exit_code == 0 and played.stdout == expected
    expect Stdin.read_into never called
  })
}

test "anything but a whole number of rounds from 1 up is a wrong option" with scenarios {
  rounds = each("0", "-1", "1.5", "two", "", "9223372036854775808")
  with_tool(() => {
    refused = run_command("--match {rounds}")
    expect refused.exit_code == 2 and refused.stdout == "" and refused.stderr.contains("--match")
  })
}

test "the seed that's printed gives the same match again" with scenarios {
  arguments = "--red easy --blue easy --beats 2 --match 2"
  with_tool(() => {
    first = run_command(arguments)
    seed = first.stdout.lines()[0].trim_prefix("Over and Under the Maypole (seed ").trim_suffix(")")
    expect first.exit_code == 0 and run_command("{arguments} --seed {seed}") == first
  })
}

test "--help describes matches" with scenarios {
  with_tool(() => {
    usage = run_command("--help").stdout
    expect usage.contains("--match N") and usage.contains("with the teams swapped")
  })
}
