// These tests play matches through the real main, on a simulated machine.
import server/scenarios { run_command }
import ./main

fn with_tool(scene: fn()) { scenarios.run(main.main, autostart: false, scene) }

// What a single game prints, from its first board on.
fn single_game(arguments: Str, input: Str = "") -> Text {
  output = run_command(arguments, input: input).stdout
  "Beat 1 " + (output.cut_text("Beat 1 ").1 else panic("no board"))
}

test "two computers dance each ring both ways, and never wait or read input" with scenarios {
  with_tool(() => {
    expected = """
      Over and Under the Maypole (seed 1)
      Home (steady) against Away (easy), over 2 rounds

      Round 1 of 2, dance 1 (seed 1): Home is Red, and Away is Blue.

      {single_game("--red steady --blue easy --seed 1 --beats 4")}
      Round 1, dance 1: Home 6 as Red, Away 7 as Blue
      Total: Home 6, Away 7

      Round 1 of 2, dance 2 (seed 1): Home is Blue, and Away is Red.

      {single_game("--red easy --blue steady --seed 1 --beats 4")}
      Round 1, dance 2: Home 7 as Blue, Away 6 as Red
      Total: Home 13, Away 13

      Round 2 of 2, dance 1 (seed 2): Home is Red, and Away is Blue.

      {single_game("--red steady --blue easy --seed 2 --beats 4")}
      Round 2, dance 1: Home 3 as Red, Away 4 as Blue
      Total: Home 16, Away 17

      Round 2 of 2, dance 2 (seed 2): Home is Blue, and Away is Red.

      {single_game("--red easy --blue steady --seed 2 --beats 4")}
      Round 1, dance 1: Home 6 as Red, Away 7 as Blue
      Round 1, dance 2: Home 7 as Blue, Away 6 as Red
      Round 2, dance 1: Home 3 as Red, Away 4 as Blue
      Round 2, dance 2: Home 4 as Blue, Away 3 as Red
      Total: Home 20, Away 20
      The match is a draw.

      """
    played = run_command("--red steady --blue easy --seed 1 --beats 4 --match 2", input: "quit\n")
    expect played.exit_code == 0 and played.stdout == expected
    expect Stdin.read_into never called
  })
}

test "anything but a whole number of rounds from 1 up is a wrong option" with scenarios {
  rounds = each("0", "-1", "1.5", "two", "", "9223372036854775808")
  with_tool(() => {
    refused = run_command("--match {rounds}")
    expect refused.exit_code == 2 and refused.stdout == "" and refused.stderr.contains("--match")
  })
}

test "the seed that's printed gives the same match again" with scenarios {
  arguments = "--red easy --blue easy --beats 2 --match 2"
  with_tool(() => {
    first = run_command(arguments)
    seed = first.stdout.lines()[0].trim_prefix("Over and Under the Maypole (seed ").trim_suffix(")")
    expect first.exit_code == 0 and run_command("{arguments} --seed {seed}") == first
  })
}

test "--help describes matches" with scenarios {
  with_tool(() => {
    usage = run_command("--help").stdout
    expect usage.contains("--match N") and usage.contains("with the teams swapped")
  })
}

const match_help = """
  Each dancer holds a ribbon. R3 is Red's ribbon of width 3, and B1 is Blue's of width 1.
  On your beat, swap any two neighbors, of either team, and say who passes over.

  Scoring     A ribbon that passes over a rival scores the rival's width.
  Unraveling  A new crossing is loose. If the pair swaps back with the same ribbon on
              top, both crossings slide apart, and the points are lost.
  Pinning     A crossing is pinned once either of its ribbons makes any other crossing.
              If that pin is unraveled, it comes loose again.
  Resting     A pair that has just swapped can't swap again on the next beat.
  Winning     When the tune ends, the surviving crossings are counted, loose or pinned.
  Match       Each ring is danced twice, with the teams swapped. The higher total wins.

  R1 over B2  swap these two, with R1 on top (or type "r1 b2", or "B2 under R1")
  moves       list your moves, and what each would do
  hint        ask what the sharpest computer would do
  braid       draw the braid so far
  score       show the match's scorecard
  help        show this again
  quit        stop the dance
  """

const match_reminder =
  `Type a move such as "R1 over B2", or moves, hint, braid, score, help or quit.`

test "in a dance, score, help and the reminder know of the match, and cost no beat" with scenarios {
  (line, reply) = each(
    ("score", "Total: Home 0, Away 0"),
    (" SCORE ", "Total: Home 0, Away 0"),
    ("help", match_help),
    ("", match_reminder),
    ("score now", match_reminder),
  )

  with_tool(() => {
    played = run_command("--red human --seed 1 --match 1", input: "r1 b4\n{line}\n")
    prompt = "Your move, Blue (Away).\n"
    expect played.stdout.contains("{prompt}{reply}\n{prompt}\nThe dance stops after 1 of 16 beats.")
  })
}

test "a single game knows nothing of matches, and score is an unknown word in it" with scenarios {
  arguments = "--red easy --seed 1 --beats 2"
  with_tool(() => {
    played = run_command(arguments, input: "score\nb3 r3\n")
    expect played == run_command(arguments, input: "jig\nb3 r3\n")
    expect played.stdout.contains("""
      Your move, Blue.
      Type a move such as "R1 over B2", or moves, hint, braid, help or quit.
      Your move, Blue.
      Blue calls: B3 over R3 scores 3 for Blue.
      """)

    help = match_help.lines().filter(line => not line.lower_ascii().contains("match")).join("\n")
    expect played.stdout.contains("Red (easy) against Blue (human)\n\n{help}\n\nBeat 1 of 2")
    expect run_command(arguments, input: "help\n").stdout.count(help) == 2
  })
}
