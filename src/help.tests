// Tests of the help and the reminder, which differ between a single game and a match.
import random
import server/scenarios { run_command }
import ./tool { dance, random_line, two_people, with_tool }
import ./wording { match_help, match_reminder, pause, single_help }

test "the rules are shown first whenever a person plays" with scenarios {
  red = each("human", "easy")
  blue = each("human", "easy")
  with_tool(() => {
    opening = run_command("--red {red} --blue {blue} --seed 1").stdout
    expect opening.cut_text("Beat 1 ").0.contains("Each dancer holds a ribbon.")
      == (red == "human" or blue == "human")
  })
}

test "a single game knows nothing of matches, and score is an unknown word in it" with scenarios {
  arguments = "--red easy --seed 1 --beats 2"
  with_tool(() => {
    played = run_command(arguments, input: "score\nb3 r3\n")
    expect played == run_command(arguments, input: "jig\nb3 r3\n")
    expect played.stdout.contains("""
      Your move, Blue.
      Type a move such as "R1 over B2", or moves, hint, braid, help or quit.
      Your move, Blue.
      Blue calls: B3 over R3 scores 3 for Blue.
      """)

    expect played.stdout.contains("Red (easy) against Blue (human)\n\n{single_help}\n\nBeat 1 of 2")
    expect run_command(arguments, input: "help\n").stdout.count(single_help) == 2
  })
}

test "a single game's help says that quit stops the dance" with scenarios {
  with_tool(() => {
    played = run_command(two_people(beats: 2), input: "help\nr1 b4\nquit\n")
    expect played.exit_code == 0 and played.stdout.count("\n{single_help}\n") == 2
    expect played.stdout.contains("\nThe dance stops after 1 of 2 beats.")
    expect played.stdout.ends_with("Red: 4\nBlue: 0\n")
  })
}

test "in a dance, score, help and the reminder know of the match, and cost no beat" with scenarios {
  (line, reply) = each(
    ("score", "Total: Home 0, Away 0"),
    (" SCORE ", "Total: Home 0, Away 0"),
    ("help", match_help),
    ("", match_reminder),
    ("score now", match_reminder),
  )

  with_tool(() => {
    played = run_command("--red human --seed 1 --match 1", input: "r1 b4\n{line}\n")
    prompt = "Your move, Blue (Away).\n"
    expect played.stdout.contains("{prompt}{reply}\n{prompt}\nThe dance stops after 1 of 16 beats.")
  })
}

test "a match's help warns that quit stops it all, at the start, in a dance and between two"
    with scenarios {
  asked = "Your move, Red (Home)."
  with_tool(() => {
    first = dance(1, two_people(beats: 2), "r1 b4\nb3 r2")
    played = run_command(
      "{two_people(beats: 2)} --match 2",
      input: "help\nr1 b4\nb3 r2\n?\n\nr1 b4\nquit\n",
    )
    expect played.exit_code == 0
    expect played.stdout == """
      Over and Under the Maypole (seed 1)
      Home (human) against Away (human), over 2 rounds

      {match_help}

      Round 1 of 2, dance 1 (seed 1): Home is Red, and Away is Blue.

      {first.replace(asked, "{asked}\n{match_help}\n{asked}")}
      Round 1, dance 1: Home 4 as Red, Away 2 as Blue
      Total: Home 4, Away 2
      {pause}
      {match_help}
      {pause}

      Round 1 of 2, dance 2 (seed 1): Home is Blue, and Away is Red.

      {dance(2, two_people(beats: 2), "r1 b4\nquit")}
      Round 1, dance 1: Home 4 as Red, Away 2 as Blue
      Total: Home 4, Away 2
      The match stops unfinished, with no winner.

      """
  })
}

test "wherever quit is typed, it stops just what every help before it said that it would"
    with scenarios {
  players = each("--red human", "--red easy", "--red human --blue easy")
  length = each("", "--match 1", "--match 3", "--to 4", "--to 50")
  var rng = random.new(each(0..4))
  typed = List.filled_by(rng.below(80), _ => "help\n{random_line(edit rng)}\n").join("")
  with_tool(() => {
    played = run_command("{players} {length} --seed 1 --beats 4", input: "{typed}help\nquit\n")
    promises = played.stdout.lines().filter(line => line.starts_with("quit "))
    if played.stdout.ends_with("The match stops unfinished, with no winner.\n") {
      expect Set.of(promises).keys() == ["quit        stop the whole match, with no winner"]
    } else if played.stdout.contains("The dance stops after") {
      expect Set.of(promises).keys() == ["quit        stop the dance"]
    }
  })
}
