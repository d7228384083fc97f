// Tests of the command line: the defaults, the seed, wrong options and --help.
import server/scenarios { run_command }
import ./tool { printed_seed, with_tool }

test "with no options, a person plays Blue against the steady computer for 16 beats"
    with scenarios {
  with_tool(() => {
    expect run_command("--seed 2") == run_command("--seed 2 --red steady --blue human --beats 16")
  })
}

test "the seed that's printed deals the same ring again" with scenarios {
  with_tool(() => {
    first = run_command("")
    seed = printed_seed(first.stdout)
    expect first.exit_code == 0
    expect run_command("--seed {seed}") == first
  })
}

test "the seed that's printed gives the same match again" with scenarios {
  arguments = "--red easy --blue easy --beats 2 --match 2"
  with_tool(() => {
    first = run_command(arguments)
    seed = printed_seed(first.stdout)
    expect first.exit_code == 0 and run_command("{arguments} --seed {seed}") == first
  })
}

test "without --seed, each game gets a fresh seed" with scenarios {
  with_tool(() => {
    expect run_command("").stdout.lines()[0] != run_command("").stdout.lines()[0]
  })
}

test "a wrong option exits with 2, before any dancing" with scenarios {
  arguments = each("--red clever", "--blue", "--green easy", "--seed x", "--beats 2.0", "sharp")
  with_tool(() => {
    refused = run_command(arguments)
    expect refused.exit_code == 2 and refused.stdout == "" and refused.stderr != ""
  })
}

test "an unknown player is reported with the option that gave it" with scenarios {
  with_tool(() => {
    refused = run_command("--red clever")
    expect refused.exit_code == 2 and refused.stderr.contains("--red")
  })
}

test "a tune has to give both teams as many moves" with scenarios {
  beats = each(0, 3, -2)
  with_tool(() => {
    refused = run_command("--beats {beats}")
    expect refused.exit_code == 2
      and refused.stdout == ""
      and refused.stderr.contains("must be even")
  })
}

test "--match is a wrong option with anything but a whole number from 1 up" with scenarios {
  rounds = each("0", "-1", "1.5", "two", "", "9223372036854775808")
  with_tool(() => {
    refused = run_command("--match {rounds}")
    expect refused.exit_code == 2 and refused.stdout == "" and refused.stderr.contains("--match")
  })
}

test "--to is a wrong option with --match, or with anything but a whole number from 1 up"
    with scenarios {
  points = each("0", "-1", "1.5", "fifty", "", "9223372036854775808")
  arguments = each("--to {points}", "--to 50 --match 3", "--match 3 --to 50")
  with_tool(() => {
    refused = run_command(arguments)
    expect refused.exit_code == 2 and refused.stdout == "" and refused.stderr.contains("--to")
  })
}

test "--help describes matches" with scenarios {
  with_tool(() => {
    usage = run_command("--help").stdout
    expect usage.contains("--match N") and usage.contains("with the teams swapped")
  })
}

test "--help describes matches to a number of points" with scenarios {
  with_tool(() => {
    usage = run_command("--help").stdout
    expect usage.contains("--to N") and usage.contains("play a match to N points")
  })
}
