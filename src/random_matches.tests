// Types random lines into matches, and compares all that's printed with the match referee's answer.
import random
import server/scenarios { run_command }
import ./match_referee { Terms, expected_output }
import ./tool { random_line, with_tool }
import ./wording { match_help }

// What a match prints after its two opening lines.
fn play_match(terms: Terms, typed: [Text]) -> Text {
  option = match terms.limit {
    :rounds(rounds) => "--match {rounds}"
    :points(points) => "--to {points}"
  }

  played = run_command(
    "--red {terms.home} --blue {terms.away} --seed {terms.seed} --beats {terms.beats} {option}",
    input: typed.map(line => "{line}\n").join(""),
  )

  expect played.exit_code == 0
  played.stdout.split('\n').list()[2..].join("\n")
}

fn expect_same_as_referee(terms: Terms, typed: [Text]) {
  rules = if terms.home == "human" or terms.away == "human" { "\n{match_help}\n" } else { "" }
  expect play_match(terms, typed) == rules + expected_output(terms, typed)
}

test "whatever is typed, a match is the single games that its seeds, players and moves give"
    with scenarios {
  (home, away) = each(("human", "human"), ("human", "easy"), ("steady", "human"), ("easy", "sharp"))
  seed = each(-2, 5, 404, Int.max_value() - 1, Int.min_value())
  rounds = each(1, 3)
  var rng = random.new(seed + i128(rounds) + home.size * away.size)
  typed = List.filled_by(rng.below(400), _ => random_line(edit rng))
  with_tool(() => {
    expect_same_as_referee(Terms { home, away, seed, beats: 4, limit: :rounds(rounds) }, typed)
  })
}

test "whatever is typed, a match to some points is the referee's, and is --match's for its rounds"
    with scenarios {
  (home, away) = each(("human", "human"), ("human", "easy"), ("steady", "human"), ("easy", "sharp"))
  seed = each(-2, 404, Int.max_value() - 1)
  points = each(1, 7, 20)
  var rng = random.new(seed + i128(points) + home.size * away.size)
  typed = List.filled_by(rng.below(400), _ => random_line(edit rng))
  terms = Terms { home, away, seed, beats: 4, limit: :points(points) }
  with_tool(() => {
    expect_same_as_referee(terms, typed)

    // The match over rounds gets one to spare if this one was stopped.
    played = play_match(terms, typed)
    rounds = played.count(", dance 1 (seed ") + played.count("The match stops")
    over_rounds = play_match(Terms { ..terms, limit: :rounds(rounds) }, typed)
    expect played == over_rounds.replace(" of {rounds}, dance", ", dance")
  })
}
