// Compares all that a few games print, byte for byte, with transcripts/ and README.md.
import server/scenarios { run_command }
import ./tool { with_tool }

const refused_moves: [u8] = embed "transcripts/refused_moves.txt"
const pulled_pin: [u8] = embed "transcripts/pulled_pin.txt"
const twist_behind_pole: [u8] = embed "transcripts/twist_behind_pole.txt"
const deep_hint: [u8] = embed "transcripts/deep_hint.txt"
const negative_seed: [u8] = embed "transcripts/negative_seed.txt"
const sharp_blue: [u8] = embed "transcripts/sharp_blue.txt"
const readme: [u8] = embed "../README.md"

fn expect_transcript(expected: [u8], arguments: Str, input: Str = "") {
  with_tool(() => {
    played = run_command(arguments, input: input)
    expect played.exit_code == 0 and played.stdout == expected.utf8()
  })
}

test "each refused move gets its reason, and the player is asked again" with scenarios {
  input = "r1 r2\nr1 r1\nr1 r5\nB4 under R1\nb4 r1\nR1 over B4\n R1  UNDER r4 \n"
  expect_transcript(refused_moves, "--red human --seed 1 --beats 2", input)
}

test "the list of moves offers to pull out a pin, and the crossing behind it then unravels"
    with scenarios {
  input = "r1 b4\nr1 r4\nb3 r2\nmoves\nr1 r4\nb2 r3\nr1 b4\n"
  expect_transcript(pulled_pin, "--red human --seed 1 --beats 6", input)
}

test "a twist behind the pole keeps both crossings, and is drawn on both edges" with scenarios {
  input = "r1 b2\nb1 r4\nb2 r1\nbraid\nr2 b3\n"
  expect_transcript(twist_behind_pole, "--red human --seed 1 --beats 4", input)
}

test "a hint that needs all 8 beats is described with its points and pins" with scenarios {
  expect_transcript(deep_hint, "--red human --seed 404", "b2 r3\nr3 r2\nb2 b3\nhint\nquit\n")
}

test "a match from seed -1 plays its second round from seed 0" with scenarios {
  expect_transcript(negative_seed, "--red sharp --blue easy --seed -1 --beats 4 --match 2")
}

test "the sharp computer beats the easy one from seed 5" with scenarios {
  expect_transcript(sharp_blue, "--red easy --blue sharp --seed 5 --beats 6")
}

test "the short game in README.md runs just as it's shown" with scenarios {
  // Its command, the lines to type and what's printed are the only blocks that have fences.
  [_, command, _, typed, _, printed, _] = readme.utf8_lossy().split_text("```").list() else {
    panic("README.md should have three fenced blocks")
  }

  arguments = command.trim_prefix("sh\ntmp/main ").trim()
  expect_transcript(printed.trim_prefix("text\n"), arguments, typed.trim_prefix("text\n"))
}
