import ./samples { over }

const card = Scorecard(:over(1), 1)

fn expect_in_both_modes(line: [u8], command: Command?) {
  expect parse(line, :single_game) == command and parse(line, :in_match(card)) == command
}

test "a move can be said three ways, in either case" {
  line = each("R1 over B2", "r1 b2", "B2 UNDER r1", " r1 \t b2 ")
  expect_in_both_modes(line, :dance(over(:r1, :b2)))
}

test "a move can be typed just as it's printed" (move: Crossing) {
  expect_in_both_modes("{move}", :dance(move))
}

test "a line that's neither a move nor a command isn't guessed at" {
  line = each("", "r1", "r1 r5", "r1 over", "r1 beside b2", "r1 b2 b3", "quit now")
  expect_in_both_modes(line, none)
  expect_in_both_modes([0xff, ' ', 'b', '2'], none)
}

test "score is a command only in a match" {
  expect parse("score", :in_match(card)) == :score(card)
  expect parse("score", :single_game) is none
}

test "a blank line may have any white space, and nothing else" {
  expect is_blank(each("", "  ", "\t \r", "\u{b}", "\u{a0}\u{3000}", "\u{200b}"))
  expect not is_blank(each(".", " next ", "\u{0}"))
  expect not is_blank([' ', 0xff])
}
