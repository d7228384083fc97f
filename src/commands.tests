import ./samples { over }

test "a move can be said three ways, in either case" {
  expect parse(each("R1 over B2", "r1 b2", "B2 UNDER r1", " r1 \t b2 ")) == :dance(over(:r1, :b2))
}

test "a move can be typed just as it's printed" (move: Crossing) {
  expect parse("{move}") == :dance(move)
}

test "a line that's neither a move nor a command isn't guessed at" {
  expect parse(each("", "r1", "r1 r5", "r1 over", "r1 beside b2", "r1 b2 b3", "quit now")) is none
  expect parse([0xff, ' ', 'b', '2']) is none
}

test "a blank line may have any white space, and nothing else" {
  expect is_blank(each("", "  ", "\t \r", "\u{b}", "\u{a0}\u{3000}", "\u{200b}"))
  expect not is_blank(each(".", " next ", "\u{0}"))
  expect not is_blank([' ', 0xff])
}
