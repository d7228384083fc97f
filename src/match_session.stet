// Plays a match on standard input and output, one dance after another.
import io
import ./commentary
import ./game { Beats }
import ./scorecard { Rounds, Scorecard }
import ./session { Player }

pub fn play(
  rounds: Rounds,
  first_seed: Int,
  beats: Beats,
  home: Player,
  away: Player,
  edit input: io.Reader,
) {
  var card = Scorecard(rounds, first_seed)
  loop {
    Console.print("\n{commentary.heading(card)}")
    (red, blue) = if card.leg().home == :red { (home, away) } else { (away, home) }
    dance = session.play(card.seed(), beats, red, blue, card, edit input)
    if not dance.is_over() { break }
    card.record(dance)
    if card.is_finished() { break }

    Console.print("\n{commentary.card_line(card.entries[card.entries.size - 1])}")
    Console.print(commentary.totals(card))
  }

  Console.print("")
  session.print_card(card)
  Console.print(commentary.match_verdict(card.outcome()))
}
