// Plays a match on standard input and output, one dance after another.
import io
import ./commands
import ./commentary
import ./game { Beats, Game }
import ./scorecard { Rounds, Scorecard }
import ./session { Player }

// Asks until a blank line is typed. Returns false if the players quit or the input ends.
fn ask_to_go_on(ended: Game, card: Scorecard, edit input: io.Reader) -> Bool {
  loop {
    Console.print("Press Enter for the next dance.")
    line = input.read_line() else return false
    if commands.is_blank(line) { return true }
    command = commands.parse(line) else continue
    match command {
      :braid => session.print_lines(commentary.braid_with_key(ended))
      :score => session.print_card(card)
      :help => Console.print(commands.help(is_match: true))
      :quit => return false
      :dance(_) | :moves | :hint => {}
    }
  }
}

pub fn play(
  rounds: Rounds,
  first_seed: Int,
  beats: Beats,
  home: Player,
  away: Player,
  edit input: io.Reader,
) {
  var card = Scorecard(rounds, first_seed)
  loop {
    Console.print("\n{commentary.heading(card)}")
    (red, blue) = if card.leg().home == :red { (home, away) } else { (away, home) }
    dance = session.play(card.seed(), beats, red, blue, card, edit input)
    if not dance.is_over() { break }
    card.record(dance)
    if card.is_finished() { break }

    Console.print("\n{commentary.card_line(card.entries[card.entries.size - 1])}")
    Console.print(commentary.totals(card))
    if (home == :human or away == :human) and not ask_to_go_on(dance, card, edit input) { break }
  }

  Console.print("")
  session.print_card(card)
  Console.print(commentary.match_verdict(card.outcome()))
}
