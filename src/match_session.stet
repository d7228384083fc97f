// Plays a match on standard input and output, one dance after another.
import io
import ./commands
import ./commentary
import ./game { Beats, Game }
import ./mode { Mode }
import ./scorecard { Length, Scorecard }
import ./session { Player }

// Plays a match from a blank card, which gives its length and its first seed.
pub fn play(blank: Scorecard, beats: Beats, home: Player, away: Player, edit input: io.Reader) {
  proved require blank.entries.is_empty()

  // What a dance gets: a seed, a tune and teams that depend only on how many came before it.
  claim before session.play(seed, tune, red, blue, _, _) {
    seed == next_seed(blank.first_seed) and tune == beats and (red, blue) == next_teams(home, away)
  }

  // When the match ends: as soon as it's complete or somebody stops it. Only a complete one has a
  // winner or is a draw.
  claim if succeeds { commentary.match_verdict called }
  claim before session.play(_, _, _, _, mode, _) {
    is_due_a_dance(blank.length, mode) and nobody_has_stopped()
  }

  claim before commentary.match_verdict(outcome) {
    last commentary.totals(card) returned _
      and (outcome != :unfinished) == is_complete(blank.length, card)
      and if outcome == :unfinished { was_just_stopped() }
  }

  // Who wins: whoever a true card says. Nobody loses having had the last move less often.
  claim before commentary.totals(card) { is_true_record(card) }
  claim before commentary.match_verdict(outcome) {
    last commentary.totals(card) returned _
      and outcome == card.outcome()
      and if outcome != :unfinished { has_finished_round() }
  }

  // Only reading can fail, and two computers never read.
  claim fails == io.Reader.read_line failed _
  claim if home != :human and away != :human { io.Reader.read_line never called }

  var card = copy blank
  loop {
    invariant card.length == blank.length and card.first_seed == blank.first_seed
    invariant card.entries.size == session.play.calls.size and is_true_record(card)
    invariant not card.is_finished() and nobody_has_stopped() and io.Reader.read_line never failed

    Console.print("\n{commentary.heading(card)}")
    (red, blue) = if card.leg().home == :red { (home, away) } else { (away, home) }
    dance = session.play(card.seed(), beats, red, blue, :in_match(card), edit input)
    if not dance.is_over() { break }
    card.record(dance)
    if card.is_finished() { break }

    Console.print("\n{commentary.card_line(card.entries[card.entries.size - 1])}")
    Console.print(commentary.totals(card))
    if (home == :human or away == :human) and not ask_to_go_on(dance, card, edit input) { break }
  }

  Console.print("")
  session.print_lines(commentary.whole_card(card))
  Console.print(commentary.match_verdict(card.outcome()))
}

// Asks until a blank line is typed. Returns false if the players quit or the input ends.
fn ask_to_go_on(ended: Game, card: Scorecard, edit input: io.Reader) -> Bool {
  // Only a blank line goes on, and only quitting or the end of the input stops the match.
  claim if succeeds {
    if result {
      last io.Reader.read_line returned some(typed) and commands.is_blank(typed)
    } else {
      last io.Reader.read_line returned none or last commands.parse returned some(:quit)
    }
  }

  claim before commands.parse(line, _) { last io.Reader.read_line returned typed and typed == line }
  claim before io.Reader.read_line(_, _) {
    commands.is_blank never returned true and commands.parse never returned some(:quit)
  }

  claim before commentary.braid_with_key(shown) { identical(shown, ended) }
  claim before commentary.totals(shown) { identical(shown, card) }
  claim fails == io.Reader.read_line failed _

  mode = Mode.in_match(card)
  loop {
    Console.print("Press Enter for the next dance.")
    line = input.read_line() else return false
    if commands.is_blank(line) { return true }
    command = commands.parse(line, mode) else continue
    match command {
      :braid => session.print_lines(commentary.braid_with_key(ended))
      :score(_) => session.print_lines(commentary.whole_card(card))
      :help => Console.print(commands.help(mode))
      :quit => return false
      :dance(_) | :moves | :hint => {}
    }
  }
}

// The rest of this file defines the terms of `play`'s claims. They go by the dances that were
// really played, which are the calls of `session.play`, and not by the card's own count.

// Each round has the next seed, and after the largest comes 0.
spec fn next_seed(first_seed: Int) -> Int {
  counted = first_seed + session.play.calls.size / 2
  if counted < 1 << 63 { counted } else { counted - (1 << 63) }
}

// Who is Red and who is Blue in the next dance.
spec fn next_teams(home: Player, away: Player) -> (Player, Player) {
  if session.play.calls.size % 2 == 0 { (home, away) } else { (away, home) }
}

// There's no dance after the last round, and no round begins once the points have been reached.
spec fn is_due_a_dance(length: Length, mode: Mode) -> Bool {
  danced = session.play.calls.size
  match length {
    :over(rounds) => danced < 2 * rounds
    :to(points) => danced % 2 == 1
      or (mode is :in_match(card) and is_true_record(card) and not has_reached(card, points))
  }
}

// Every dance of every round was finished, or a round was finished with a total that's high enough.
spec fn is_complete(length: Length, card: Scorecard) -> Bool {
  has_finished_round() and match length {
    :over(rounds) => session.play.calls.size == 2 * rounds
    :to(points) => has_reached(card, points)
  }
}

// Every ring that was dealt has been danced to the end both ways, and there was at least one.
spec fn has_finished_round() -> Bool {
  danced = session.play.calls.size
  danced > 0 and danced % 2 == 0 and every session.play returned dance { dance.is_over() }
}

spec fn has_reached(card: Scorecard, points: Int) -> Bool {
  card.home_total >= points or card.away_total >= points
}

spec fn nobody_has_stopped() -> Bool {
  ask_to_go_on never returned false and every session.play returned dance { dance.is_over() }
}

// A person quit, or the input ended, in a dance or between two.
spec fn was_just_stopped() -> Bool {
  last session.ask_for_move returned none or last ask_to_go_on returned false
}

// The card has just the dances that were finished, and gives each player the points of their team.
spec fn is_true_record(card: Scorecard) -> Bool {
  dances = session.play.calls
  card.entries.size <= dances.size
    and every at in card.entries.size..dances.size {
      not (dances[at].result is some(dance) and dance.is_over())
    }
    and every at, entry in card.entries {
      dances[at].result is some(dance)
        and dance.is_over()
        and entry.home == dance.weave.score(if at % 2 == 0 { :red } else { :blue })
        and entry.away == dance.weave.score(if at % 2 == 0 { :blue } else { :red })
    }
}
