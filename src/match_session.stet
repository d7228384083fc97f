// Plays a match on standard input and output, one dance after another.
import io
import ./braid
import ./commands
import ./commentary
import ./game { Beats, Game }
import ./mode { Mode }
import ./scorecard { Scorecard }
import ./session { Player }

// Asks until a blank line is typed. Returns false if the players quit or the input ends.
fn ask_to_go_on(ended: Game, card: Scorecard, edit input: io.Reader) -> Bool {
  // Only a blank line goes on, and only quitting or the end of the input stops the match.
  claim if succeeds {
    if result {
      last io.Reader.read_line returned some(typed) and commands.is_blank(typed)
    } else {
      last io.Reader.read_line returned none or last commands.parse returned some(:quit)
    }
  }

  claim before commands.parse(line, _) { last io.Reader.read_line returned typed and typed == line }
  claim before io.Reader.read_line(_, _) {
    commands.is_blank never returned true and commands.parse never returned some(:quit)
  }

  claim before commentary.braid_with_key(shown) { identical(shown, ended) }
  claim before commentary.totals(shown) { identical(shown, card) }
  claim fails == io.Reader.read_line failed _

  mode = Mode.in_match(card)
  loop {
    Console.print("Press Enter for the next dance.")
    line = input.read_line() else return false
    if commands.is_blank(line) { return true }
    command = commands.parse(line, mode) else continue
    match command {
      :braid => session.print_lines(commentary.braid_with_key(ended))
      :score(_) => session.print_lines(commentary.whole_card(card))
      :help => Console.print(commands.help(mode))
      :quit => return false
      :dance(_) | :moves | :hint => {}
    }
  }
}

// The card has just the dances that were finished, and gives each player the points of their team.
spec fn is_true_record(card: Scorecard) -> Bool {
  dances = session.play.calls
  card.entries.size <= dances.size
    and every at in card.entries.size..dances.size {
      not (dances[at].result is some(dance) and dance.is_over())
    }
    and every at, entry in card.entries {
      dances[at].result is some(dance)
        and dance.is_over()
        and entry.home == dance.weave.score(if at % 2 == 0 { :red } else { :blue })
        and entry.away == dance.weave.score(if at % 2 == 0 { :blue } else { :red })
    }
}

// Every ring that was dealt has been danced to the end both ways, and there was at least one.
spec fn has_finished_round() -> Bool {
  danced = session.play.calls.size
  danced > 0 and danced % 2 == 0 and every session.play returned dance { dance.is_over() }
}

spec fn has_reached(card: Scorecard, points: Int) -> Bool {
  card.home_total >= points or card.away_total >= points
}

// Plays the match that a blank card gives the length and the first seed of.
pub fn play(blank: Scorecard, beats: Beats, home: Player, away: Player, edit input: io.Reader) {
  proved require blank.entries.is_empty()

  spec length = blank.length
  spec first_seed = blank.first_seed

  // A dance's seed, tune and teams depend only on how many dances came before it.
  claim before session.play(seed, tune, red, blue, _, _) {
    danced = session.play.calls.size
    counted = first_seed + danced / 2
    (if length is :over(rounds) { danced < 2 * rounds })
      and seed == (if counted < 1 << 63 { counted } else { counted - (1 << 63) })
      and tune == beats
      and (red, blue) == if danced % 2 == 0 { (home, away) } else { (away, home) }
  }

  claim before commentary.totals(card) { is_true_record(card) }

  // Over rounds, there's a winner or a draw exactly when every dance of every round was finished.
  claim before commentary.match_verdict(outcome) {
    if length is :over(rounds) {
      (outcome != :unfinished)
        == (session.play.calls.size == 2 * rounds
          and every session.play returned dance { dance.is_over() })
    }
  }

  // To some points, it's exactly when a round was finished and the card has a total that high.
  claim before commentary.match_verdict(outcome) {
    if length is :to(points) {
      last commentary.totals(card) returned _
        and (outcome != :unfinished) == (has_finished_round() and has_reached(card, points))
    }
  }

  // No round begins once the points have been reached.
  claim before session.play(_, _, _, _, mode, _) {
    if length is :to(points) and session.play.calls.size % 2 == 0 {
      mode is :in_match(so_far) and is_true_record(so_far) and not has_reached(so_far, points)
    }
  }

  // Whatever ends a match, nobody loses it having had the last move less often than their rival.
  claim before commentary.match_verdict(outcome) {
    if outcome != :unfinished { has_finished_round() }
  }

  claim before commentary.match_verdict(outcome) {
    last commentary.totals(card) returned _ and outcome == card.outcome()
  }

  // Only a person can stop a match, and no dance follows that.
  claim before commentary.match_verdict(outcome) {
    if outcome == :unfinished {
      last session.ask_for_move returned none or last ask_to_go_on returned false
    }
  }

  claim before session.play(_, _, _, _, _, _) {
    ask_to_go_on never returned false and every session.play returned dance { dance.is_over() }
  }

  claim if succeeds { commentary.match_verdict called }
  claim fails == io.Reader.read_line failed _
  claim if home != :human and away != :human { io.Reader.read_line never called }

  // Beyond what could crash a single game, a total could pass the largest Int.
  claim never panics except [
    "deep recursion",
    braid.tiers,
    braid.draw_side,
    braid.draw_tier,
    braid.place_of,
    Scorecard.record,
  ]

  var card = copy blank
  loop {
    invariant card.length == length and card.first_seed == first_seed and not card.is_finished()
    invariant card.entries.size == session.play.calls.size and is_true_record(card)
    invariant every session.play returned dance { dance.is_over() }
    invariant ask_to_go_on never returned false and io.Reader.read_line never failed

    Console.print("\n{commentary.heading(card)}")
    (red, blue) = if card.leg().home == :red { (home, away) } else { (away, home) }
    dance = session.play(card.seed(), beats, red, blue, :in_match(card), edit input)
    if not dance.is_over() { break }
    card.record(dance)
    if card.is_finished() { break }

    Console.print("\n{commentary.card_line(card.entries[card.entries.size - 1])}")
    Console.print(commentary.totals(card))
    if (home == :human or away == :human) and not ask_to_go_on(dance, card, edit input) { break }
  }

  Console.print("")
  session.print_lines(commentary.whole_card(card))
  Console.print(commentary.match_verdict(card.outcome()))
}
