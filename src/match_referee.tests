// Works out what a match should print, from the rules in README.md and from what single games
// print. It shares no code with the match, and counts the points from each printed braid.
import server/scenarios { run_command }
import ./wording { match_help, pause }

pub type Limit = rounds(Int) | points(Int)
pub data Terms { home: Text, away: Text, seed: Int, beats: Int, limit: Limit }

// Adds up the crossings that are listed beside a braid, for the team with this initial.
fn points_in(braid: Str, initial: u8) -> Int {
  braid.lines().sum(line => {
    (before, some(after)) = line.cut_text(" over ") else return 0
    if before[before.size - 2] == initial and after[0] != initial { Int(after[1] - '0') } else { 0 }
  })
}

type Referee {
  terms: Terms,
  typed: List<Text>,  // the lines that haven't been read yet
  lines: Text = "",   // the card's line for each finished dance
  home_points: Int = 0,
  away_points: Int = 0,
  output: Text = "",
}

fn Referee.read_line(edit self) -> Text? {
  if @typed.is_empty() { none } else { @typed.remove(0) }
}

fn Referee.totals(self) -> Text { "Total: Home {@home_points}, Away {@away_points}\n" }

// Plays the single game on the lines that are left. Returns its braid, unless it was stopped.
fn Referee.dance(edit self, seed: Int, is_home_red: Bool) -> Text? {
  (red, blue) = if is_home_red { (@terms.home, @terms.away) } else { (@terms.away, @terms.home) }
  arguments = "--red {red} --blue {blue} --seed {seed} --beats {@terms.beats}"
  single = run_command(arguments, input: @typed.map(line => "{line}\n").join("")).stdout
  played = "Beat 1 " + (single.cut_text("Beat 1 ").1 else panic("no board"))
  pieces = played.split_text("Your move, ").list()
  @output += pieces[0]
  for piece in pieces[1..] {
    (team, some(reply)) = piece.cut_text(".\n") else panic("a prompt is a whole line")
    @output += "Your move, {team} ({if (team == "Red") == is_home_red { "Home" } else { "Away" }}).\n"
    @output += match @read_line() else "quit" {
      "score" => @lines + @totals()
      "help" => "{match_help}\n"
      else => reply.replace("braid, help", "braid, score, help")
    }
  }

  ending = try played.cut_text("from the top of the pole:\n").1
  ending.lines()[..ending.lines().size - 1].join("\n")
}

fn Referee.goes_on(edit self, braid: Str) -> Bool {
  loop {
    @output += "{pause}\n"
    match @read_line() else "quit" {
      "" | " \t" => return true
      "quit" => return false
      "braid" => @output += "{braid}\n"
      "score" => @output += @lines + @totals()
      "help" => @output += "{match_help}\n"
      else => {}
    }
  }
}

fn Referee.is_last_round(self, round: Int) -> Bool {
  match @terms.limit {
    :rounds(rounds) => round == rounds
    :points(points) => @home_points >= points or @away_points >= points
  }
}

// Plays the dances, and returns the verdict.
fn Referee.play(edit self) -> Text {
  stopped = "The match stops unfinished, with no winner."
  has_person = @terms.home == "human" or @terms.away == "human"
  out_of = if @terms.limit is :rounds(rounds) { " of {rounds}" } else { "" }
  var seed = @terms.seed, round = 1
  loop {
    for (number, home_team, away_team) in [(1, "Red", "Blue"), (2, "Blue", "Red")] {
      @output += "\nRound {round}{out_of}, dance {number} (seed {seed}): "
      @output += "Home is {home_team}, and Away is {away_team}.\n\n"
      braid = @dance(seed, number == 1) else return stopped
      (home, away) = (points_in(braid, home_team[0]), points_in(braid, away_team[0]))
      line =
        "Round {round}, dance {number}: Home {home} as {home_team}, Away {away} as {away_team}\n"
      @lines += line
      @home_points += home
      @away_points += away
      if number == 2 and @is_last_round(round) { return @verdict() }
      @output += "\n{line}{@totals()}"
      if has_person and not @goes_on(braid) { return stopped }
    }

    seed = seed.checked_add(1) else 0
    round += 1
  }
}

fn Referee.verdict(self) -> Text {
  lead = @home_points - @away_points
  if lead == 0 { return "The match is a draw." }
  "{if lead > 0 { "Home" } else { "Away" }} wins the match by {lead.abs()}."
}

// All that's printed after the opening lines and the rules.
pub fn expected_output(terms: Terms, typed: [Text]) -> Text {
  var referee = Referee { terms, typed }
  verdict = referee.play()
  "{referee.output}\n{referee.lines}{referee.totals()}{verdict}\n"
}
