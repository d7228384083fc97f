// Works out what two people should be told, from the rules in README.md. It knows the dancers only
// by their names, and shares no code with the game, so that one slip can't be in both.

data Pass { top: Text, bottom: Text }

fn Pass.words(self) -> Text { "{@top} over {@bottom}" }

fn Pass.team(self) -> Text {
  if @top[0] == 'R' { "Red" } else { "Blue" }
}

fn Pass.points(self) -> Int {
  if @top[0] == @bottom[0] { 0 } else { Int(@bottom[1] - '0') }
}

fn Pass.shares_ribbon(self, other: Pass) -> Bool {
  other.words().contains(@top) or other.words().contains(@bottom)
}

fn loose_in(passes: [Pass]) -> List<Pass> {
  var loose = List<Pass>()
  for pass in passes {
    loose = loose.filter(earlier => not earlier.shares_ribbon(pass)) + [pass]
  }

  loose
}

// Returns the passes that survive this one, and what's said about it.
fn outcome(passes: [Pass], pass: Pass) -> (List<Pass>, Text) {
  var kept = copy passes, said = pass.words()
  unravels = loose_in(passes).has(pass)
  if unravels {
    _ = kept.remove(kept.find_last_where(earlier => earlier == pass) else panic("it's loose"))
  }

  touched = loose_in(kept).filter(other => other.shares_ribbon(pass))
  named = touched.map(other => other.words()).join(" and ")

  if unravels {
    said += " again: the two crossings slide apart!"
    if pass.points() > 0 { said += " {pass.team()} loses {pass.points()}." }
    if named != "" { said += " That loosens {named}." }
    return (kept, said)
  }

  said += if pass.points() > 0 {
    " scores {pass.points()} for {pass.team()}"
  } else {
    " scores nothing"
  }

  if named != "" { said += ", and pins {named}" }
  (kept + [pass], "{said}.")
}

pub type Referee {
  dancers: List<Text>,
  beats: Int,
  called: List<Pass> = [],
  kept: List<Pass> = [],
  pub readonly typed: Text = "",
  pub readonly expected: List<Text> = [],
}

pub fn Referee.new(dancers: Str, beats: Int) -> Referee {
  var referee = Referee { dancers: dancers.words().map(name => copy name), beats }
  referee.begin_beat()
  referee
}

fn Referee.score(self, team: Str) -> Int {
  @kept.filter(pass => pass.team() == team).sum(pass => pass.points())
}

fn Referee.caller(self) -> Text {
  if @called.size % 2 == 0 { "Red" } else { "Blue" }
}

fn Referee.pass_at(self, place: Int, is_left_over: Bool) -> Pass {
  left = @dancers[place]
  right = @dancers[(place + 1) % 8]
  if is_left_over { Pass { top: left, bottom: right } } else { Pass { top: right, bottom: left } }
}

fn Referee.is_resting(self, pass: Pass) -> Bool {
  @called.last() is some(last)
    and last.words().contains(pass.top)
    and last.words().contains(pass.bottom)
}

fn Referee.board(self) -> List<Text> {
  loose = loose_in(@kept)
  var panel: List<Text> = [if loose.is_empty() { "Nothing is loose." } else { "Loose:" }]
  for pass in loose {
    points = if pass.points() > 0 { "{pass.team()} {pass.points()}" } else { "no points" }
    panel.push("  {pass.words()}: {points}")
  }

  if @called.last() is some(last) { panel.push("Resting: {last.top} with {last.bottom}") }
  panel.grow_to(7, "")
  [a, b, c, d, e, f, g, h] = @dancers else panic("there are eight dancers")
  lines = [
    "Beat {@called.size + 1} of {@beats}: Red {@score("Red")}, Blue {@score("Blue")}",
    "      {a} --- {b}          {panel[0]}",
    "    /           \\        {panel[1]}",
    "  {h}      *      {c}      {panel[2]}",
    "   |     /|\\     |       {panel[3]}",
    "  {g}      |      {d}      {panel[4]}",
    "    \\           /        {panel[5]}",
    "      {f} --- {e}          {panel[6]}",
  ]

  lines.map(line => copy line.trim_end())
}

// The board is shown, and the player asks for the list of moves.
fn Referee.begin_beat(edit self) {
  @expected.append(@board())
  @expected.push("Your move, {@caller()}.")
  @typed += "moves\n"
  for place in 0..8 {
    for is_left_over in [true, false] {
      pass = @pass_at(place, is_left_over)
      if not @is_resting(pass) { @expected.push("  {outcome(@kept, pass).1}") }
    }
  }

  @expected.push("Your move, {@caller()}.")
}

// The player types a swap of the dancer at this place with the next one, if the tune is playing.
pub fn Referee.try_swap(edit self, place: Int, is_left_over: Bool) {
  if @called.size == @beats { return }
  pass = @pass_at(place, is_left_over)
  @typed += "{pass.words()}\n"
  if @is_resting(pass) {
    @expected.push(
      "{pass.top} and {pass.bottom} have only just swapped, so they can't swap again on this beat."
    )
    @expected.push("Your move, {@caller()}.")
    return
  }

  (kept, said) = outcome(@kept, pass)
  @expected.append(["{@caller()} calls: {said}", ""])
  @kept = kept
  @called.push(pass)
  @dancers.swap(place, (place + 1) % 8)
  if @called.size < @beats { @begin_beat() }
}

// The heading of the ending, and its verdict if it has one, supposing that the input stops here.
pub fn Referee.ending(self) -> (Text, Text?) {
  if @called.size < @beats {
    return ("The dance stops after {@called.size} of {@beats} beats. The braid so far:", none)
  }

  lead = @score("Red") - @score("Blue")
  verdict = if lead > 0 {
    "Red wins by {lead}."
  } else if lead < 0 {
    "Blue wins by {-lead}."
  } else {
    "It's a draw."
  }

  ("The tune ends. The surviving braid, from the top of the pole:", verdict)
}
