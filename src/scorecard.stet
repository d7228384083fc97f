// The rules of a match: which dance comes next, what each player has scored, and who wins.
import ./game { Game }
import ./ribbons { Team }

pub type Rounds = Int where it >= 1, "must be a whole number from 1 up"
pub type Points = Int where it >= 1, "must be a whole number from 1 up"

// A match is played over a number of rounds, or to a number of points.
pub type Length = over(Rounds) | to(Points)

// The two players of a match, who keep these names when they change teams.
pub table Side | title: Str {
  home         | "Home"
  away         | "Away"
}

// The two dances of a round, and the team that each player has in them.
pub table Leg | number: Int | home: Team | away: Team {
  first       | 1           | :red       | :blue
  second      | 2           | :blue      | :red
}

pub fn Leg.side_of(self, team: Team) -> Side {
  if team == @home { :home } else { :away }
}

// A finished dance, with each player's points.
pub data Entry { round: Int, leg: Leg, home: Int, away: Int }

pub type Outcome = unfinished | draw | win(Side, Int)

// The totals are kept as it goes, so that a long match doesn't add up the card after every dance.
pub type Scorecard {
  pub readonly length: Length,
  pub readonly first_seed: Int,
  pub readonly entries: List<Entry>,
  pub readonly home_total: Int,
  pub readonly away_total: Int,
}
  claim @home_total == @entries.sum(entry => entry.home)
  claim @away_total == @entries.sum(entry => entry.away)
  claim @home_total >= 0 and @away_total >= 0

  // Each round has its first dance and then its second, and there's none after the last round.
  claim if @length is :over(rounds) { @entries.size <= 2 * rounds }
  claim every at, entry in @entries {
    entry.round == at / 2 + 1 and (entry.leg == :first) == (at % 2 == 0)
  }

pub fn Scorecard.new(length: Length, first_seed: Int) -> Scorecard {
  claim result.length == length and result.first_seed == first_seed and result.entries.is_empty()

  Scorecard { length, first_seed, entries: [], home_total: 0, away_total: 0 }
}

// Reaching the points in a round's first dance doesn't finish a match, since only one player has
// had the last move on that ring.
pub fn Scorecard.is_finished(self) -> Bool {
  claim result == match @length {
    :over(rounds) => @entries.size == 2 * rounds
    :to(points) => @entries.size % 2 == 0 and (@home_total >= points or @away_total >= points)
  }

  match @length {
    :over(rounds) => @entries.size / 2 == rounds
    :to(points) => @leg() == :first and max(@home_total, @away_total) >= points
  }
}

// The round, leg and seed are those of the first dance that isn't on the card.
pub fn Scorecard.round(self) -> Int { @entries.size / 2 + 1 }

pub fn Scorecard.leg(self) -> Leg {
  if @entries.size % 2 == 0 { :first } else { :second }
}

// Each round has the next seed, and after the largest comes 0.
pub fn Scorecard.seed(self) -> Int {
  spec counted = @first_seed + @entries.size / 2
  claim result == if counted < 1 << 63 { counted } else { counted - (1 << 63) }

  rounds_played = @round() - 1
  last_to_fit = Int.max_value() - rounds_played
  if @first_seed <= last_to_fit {
    @first_seed + rounds_played
  } else {
    @first_seed - last_to_fit - 1
  }
}

pub fn Scorecard.record(edit self, dance: Game) {
  proved require dance.is_over() and not @is_finished()

  claim @length == old @length and @first_seed == old @first_seed

  // Home gets Red's points in a round's first dance, and Blue's in its second.
  spec at = (old @entries).size
  claim @entries.size == at + 1 and @entries[..at] == old @entries
  claim @entries[at].home == dance.weave.score(if at % 2 == 0 { :red } else { :blue })
  claim @entries[at].away == dance.weave.score(if at % 2 == 0 { :blue } else { :red })

  leg = @leg()
  home = dance.weave.score(leg.home)
  away = dance.weave.score(leg.away)
  @entries.push(Entry { round: @round(), leg, home, away })
  @home_total += home
  @away_total += away
}

pub fn Scorecard.outcome(self) -> Outcome {
  claim (result == :unfinished) == not @is_finished()
  claim match result {
    :unfinished => true
    :draw => @home_total == @away_total
    :win(:home, margin) => margin > 0 and @home_total == @away_total + margin
    :win(:away, margin) => margin > 0 and @away_total == @home_total + margin
  }

  if not @is_finished() { return :unfinished }
  lead = @home_total - @away_total
  if lead > 0 { :win(:home, lead) } else if lead < 0 { :win(:away, -lead) } else { :draw }
}
