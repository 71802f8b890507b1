// A player's rounds, added up for each level of confidence.
import ./scoring { Level, Round }

// `clear_hits` leaves out the hits that landed exactly on a bound.
pub data Tally { rounds: Size = 0, hits: Size = 0, clear_hits: Size = 0 }
  where clear_hits <= hits <= rounds

pub type Record {
  tallies: [Tally; Level.all.size] = [Tally {}; Level.all.size],
  pub readonly points: Int = 0,
}

pub fn Record.new() -> Record { Record {} }

pub fn Record.of(rounds: [Round]) -> Record {
  claim every level: Level {
    result.tally(level).rounds == rounds.count(round => round.level == level)
      and result.tally(level).hits == rounds.count(round => round.level == level and round.is_hit())
  }

  var record = Record {}
  for round in rounds { record.add(round) }
  record
}

pub fn Record.tally(self, level: Level) -> Tally { @tallies[Int(level)] }

pub fn Record.round_count(self) -> Int { @tallies.sum(tally => tally.rounds) }

pub fn Record.hits(self) -> Int { @tallies.sum(tally => tally.hits) }

pub fn Record.clear_hits(self) -> Int { @tallies.sum(tally => tally.clear_hits) }

// Returns the hits that a perfectly calibrated player would average in the same rounds.
pub fn Record.expected_hits(self) -> F64 {
  F64(Level.all.sum(level => level.percent * @tally(level).rounds)) / 100.0
}

pub fn Record.add(edit self, round: Round) {
  claim @points == old @points + round.points()
  claim @round_count() == (old self).round_count() + 1

  before = @tally(round.level)
  is_clear_hit = round.range.low < round.truth < round.range.high
  @tallies[Int(round.level)] = Tally {
    rounds: before.rounds + 1,
    hits: before.hits + if round.is_hit() { 1 } else { 0 },
    clear_hits: before.clear_hits + if is_clear_hit { 1 } else { 0 },
  }

  @points += round.points()
}

// Returns the mean points for a round, to the nearest point, or none if there are no rounds.
pub fn Record.average_points(self) -> Int? {
  if @round_count() == 0 { none } else { @points.mul_div(1, @round_count(), :half_even) }
}

// Returns the share of rounds that were hits, from 0 to 1, or none if there are no rounds.
pub fn Tally.hit_rate(self) -> F64? {
  if @rounds == 0 { none } else { F64(@hits) / F64(@rounds) }
}
