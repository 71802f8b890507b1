// A player's rounds, added up for each level of confidence. Only the latest are kept one by one,
// since the screen's library copies the record at every key.
import ./lean { Lean }
import ./scoring { Level, Round }
import ./summary { Summary }

pub const recent_rounds = 50

// `clear_hits` leaves out the hits that landed exactly on a bound.
pub data Tally { rounds: Size = 0, hits: Size = 0, clear_hits: Size = 0 }
  where clear_hits <= hits <= rounds

// `rounds` is there for the claims alone, and takes no room.
pub type Record {
  tallies: [Tally; Level.all.size] = [Tally {}; Level.all.size],
  pub readonly points: Int = 0,
  pub readonly recent: List<Round> = [],
  pub readonly earlier: Summary = Summary {},
  pub readonly low_lean: Lean = Lean.new(),
  pub readonly high_lean: Lean = Lean.new(),
  pub readonly rounds: ProofOnly<List<Round>> = proof_only([]),
}
  // Each level's figures are those of its rounds.
  claim every level: Level {
    @tallies[Int(level)].rounds == @rounds.count(round => round.level == level)
      and @tallies[Int(level)].hits == @rounds.count(round => round.level == level and holds(round))
      and @tallies[Int(level)].clear_hits
        == @rounds.count(round => round.level == level and holds_clearly(round))
  }

  // So are the totals.
  claim @tallies.sum(tally => tally.rounds) == @rounds.size
  claim @tallies.sum(tally => tally.hits) == @rounds.count(round => holds(round))
  claim @tallies.sum(tally => tally.clear_hits) == @rounds.count(round => holds_clearly(round))
  claim @points == @rounds.sum(round => round.points())

  // The recent rounds are the last 50, in order, and every other one is among the earlier ones.
  claim @recent.size == min(@rounds.size, 50) and @recent == @rounds[@rounds.size - @recent.size..]
  claim @earlier.sums_up(@rounds[..@rounds.size - @recent.size])

  // The evidence for each way has weighed every round, once and in order.
  claim identical(@low_lean, lean.of(:too_low, @rounds))
  claim identical(@high_lean, lean.of(:too_high, @rounds))

// These say what a hit and a clear hit are, apart from the code that counts them.
pub spec fn holds(round: Round) -> Bool { round.range.low <= round.truth <= round.range.high }

pub spec fn holds_clearly(round: Round) -> Bool {
  holds(round) and round.truth != round.range.low and round.truth != round.range.high
}

pub fn Record.new() -> Record {
  claim result.rounds.is_empty()

  Record {}
}

pub fn Record.of(rounds: [Round]) -> Record {
  claim result.rounds == rounds
  claim every level: Level {
    result.tally(level).rounds == rounds.count(round => round.level == level)
      and result.tally(level).hits == rounds.count(round => round.level == level and round.is_hit())
  }

  var record = Record {}
  for at, round in rounds {
    invariant record.rounds == rounds[..at]

    record.add(round)
  }

  record
}

// Returns a record of just the last 50 rounds, or of all of them if there are fewer.
pub fn Record.last_50(self) -> Record {
  claim result.rounds == @rounds[max(@rounds.size - 50, 0)..]

  // These are the rounds that the aim's page shows.
  claim result.rounds == @recent

  Record.of(@recent)
}

pub fn Record.tally(self, level: Level) -> Tally {
  claim result.rounds == @rounds.count(round => round.level == level)
  claim result.hits == @rounds.count(round => round.level == level and holds(round))
  claim result.clear_hits == @rounds.count(round => round.level == level and holds_clearly(round))

  @tallies[Int(level)]
}

pub fn Record.round_count(self) -> Int {
  claim result == @rounds.size

  @tallies.sum(tally => tally.rounds)
}

pub fn Record.hits(self) -> Int {
  claim result == @rounds.count(round => holds(round))

  @tallies.sum(tally => tally.hits)
}

pub fn Record.clear_hits(self) -> Int {
  claim result == @rounds.count(round => holds_clearly(round))

  @tallies.sum(tally => tally.clear_hits)
}

// Returns the hits that a perfectly calibrated player would average in the same rounds.
pub fn Record.expected_hits(self) -> F64 {
  F64(Level.all.sum(level => level.percent * @tally(level).rounds)) / 100.0
}

pub fn Record.add(edit self, round: Round) {
  claim @rounds == old @rounds + [round]
  claim @points == old @points + round.points()
  claim @round_count() == (old self).round_count() + 1

  before = @tally(round.level)
  is_clear_hit = round.range.low < round.truth < round.range.high
  @tallies[Int(round.level)] = Tally {
    rounds: before.rounds + 1,
    hits: before.hits + if round.is_hit() { 1 } else { 0 },
    clear_hits: before.clear_hits + if is_clear_hit { 1 } else { 0 },
  }

  @points += round.points()
  if @recent.size == recent_rounds { @earlier.add(@recent.remove(0)) }
  @recent.push(round)
  @low_lean = @low_lean.after(:too_low, round)
  @high_lean = @high_lean.after(:too_high, round)
  @rounds = proof_only(@rounds + [round])
}

// Returns the mean points for a round, to the nearest point, or none if there are no rounds.
pub fn Record.average_points(self) -> Int? {
  claim (result is none) == @rounds.is_empty()
  claim if result is some(mean) {
    -@rounds.size
      <= 2 * (mean * @rounds.size - @rounds.sum(round => round.points()))
      <= @rounds.size
  }

  if @round_count() == 0 { none } else { @points.mul_div(1, @round_count(), :half_even) }
}

// Returns the share of rounds that were hits, from 0 to 1, or none if there are no rounds.
pub fn Tally.hit_rate(self) -> F64? {
  if @rounds == 0 { none } else { F64(@hits) / F64(@rounds) }
}
