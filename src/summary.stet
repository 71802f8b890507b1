// Some rounds, added up: their hits, their misses each way and their points.
import ./scoring { Round }

pub data Summary {
  rounds: Size = 0,
  hits: Size = 0,
  clear_hits: Size = 0,  // These leave out the hits that landed exactly on a bound.
  too_low: Size = 0,     // The count was above the range.
  too_high: Size = 0,
  percents: Int = 0,  // the sum of the rounds' levels
  points: Int = 0,
}

// These say what a hit and a clear hit are, apart from the code that counts them.
pub spec fn holds(round: Round) -> Bool { round.range.low <= round.truth <= round.range.high }

pub spec fn holds_clearly(round: Round) -> Bool {
  holds(round) and round.truth != round.range.low and round.truth != round.range.high
}

// This says what each figure is, apart from the code that counts them.
pub spec fn Summary.sums_up(self, rounds: [Round]) -> Bool {
  @rounds == rounds.size
    and @hits == rounds.count(round => holds(round))
    and @clear_hits == rounds.count(round => holds_clearly(round))
    and @too_low == rounds.count(round => round.truth > round.range.high)
    and @too_high == rounds.count(round => round.truth < round.range.low)
    and @percents == rounds.sum(round => round.level.percent)
    and @points == rounds.sum(round => round.points())
}

pub fn Summary.of(rounds: [Round]) -> Summary {
  claim result.sums_up(rounds)

  var summary = Summary {}
  for round in rounds { summary.add(round) }

  summary
}

pub fn Summary.add(edit self, round: Round) {
  claim every before: List<Round> {
    if (old self).sums_up(before) { @sums_up(before + [round]) }
  }

  @rounds += 1
  @percents += round.level.percent
  @points += round.points()
  if round.is_hit() {
    @hits += 1
    if round.range.low < round.truth < round.range.high { @clear_hits += 1 }
  } else if round.truth > round.range.high {
    @too_low += 1
  } else {
    @too_high += 1
  }
}

// `part` has to add up some of the same rounds.
pub fn Summary.without(self, part: Summary) -> Summary {
  Summary {
    rounds: @rounds - part.rounds,
    hits: @hits - part.hits,
    clear_hits: @clear_hits - part.clear_hits,
    too_low: @too_low - part.too_low,
    too_high: @too_high - part.too_high,
    percents: @percents - part.percents,
    points: @points - part.points,
  }
}

// Returns the hits that a perfectly calibrated player would average in the same rounds.
pub fn Summary.expected_hits(self) -> F64 { F64(@percents) / 100.0 }

// This says that a mean is right to the nearest whole number.
pub spec fn is_mean(mean: Int, total: Int, count: Int) -> Bool {
  count > 0 and -count <= 2 * (mean * count - total) <= count
}

// Returns the mean points for a round, or none if there are no rounds. A half goes to the even
// number.
pub fn Summary.average_points(self) -> Int? {
  claim (result is none) == (@rounds == 0)
  claim if result is some(mean) { is_mean(mean, @points, @rounds) }

  if @rounds == 0 { none } else { @points.mul_div(1, @rounds, :half_even) }
}

// Returns the share of rounds that were hits, from 0 to 1, or none if there are no rounds.
pub fn Summary.hit_rate(self) -> F64? {
  if @rounds == 0 { none } else { F64(@hits) / F64(@rounds) }
}
