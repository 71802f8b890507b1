// Some rounds, added up to show which way they missed.
import ./record { holds }
import ./scoring { Round }

// A range was too low if the count was above it. `percents` is the sum of the rounds' levels.
pub data Summary {
  rounds: Size = 0,
  hits: Size = 0,
  too_low: Size = 0,
  too_high: Size = 0,
  percents: Int = 0,
  points: Int = 0,
}

// This says what each figure is, apart from the code that counts them.
pub spec fn Summary.sums_up(self, rounds: [Round]) -> Bool {
  @rounds == rounds.size
    and @hits == rounds.count(round => holds(round))
    and @too_low == rounds.count(round => round.truth > round.range.high)
    and @too_high == rounds.count(round => round.truth < round.range.low)
    and @percents == rounds.sum(round => round.level.percent)
    and @points == rounds.sum(round => round.points())
}

pub fn Summary.of(rounds: [Round]) -> Summary {
  claim result.sums_up(rounds)

  var summary = Summary {}
  for round in rounds { summary.add(round) }

  summary
}

pub fn Summary.add(edit self, round: Round) {
  @rounds += 1
  @percents += round.level.percent
  @points += round.points()
  if round.is_hit() {
    @hits += 1
  } else if round.truth > round.range.high {
    @too_low += 1
  } else {
    @too_high += 1
  }
}

pub fn Summary.expected_hits(self) -> F64 { F64(@percents) / 100.0 }

// Returns the mean points for a round, to the nearest point, or none if there are no rounds.
pub fn Summary.average_points(self) -> Int? {
  claim (result is none) == (@rounds == 0)
  claim if result is some(mean) { -@rounds <= 2 * (mean * @rounds - @points) <= @rounds }

  if @rounds == 0 { none } else { @points.mul_div(1, @rounds, :half_even) }
}
