// The proof that honest ranges earn the most.
//
// A belief is a list of the counts that a player thinks possible, all equally likely. A count
// that's likelier is listed more often. Honesty is defined by the level's percent alone, so wrong
// prices would fail the proof.
import ./scoring { Count, Level, Range, Round }
import ./summary { holds, holds_clearly }

// Each bound of an honest range cuts off half of the doubt. At 90%, the truth is beyond it with a
// chance of at most 5%, and on it or beyond it with a chance of at least 5%.
pub spec fn is_honest(belief: [Count], level: Level, range: Range) -> Bool {
  is_honest_low(belief, level, range.low) and is_honest_high(belief, level, range.high)
}

spec fn is_honest_low(belief: [Count], level: Level, low: Int) -> Bool {
  200 * below(belief, low) <= (100 - level.percent) * belief.size <= 200 * below(belief, low + 1)
}

spec fn is_honest_high(belief: [Count], level: Level, high: Int) -> Bool {
  200 * above(belief, high) <= (100 - level.percent) * belief.size <= 200 * above(belief, high - 1)
}

// The points that the player expects from this range, times the size of the belief.
pub spec fn expected_points(belief: [Count], level: Level, range: Range) -> Int {
  belief.sum(truth => Round { level, range, truth }.points())
}

// Whatever a player believes, an honest range earns as much as any other, and more than any that
// isn't honest, whether that's too wide, too narrow or off to one side.
pub proof fn honesty_pays(belief: [Count], level: Level, honest: Range, other: Range) {
  require is_honest(belief, level, honest)
  claim expected_points(belief, level, other) <= expected_points(belief, level, honest)
  claim if not is_honest(belief, level, other) {
    expected_points(belief, level, other) < expected_points(belief, level, honest)
  }

  points_split_by_bound(belief, level, honest)  // The points are a constant less two costs,
  points_split_by_bound(belief, level, other)   // for either range, so compare the costs.
  honest_low_costs_least(belief, level, honest.low, other.low)
  honest_high_costs_least(belief, level, honest.high, other.high)
}

// The verdict counts on this. If a belief is right, an honest range is a hit at least as often as
// its level says, and a clear hit at most as often. So playing for points can't itself look over-
// or underconfident.
pub proof fn honesty_is_calibrated(belief: [Count], level: Level, range: Range) {
  require is_honest(belief, level, range)
  claim 100 * belief.count(truth => holds(Round { level, range, truth }))
    >= level.percent * belief.size
  claim 100 * belief.count(truth => holds_clearly(Round { level, range, truth }))
    <= level.percent * belief.size

  hits_are_what_is_left(belief, level, range)
}

// Every belief has an honest range at every level, so the claims above always apply.
pub proof fn honesty_is_possible(belief: [Count], level: Level) {
  require belief.size > 0
  claim any range: Range { is_honest(belief, level, range) }

  low = honest_low_from(belief, level, 0)
  high = honest_high_from(belief, level, scoring.max_count)
  bounds_are_in_order(belief, low, high)
  prove is_honest(belief, level, Range { low, high })
}

spec fn below(belief: [Count], bound: Int) -> Int { belief.count(truth => truth < bound) }
spec fn above(belief: [Count], bound: Int) -> Int { belief.count(truth => truth > bound) }

spec fn distance_below(belief: [Count], bound: Int) -> Int {
  belief.sum(truth => max(bound - truth, 0))
}

spec fn distance_above(belief: [Count], bound: Int) -> Int {
  belief.sum(truth => max(truth - bound, 0))
}

spec fn low_cost(belief: [Count], level: Level, low: Int) -> Int {
  scoring.miss_price * distance_below(belief, low) - level.width_price * belief.size * low
}

spec fn high_cost(belief: [Count], level: Level, high: Int) -> Int {
  scoring.miss_price * distance_above(belief, high) + level.width_price * belief.size * high
}

// Each bound has a cost of its own, so the two can be chosen separately.
proof fn points_split_by_bound(belief: [Count], level: Level, range: Range) {
  claim expected_points(belief, level, range)
    == scoring.perfect_points * belief.size
      - low_cost(belief, level, range.low)
      - high_cost(belief, level, range.high)

  if belief.size > 0 {
    points_split_by_bound(belief[..belief.size - 1], level, range)
  }
}

// These say what a bound gains from one step outward: a miss's price for each count that was beyond
// it, less the price of the width.
spec fn low_gain(belief: [Count], level: Level, low: Int) -> Int {
  scoring.miss_price * below(belief, low) - level.width_price * belief.size
}

spec fn high_gain(belief: [Count], level: Level, high: Int) -> Int {
  scoring.miss_price * above(belief, high) - level.width_price * belief.size
}

// The gains shrink as a bound moves outward, so the cost has a single valley.
proof fn low_steps(belief: [Count], level: Level, outer: Int, inner: Int) {
  require outer < inner
  claim low_cost(belief, level, outer + 1) - low_cost(belief, level, outer)
    == low_gain(belief, level, outer + 1)
  claim below(belief, outer) <= below(belief, inner)

  if belief.size > 0 { low_steps(belief[..belief.size - 1], level, outer, inner) }
}

proof fn high_steps(belief: [Count], level: Level, outer: Int, inner: Int) {
  require outer > inner
  claim high_cost(belief, level, outer - 1) - high_cost(belief, level, outer)
    == high_gain(belief, level, outer - 1)
  claim above(belief, outer) <= above(belief, inner)

  if belief.size > 0 { high_steps(belief[..belief.size - 1], level, outer, inner) }
}

// This walks from the other bound to the honest one, and no step costs anything.
proof fn honest_low_costs_least(belief: [Count], level: Level, honest: Int, other: Int) {
  require is_honest_low(belief, level, honest)
  claim low_cost(belief, level, honest) <= low_cost(belief, level, other)
  claim if not is_honest_low(belief, level, other) {
    low_cost(belief, level, honest) < low_cost(belief, level, other)
  }

  decreases (honest - other).abs()

  if other < honest {
    low_steps(belief, level, other, honest)
    if other + 1 < honest { low_steps(belief, level, other + 1, honest) }
    honest_low_costs_least(belief, level, honest, other + 1)
  } else if other > honest {
    low_steps(belief, level, other - 1, other)
    low_steps(belief, level, honest + 1, other + 1)
    if honest + 1 < other { low_steps(belief, level, honest + 1, other) }
    honest_low_costs_least(belief, level, honest, other - 1)
  }
}

proof fn honest_high_costs_least(belief: [Count], level: Level, honest: Int, other: Int) {
  require is_honest_high(belief, level, honest)
  claim high_cost(belief, level, honest) <= high_cost(belief, level, other)
  claim if not is_honest_high(belief, level, other) {
    high_cost(belief, level, honest) < high_cost(belief, level, other)
  }

  decreases (honest - other).abs()

  if other > honest {
    high_steps(belief, level, other, honest)
    if other - 1 > honest { high_steps(belief, level, other - 1, honest) }
    honest_high_costs_least(belief, level, honest, other - 1)
  } else if other < honest {
    high_steps(belief, level, other + 1, other)
    if honest - 1 > other { high_steps(belief, level, honest - 1, other) }
    honest_high_costs_least(belief, level, honest, other + 1)
  }
}

proof fn hits_are_what_is_left(belief: [Count], level: Level, range: Range) {
  claim belief.count(truth => holds(Round { level, range, truth }))
    == belief.size - below(belief, range.low) - above(belief, range.high)
  claim belief.count(truth => holds_clearly(Round { level, range, truth }))
    == if range.low == range.high {
      0
    } else {
      belief.size - below(belief, range.low + 1) - above(belief, range.high - 1)
    }

  if belief.size > 0 {
    hits_are_what_is_left(belief[..belief.size - 1], level, range)
  }
}

// These move a bound inward from the end of the scale, until it cuts off enough.
spec fn honest_low_from(belief: [Count], level: Level, low: Count) -> Count {
  claim if 200 * below(belief, low) <= (100 - level.percent) * belief.size {
    is_honest_low(belief, level, result)
  }

  decreases scoring.max_count - low

  if low == scoring.max_count or is_honest_low(belief, level, low) { return low }
  honest_low_from(belief, level, low + 1)
}

spec fn honest_high_from(belief: [Count], level: Level, high: Count) -> Count {
  claim if 200 * above(belief, high) <= (100 - level.percent) * belief.size {
    is_honest_high(belief, level, result)
  }

  decreases high

  if high == 0 or is_honest_high(belief, level, high) { return high }
  honest_high_from(belief, level, high - 1)
}

// If the bounds crossed, every count would be beyond one of them.
proof fn bounds_are_in_order(belief: [Count], low: Int, high: Int) {
  claim low <= high or below(belief, low) + above(belief, high) >= belief.size

  if belief.size > 0 { bounds_are_in_order(belief[..belief.size - 1], low, high) }
}
