import random
import ./samples { round_of, rounds_of }
import ./scoring { Count }

fn Lean.then(self, way: Way, rounds: [Round]) -> Lean {
  var lean = self
  for round in rounds { lean = lean.after(way, round) }
  lean
}

fn ways_found(rounds: [Round]) -> List<Way> {
  Way.all.filter(way => Lean.new().then(way, rounds).is_beyond_luck())
}

test "a few misses, or evenly split ones, could be luck" {
  expect ways_found(rounds_of(:fifty, 40, 60, [each(30, 70)], times: each(0..=7))).is_empty()
  expect ways_found(rounds_of(:fifty, 40, 60, [70, 30, 70, 30, 50], times: 1000)).is_empty()
}

test "misses on one side are found, however many hits come between" {
  expect ways_found(rounds_of(:fifty, 40, 60, [70] + List.filled(20, 50), times: 10)) == [:too_low]
  expect ways_found(rounds_of(:fifty, 40, 60, [30] + List.filled(20, 50), times: 10)) == [:too_high]
}

test "a count on a bound favors the player" {
  expect ways_found(rounds_of(:fifty, 40, 60, [90, 90, 40, 40, 50], times: 10)).is_empty()
  expect ways_found(rounds_of(:fifty, 40, 60, [90, 90, 41, 41, 50], times: 10)) == [:too_low]
  expect ways_found(rounds_of(:fifty, 40, 60, [10, 10, 60, 60, 50], times: 10)).is_empty()
  expect ways_found(rounds_of(:fifty, 40, 60, [10, 10, 59, 59, 50], times: 10)) == [:too_high]
  expect ways_found(rounds_of(:fifty, 40, 60, [each(40, 60)], times: 1000)).is_empty()

  exact = round_of(:fifty, 50, 50, 50)
  expect toss(each(Way.all), exact) is :other_way
}

test "old misses on one side don't hide a strong new lean to the other, even after 200,000" {
  (before, lately, way) = each((70, 30, Way.too_high), (30, 70, Way.too_low))
  old_lean = Lean.new().then(way, rounds_of(:fifty, 40, 60, [before], times: each(120, 200_000)))
  expect not old_lean.is_beyond_luck()
  new_lean = rounds_of(:fifty, 40, 60, [lately, lately, lately, lately, 50], times: 10)
  expect old_lean.then(way, new_lean).is_beyond_luck()
}

test "even the strongest evidence can be withdrawn" {
  lean = Lean.new().then(:too_low, rounds_of(:fifty, 40, 60, [70], times: 20_000))
  expect lean.is_beyond_luck()
  expect not lean.then(:too_low, rounds_of(:fifty, 40, 60, [30], times: 20_000)).is_beyond_luck()
}

fn Lean.purse(self) -> F64 { @evidence() + unstaked(@tosses) }

// With Ville's inequality, this is what limits the chance of error over any number of rounds.
test "the purse starts at 1, and a fair toss leaves it the same on average" (
  counts: List<Count>,
  way: Way,
) {
  expect Lean.new().purse() == 1.0
  lean = Lean.new().then(way, rounds_of(:fifty, 40, 60, counts.first_items(200)))
  (above, below) = (round_of(:fifty, 40, 60, 70), round_of(:fifty, 40, 60, 30))
  mean = (lean.then(way, [above]).purse() + lean.then(way, [below]).purse()) / 2.0
  expect (mean / lean.purse() - 1.0).abs() < 1e-9
}

// This knows nothing of the bets. Every round is a miss, which gives the most chances to be wrong.
test "of 1,000 players whose misses are fair tosses, at most 50 are ever found to lean" {
  set_time_limit(120s)
  misses = rounds_of(:fifty, 40, 60, [30, 70])
  var rng = random.new(1), accused = 0
  for _ in 0..1000 {
    var low = Lean.new(), high = Lean.new()
    for _ in 0..1000 {
      round = misses[rng.below(2)]
      (low, high) = (low.after(:too_low, round), high.after(:too_high, round))
      if low.is_beyond_luck() or high.is_beyond_luck() {
        accused += 1
        break
      }
    }
  }

  expect accused <= 50
}
