import random { Rng }
import ./samples { mended, rounds_of, undercounts }
import ./scoring { Count, Level, Range }

fn aim_after(rounds: [Round]) -> Aim { Aim.of(Record.of(rounds)) }

test "a lean comes with the shift that would have earned the most" {
  expect aim_after(undercounts(50)) == :too_low(Offer { shift: 20, mean: -20, shifted_mean: 80 })
  expect aim_after(undercounts(200) + rounds_of(:fifty, 40, 60, [30, 30, 30, 30, 50], times: 10))
    == :too_high(Offer { shift: -25, mean: -60, shifted_mean: 105 })
}

test "the finding goes away once I've corrected myself" {
  expect aim_after(undercounts(200) + mended) is :cannot_tell
}

test "a lean needs a shift of 10% or more its own way" {
  expect aim_after(rounds_of(:fifty, 100, 100, [105], times: 50)) is :cannot_tell
  expect aim_after(rounds_of(:fifty, 100, 100, [110], times: 50))
    is :too_low(Offer { shift: 10, .. })
  expect aim_after(rounds_of(:fifty, 100, 100, [95], times: 50)) is :cannot_tell
  expect aim_after(rounds_of(:fifty, 100, 100, [90], times: 50))
    is :too_high(Offer { shift: -10, .. })

  // The old lean is too low, and a few wild misses make the best shift a lowering.
  wild = rounds_of(:fifty, 40, 60, [50], times: 44) + rounds_of(:fifty, 40, 60, [0], times: 6)
  expect shift.best(wild) <= -10 and aim_after(undercounts(200) + wild) is :cannot_tell
}

test "aiming too low needs 5 more misses too low than too high in my last 50" {
  (too_low, too_high, is_found) = each((5, 0, true), (4, 0, false), (8, 3, true), (7, 3, false))

  // Width is cheap at 90%, so raising pays in each case.
  lately = rounds_of(:ninety, 40, 60, [60], times: 50 - too_low - too_high)
    + rounds_of(:ninety, 40, 60, [120], times: too_low)
    + rounds_of(:ninety, 40, 60, [39], times: too_high)
  expect shift.best(lately) >= 10
  expect (aim_after(rounds_of(:fifty, 40, 60, [70], times: 100) + lately) is :too_low(_))
    == is_found
}

test "a shift alone is no finding" {
  rounds = rounds_of(:fifty, 40, 60, [70], times: 3)
  expect shift.best(rounds) >= 10 and aim_after(rounds) is :cannot_tell
}

// A guess is `bias` times the count, give or take a fifth of the count. The range is `width` times
// as wide as that doubt calls for.
fn guessed_round(edit rng: Rng, level: Level, bias: F64, width: F64) -> Round {
  truth = (20.0 * 7.5.pow(rng.float())).round()
  guess = truth * (bias + 0.2 * rng.normal())
  reach = truth * 0.2 * width * [0.385, 0.674, 1.036, 1.282, 1.645][Int(level)]
  Round {
    level,
    range: Range { low: nearest_count(guess - reach), high: nearest_count(guess + reach) },
    truth: nearest_count(truth),
  }
}

fn nearest_count(dots: F64) -> Count { dots.round().to_int_clamped(0, scoring.max_count) }

// Returns the first finding that such a player hears of, if they look after every round.
fn first_finding(edit rng: Rng, rounds: Size, bias: F64, width: F64) -> Aim {
  var record = Record.new()
  for played in 0..rounds {
    record.add(guessed_round(edit rng, Level.all[played % Level.all.size], bias, width))
    found = Aim.of(record)
    if found is not :cannot_tell { return found }
  }

  :cannot_tell
}

test "a player whose guesses run a fifth low usually hears within 40 rounds" {
  // Ranges that are too wide leave fewer misses to go by.
  (width, at_least) = each((0.0, 80), (0.5, 80), (1.0, 80), (1.5, 60))
  var rng = random.new(1), told = 0
  for _ in 0..100 {
    found = first_finding(edit rng, 40, 0.8, width)
    expect found is not :too_high(_)
    if found is :too_low(_) { told += 1 }
  }

  expect told >= at_least
}

test "a player who aims true is seldom told otherwise, however wide or narrow their ranges" {
  set_time_limit(120s)
  width = each(0.0, 0.3, 1.0, 2.0)
  var rng = random.new(1), told = 0
  for _ in 0..100 {
    if first_finding(edit rng, 100, 1.0, width) is not :cannot_tell { told += 1 }
  }

  expect told <= 5
}
