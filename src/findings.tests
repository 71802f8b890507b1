import random
import ./samples { round_of, rounds_of }

test "a finding stays only while the last 50 rounds bear it out" {
  (hits, headline, marked) = each(
    (0, Headline.overconfident, true),
    (12, Headline.overconfident, false),
    (20, Headline.cannot_tell, false),
    (24, Headline.cannot_tell, false),
    (30, Headline.cannot_tell, false),
  )

  record = Record.of(
    rounds_of(:fifty, 40, 60, [70], times: 250 - hits)
      + rounds_of(:fifty, 40, 60, [50], times: hits)
  )
  expect Findings.of(record).at(:fifty) is :overconfident
  found = Findings.of_last_50(record)
  expect found.headline() == headline and found.has_marks() == marked
}

test "a level that I've mended loses its mark, and one that I haven't keeps it" {
  too_wide = rounds_of(:thirty, 40, 60, [50], times: 25)
  too_narrow = rounds_of(:ninety, 40, 60, [70], times: 50)
  record = Record.of(too_narrow + too_wide + rounds_of(:ninety, 40, 60, [50], times: 25))
  expect Findings.of(record).headline() is :both

  found = Findings.of_last_50(record)
  expect found.headline() is :underconfident
  expect found.advice() == Advice { wider_at: [], narrower_at: [:thirty], elsewhere: :cannot_tell }
}

test "up to 50 rounds, the findings are those of all rounds" (rounds: List<Round>) {
  record = Record.of(rounds.first_items(50))
  expect Findings.of_last_50(record) == Findings.of(record)
}

test "a calibrated player who looks at both views after every round is seldom accused" {
  set_time_limit(120s)
  var rng = random.new(1), accused = Set<Int>(), had_lopsided_50 = Set<Int>()
  for player in 0..100 {
    var record = Record.new()
    for played in 0..1000 {
      level = Level.all[played % Level.all.size]
      truth = if rng.below(100) < level.percent { 50 } else { 70 }
      record.add(round_of(level, 40, 60, truth))
      for found in [Findings.of(record), Findings.of_last_50(record)] {
        if found.headline() is not :cannot_tell { accused.add(player) }
      }

      if Findings.of(record.last_50()).headline() is not :cannot_tell {
        had_lopsided_50.add(player)
      }
    }
  }

  expect accused.size <= 5

  // Judging the last 50 alone would have accused these.
  expect had_lopsided_50.size > 10
}
