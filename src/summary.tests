import ./samples { round_of }

test "a count above the range was missed too low, and one on a bound is a hit" {
  summary = Summary.of([
    round_of(:ninety, 40, 60, 40),
    round_of(:ninety, 40, 60, 60),
    round_of(:ninety, 40, 60, 61),
    round_of(:thirty, 40, 60, 70),
    round_of(:fifty, 40, 60, 39),
  ])

  expect (summary.rounds, summary.hits, summary.too_low, summary.too_high) == (5, 2, 2, 1)
  expect summary.expected_hits() == 3.5
  expect summary.average_points() == (180 + 180 + 160 - 140 + 80) / 5
}

test "no rounds have no mean" { expect Summary.of([]).average_points() is none }
