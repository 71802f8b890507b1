import ./samples { round_of, rounds_of }

fn range_after(low: Count, high: Count, shift: Shift) -> (Int, Int) {
  range = shifted(round_of(:fifty, low, high, 50), shift).range
  (range.low, range.high)
}

test "a bound goes to the nearest dot, with halves up, and stops at 200" {
  expect range_after(10, 29, 5) == (11, 30)
  expect range_after(10, 31, -5) == (10, 29)
  expect range_after(0, 1, -50) == (0, 1)
  expect range_after(99, 101, 100) == (198, 200)
  expect range_after(150, 200, 50) == (200, 200)
}

test "the best shift earns the most" {
  expect best(rounds_of(:fifty, 40, 60, [70, 70, 70, 50, 50], times: 10)) == 20
  expect best(rounds_of(:fifty, 40, 60, [30, 30, 30, 30, 50], times: 10)) == -25
  expect best(rounds_of(:fifty, 40, 60, [90, 90, 41, 41, 50], times: 10)) == 25
  expect best(rounds_of(:fifty, 40, 60, [200])) == 100
    and best(rounds_of(:fifty, 40, 60, [0])) == -50
}

test "a tie goes to the smaller shift" {
  expect best([]) == 0 and best([round_of(:fifty, 0, 0, 50)]) == 0
  expect best([round_of(:fifty, 100, 100, 120), round_of(:fifty, 100, 100, 140)]) == 20
  expect best([round_of(:fifty, 100, 100, 80), round_of(:fifty, 100, 100, 60)]) == -20
}

// Raising by 30% makes the first exact, and lowering by 30% gains as much on the second.
test "a tie between two shifts of one size goes to raising" {
  rounds = [round_of(:fifty, 100, 100, 130), round_of(:fifty, 200, 200, 140)]
  expect points_after(rounds, -30) == points_after(rounds, 30) and best(rounds) == 30
}
