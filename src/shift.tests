import ./samples { repeated }

fn range_after(low: Count, high: Count, shift: Shift) -> (Int, Int) {
  range = shifted(Round { level: :fifty, range: Range { low, high }, truth: 50 }, shift).range
  (range.low, range.high)
}

test "a bound goes to the nearest dot, with halves up, and stops at 200" {
  expect range_after(10, 29, 5) == (11, 30)
  expect range_after(10, 31, -5) == (10, 29)
  expect range_after(0, 1, -50) == (0, 1)
  expect range_after(99, 101, 100) == (198, 200)
  expect range_after(150, 200, 50) == (200, 200)
}

test "the best shift earns the most" {
  expect best(repeated(10, [70, 70, 70, 50, 50])) == 20
  expect best(repeated(10, [30, 30, 30, 30, 50])) == -25
  expect best(repeated(10, [90, 90, 41, 41, 50])) == 25
  expect best(repeated(1, [200])) == 100 and best(repeated(1, [0])) == -50
}

fn exactly(guess: Count, truth: Count) -> Round {
  Round { level: :fifty, range: Range { low: guess, high: guess }, truth }
}

test "a tie goes to the smaller shift" {
  expect best([]) == 0 and best([exactly(0, 50)]) == 0
  expect best([exactly(100, 120), exactly(100, 140)]) == 20
  expect best([exactly(100, 80), exactly(100, 60)]) == -20
}

// Raising by 30% makes the first exact, and lowering by 30% gains as much on the second.
test "a tie between two shifts of one size goes to raising" {
  rounds = [exactly(100, 130), exactly(200, 140)]
  expect points_after(rounds, -30) == points_after(rounds, 30) and best(rounds) == 30
}
