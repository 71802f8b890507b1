fn round_of(level: Level, low: Count, high: Count, truth: Count) -> Round {
  Round { level, range: Range { low, high }, truth }
}

test "a hit pays only for its width" {
  expect round_of(:ninety, 40, 80, 55).points() == 160
  expect round_of(:fifty, 50, 60, 55).points() == 150
  expect round_of(:thirty, 55, 55, 55).points() == 200
}

test "a count on a bound is a hit" {
  expect round_of(:ninety, 40, 80, each(40, 80)).is_hit()
  expect not round_of(:ninety, 40, 80, each(39, 81)).is_hit()
}

test "a miss pays for its distance too, on either side" {
  expect round_of(:ninety, 40, 80, each(37, 83)).points() == 100
}

test "a wild miss has no floor" { expect round_of(:fifty, 0, 0, 150).points() == -2800 }
