import ./samples { round_of }

test "a hit pays only for its width" {
  expect round_of(:ninety, 40, 80, 55).points() == 160
  expect round_of(:fifty, 50, 60, 55).points() == 150
  expect round_of(:thirty, 55, 55, 55).points() == 200
}

test "a count on a bound is a hit" {
  expect round_of(:ninety, 40, 80, each(40, 80)).is_hit()
  expect not round_of(:ninety, 40, 80, each(39, 81)).is_hit()
}

test "a miss pays for its distance too, on either side" {
  expect round_of(:ninety, 40, 80, each(37, 83)).points() == 100
}

test "a wild miss has no floor" { expect round_of(:fifty, 0, 0, 150).points() == -2800 }

// honesty.stet proves this for every belief. Here it's worked out for one, by trying every range.
test "if 1 to 100 are equally likely, the best range holds as many of them as the level says" {
  level = each(Level.all)
  var best = Range { low: 0, high: 0 }, best_points = Int.min_value()
  for low in 0..=110 {
    for high in low..=110 {
      var points = 0
      for truth in 1..=100 { points += round_of(level, low, high, truth).points() }
      if points > best_points { (best, best_points) = (Range { low, high }, points) }
    }
  }

  expect best == Range { low: 50 - level.percent / 2, high: 50 + level.percent / 2 }
}
