import ./samples { round_of }

test "an empty record has no average and no hit rate" {
  expect Record.new().total.average_points() is none
  expect Record.new().at(each(Level.all)).hit_rate() is none
}

test "each round is added to its own level" {
  record = Record.of([
    round_of(:ninety, 40, 60, 50),
    round_of(:ninety, 40, 60, 40),
    round_of(:ninety, 40, 60, 60),
    round_of(:ninety, 40, 60, 61),
    round_of(:fifty, 40, 60, 39),
  ])

  expect record.at(:ninety)
    == Summary { rounds: 4, hits: 3, clear_hits: 1, too_low: 1, percents: 360, points: 700 }
  expect record.at(:fifty) == Summary { rounds: 1, too_high: 1, percents: 50, points: 80 }
  expect record.at(:thirty) == Summary {}
  expect record.at(:ninety).hit_rate() == 0.75
  expect record.total.rounds == 5
  expect record.total.hits == 3
    and record.total.clear_hits == 1
    and record.total.expected_hits() == 4.1
  expect record.total.average_points() == (180 + 180 + 180 + 160 + 80) / 5
}

test "the last 50 rounds are kept in order, and the ones before are added up" {
  played = each(0, 1, 49, 50, 51, 120)
  rounds = List.filled_by(played, at => round_of(:fifty, 40, 60, at))
  record = Record.of(rounds)
  expect record.recent == rounds.last_items(50)
  expect record.last_50().total.rounds == min(played, 50)
  expect record.last_50().total.points == rounds.last_items(50).sum(round => round.points())
  expect record.earlier() == Summary.of(rounds[..max(played - 50, 0)])
}
