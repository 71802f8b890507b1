import ./samples { round_of }

test "an empty record has no average and no hit rate" {
  expect Record.new().average_points() is none
  expect Record.new().tally(each(Level.all)).hit_rate() is none
}

test "each round is added to its own level" {
  record = Record.of([
    round_of(:ninety, 40, 60, 50),
    round_of(:ninety, 40, 60, 40),
    round_of(:ninety, 40, 60, 60),
    round_of(:ninety, 40, 60, 61),
    round_of(:fifty, 40, 60, 39),
  ])

  expect record.tally(:ninety) == Tally { rounds: 4, hits: 3, clear_hits: 1 }
  expect record.tally(:fifty) == Tally { rounds: 1 }
  expect record.tally(:thirty) == Tally {}
  expect record.tally(:ninety).hit_rate() == 0.75
  expect record.round_count() == 5
  expect record.hits() == 3 and record.clear_hits() == 1 and record.expected_hits() == 4.1
  expect record.average_points() == (180 + 180 + 180 + 160 + 80) / 5
}

test "the last 50 rounds are kept in order, and the ones before are added up" {
  played = each(0, 1, 49, 50, 51, 120)
  rounds = List.filled_by(played, at => round_of(:fifty, 40, 60, at))
  record = Record.of(rounds)
  expect record.recent == rounds.last_items(50)
  expect record.last_50().round_count() == min(played, 50)
  expect record.last_50().points == rounds.last_items(50).sum(round => round.points())
  expect record.earlier == Summary.of(rounds[..max(played - 50, 0)])
}
