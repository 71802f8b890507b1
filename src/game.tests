const usual_window = Window { columns: 80, rows: 24 }

fn new_game() -> Game {
  var game = Game.new(Record.new(), 7)
  game.resize(usual_window)
  game
}

fn Game.ask(edit self) {
  @start_round()
  @start_flash()
  @end_flash()
}

test "a round is scored against the cloud that was flashed, and only once" {
  var game = new_game()
  game.start_round()
  game.start_flash()
  :flash(cloud) = copy game.phase else panic("there's no flash")
  game.end_flash()
  game.nudge(-10, 1)
  game.lock_in()
  game.nudge(5, 5)
  game.lock_in()

  [round] = game.rounds else panic("there isn't one round")
  expect round.truth == cloud.dots.size and round.range == Range { low: 30, high: 71 }
  alone = Record.of([round])
  expect Level.all.all(level => game.record.at(level) == alone.at(level))
  expect game.record.total.points == alone.total.points
}

test "a resize during the flash calls the round off" {
  var game = new_game()
  game.start_round()
  game.start_flash()
  game.resize(usual_window)
  expect game.phase is :flash(_)

  game.resize(Window { columns: each(79, 81), rows: 24 })
  game.end_flash()
  game.lock_in()
  expect game.phase is :resized and game.rounds.is_empty()
}

test "a window that's too small gets no flash until it's enlarged" {
  var game = new_game()
  game.resize(Window { columns: 29, rows: 24 })
  game.ask()
  expect game.phase is :too_small

  game.resize(usual_window)
  game.ask()
  expect game.phase is :guess(_)
}

test "a question can't be skipped" {
  var game = new_game()
  game.ask()
  asked = game.phase
  game.ask()
  expect game.phase == asked
}

test "each level comes up once in five rounds" {
  var game = new_game()
  for deal in 1..=4 {
    for _ in 0..5 {
      game.ask()
      game.lock_in()
    }

    expect Level.all.all(level => game.record.at(level).rounds == deal)
  }
}

test "a question that's withdrawn isn't scored, and its level still comes up once in five rounds" {
  var game = new_game()
  withdrawn_before = each(0..5)
  for played in 0..5 {
    if played == withdrawn_before {
      game.ask()
      game.withdraw_question()
      game.lock_in()
      expect game.phase is :unconfirmed and game.rounds.size == played
    }

    game.ask()
    game.lock_in()
  }

  expect Level.all.all(level => game.record.at(level).rounds == 1)
}

test "bounds push each other, meet in the middle, and stop at the ends" {
  range = Range { low: 40, high: 44 }
  expect nudged(range, 10, 0) == Range { low: 50, high: 50 }
  expect nudged(range, 0, -10) == Range { low: 34, high: 34 }
  expect nudged(range, 5, -5) == Range { low: 42, high: 42 }
  expect nudged(Range { low: 3, high: 195 }, -10, 10) == Range { low: 0, high: 200 }
}
