import ./keystrokes {
  enter, nudges_from, set_0_to_0, set_0_to_200, set_190_to_200, set_30_to_30, set_30_to_71,
}
import ./player { Player }
import ./samples { long_warning }
import ./sight { columns_of, expect_whole, number_after }
import ./warning { Warning }

test "no line of a round is cut off in a small window" {
  (columns, rows) = each((30, 10), (40, 12), (60, 20))
  var player = Player.new(columns, rows)
  expect not player.screen().contains("…")

  seen = player.watch()
  question = player.press(set_30_to_30)
  expect not question.contains("…") and question.contains("30 to 30")
  expect ["a s d f", "h j k l", "← →", "↑ ↓"].all(keys => question.contains(keys))

  answer = player.press(enter)
  expect not answer.contains("…") and answer.contains("{seen} dots.")
  expect number_after(answer.replace("│", " "), "Points: ") == 200 - 20 * (seen - 30).abs()
}

// A failed save's warning stays through the next question.
fn expect_whole_round(columns: Int, rows: Int, seed: u64, keys: Str, warning: Warning?) {
  var player = Player.new(columns, rows, seed)
  expect_whole(player.screen(), ["How often", "sure?", "space flash", "c curve", "m aim", "q quit"])

  seen = player.watch()
  player.app.warning = warning
  question = player.press(keys)
  expect_whole(question, ["% sure: ", " dots", "enter lock in", "q quit"])
  expect_whole(question, ["a s d f low  -10 -1 +1 +10", "h j k l high -10 -1 +1 +10"])
  expect_whole(question, ["← → slide", "↑ ↓ widen, narrow"])

  answer = player.press(enter)
  round = player.app.game.rounds[0]
  expect_whole(answer, ["{seen} dots.", "% sure of {round.range.low} to {round.range.high}"])
  expect_whole(answer, [
    "Points: {round.points()}",
    "space flash",
    "c curve",
    "m aim",
    "v view dots",
    "q quit",
  ])
  for screen in [question, answer] {
    expect screen.contains("Not saved") == (warning is not none)
    expect screen.contains("┬") or warning is not none
  }
}

// Nothing changes in larger windows. A range of 190 to 200 gives the longest numbers.
test "every size of window shows whole phrases" {
  set_time_limit(120s)
  for columns in 30..=80 {
    for rows in [10, 11, 12, 13, 14, 15, 19, 20] {
      expect_whole_round(columns, rows, u64(columns), set_190_to_200, none)
    }
  }
}

test "any round is shown in whole phrases, with or without a warning" (
  columns: u8,
  rows: u8,
  seed: u64,
  presses: List<u8>,
  has_warning: Bool,
) {
  keys = nudges_from(presses.first_items(30))
  expect_whole_round(
    columns / 4 + 30,
    rows / 16 + 10,
    seed,
    keys,
    if has_warning { long_warning } else { none },
  )
}

test "the answer says how the range did" {
  var player = Player.new(80, 24)
  seen = player.watch()
  missed = player.press(set_0_to_0 + enter)
  expect missed.contains("{seen} dots. Missed by {seen}.")
  expect missed.contains("Points: {200 - 20 * seen} = 200 - 0 for width - {20 * seen} for the miss")

  _ = player.watch()
  expect player.press(set_0_to_200 + enter).contains("Hit!")
}

// The number line has a column for each count here, after two for the border and the padding.
test "the number line marks the range as it's set, and then the count" {
  from_30_to_71 = List.filled_by(42, i => 2 + 30 + i)
  var player = Player.new(205, 24)
  seen = player.watch()
  expect columns_of('█', player.press(set_30_to_71)) == from_30_to_71

  answer = player.press(enter)
  expect columns_of('█', answer) == from_30_to_71
  expect columns_of('▼', answer) == [2 + seen]
}
