import ./keystrokes { enter, set_0_to_0 }
import ./notebook { Noted, best_percent, expect_column, is_mean_points }
import ./player { Player, aim_screen, both_views, flash_time, get_ready_time }
import ./samples { long_warning, round_of, rounds_of, undercounts }
import ./scoring { Round }
import ./sight {
  Reading, aim_column, dot, expect_whole, number_after, prose, read_findings, recent_misses,
}

test "m shows which way I miss, and what a shift would have earned" {
  screen = aim_screen(undercounts(50))
  expect screen.contains("You aim too low") and not screen.contains("Earlier")
  expect aim_column(screen, 0) == "50 20 25.0 30 0 -20"
  expect prose(screen)
    .contains("Raising your last 50 ranges by 20% would have lifted your mean from -20 to 80.")
}

test "the calibration panel says which way I aim, wherever it has its table" {
  (counts, words) =
    each(([70, 70, 70, 50, 50], "You aim too low"), ([30, 30, 30, 50, 50], "You aim too high"))
  (columns, rows, keys) = each((80, 24, ""), (80, 24, "c"), (74, 15, "c"), (200, 60, ""))
  rounds = rounds_of(:fifty, 40, 60, counts.map(count => scoring.Count(count)), times: 10)
  var player = Player.new(columns, rows, record: Record.of(rounds))
  screen = player.press(keys)
  expect_whole(screen, [words, "said    hit   rounds", "◆", "That could be luck"])
  expect read_findings(screen) == Reading { headline: "Can't tell yet" }
}

test "the chart has the last 50 rounds, with its axes named and its marks explained" {
  screen = aim_screen(rounds_of(:fifty, 40, 60, [200], times: 10) + undercounts(50))
  expect_whole(screen, ["true count", "middle of your range", "o hit  x miss", "perfect aim"])

  // The table takes the first 36 columns, and the last 5 rows are below the plot.
  lines = screen.lines()
  top = lines.find_where(line => line.contains(" 100┤")) else panic("the scale isn't 100")
  plotted = lines[top..lines.size - 5].flat_map(line => line.char_list().last_items(80 - 36))
  expect plotted.filter(char => char is 'o' | 'x' | '*') == ['x', 'o']
}

test "misses on both sides are overconfidence, and say nothing of aim" {
  rounds = rounds_of(:fifty, 40, 60, [70, 30, 70, 30, 50], times: 10)
  var player = Player.new(80, 24, record: Record.of(rounds))
  expect player.screen().contains("You're overconfident")
  expect not player.screen().contains("You aim") and not player.screen().contains("your aim")
  screen = player.press("m")
  expect screen.contains("Can't tell your aim yet") and not screen.contains("%")
  expect aim_column(screen, 0) == "50 10 25.0 20 20 -60"
}

test "a count on my low bound is a hit in the table, and tells against aiming too low" {
  on_bound = aim_screen(rounds_of(:fifty, 40, 60, [90, 90, 40, 40, 50], times: 10))
  expect on_bound.contains("Can't tell your aim yet") and not on_bound.contains("%")
  expect aim_column(on_bound, 0) == "50 30 25.0 20 0 -140"

  inside = aim_screen(rounds_of(:fifty, 40, 60, [90, 90, 41, 41, 50], times: 10))
  expect inside.contains("You aim too low") and aim_column(inside, 0) == aim_column(on_bound, 0)
  expect prose(inside)
    .contains("Raising your last 50 ranges by 25% would have lifted your mean from -140 to -117.")
}

test "old misses don't keep a finding on my aim up when my ranges are only too wide" {
  rounds = rounds_of(:fifty, 40, 60, [30], times: 30)
    + rounds_of(:fifty, 20, 100, [70], times: 497)
    + rounds_of(:fifty, 20, 100, [101], times: 3)
  screen = aim_screen(rounds)
  expect screen.contains("Can't tell your aim yet") and not screen.contains("%")
  expect recent_misses(screen) == (3, 0)
  (whole, recent) = both_views(rounds)
  expect not (whole + recent).contains("You aim") and not (whole + recent).contains("your aim")
}

test "a finding on my aim needs 5 more misses that way than the other in my last 50" {
  earlier = rounds_of(:fifty, 40, 60, [30], times: 30)
  five_more =
    rounds_of(:fifty, 40, 120, [70], times: 45) + rounds_of(:fifty, 40, 120, [39], times: 5)
  found = prose(aim_screen(earlier + five_more))
  expect found.contains("You aim too high")
  expect found.contains(
    "Lowering your last 50 ranges by 40% would have lifted your mean from -202 to -40."
  )

  for lately in [
    rounds_of(:fifty, 40, 120, [70], times: 46) + rounds_of(:fifty, 40, 120, [39], times: 4),
    rounds_of(:fifty, 40, 120, [70], times: 44)
      + rounds_of(:fifty, 40, 120, [39], times: 5)
      + rounds_of(:fifty, 40, 120, [121], times: 1),
  ] {
    screen = aim_screen(earlier + lately)
    expect screen.contains("Can't tell your aim yet") and not screen.contains("%")
  }
}

test "it can't tell my aim from no rounds, or from three" {
  (played, figures) = each((0, "0 0 0.0 0 0"), (3, "3 0 1.5 3 0 -100"))
  screen = aim_screen(rounds_of(:fifty, 40, 60, [70], times: played))
  expect screen.contains("Can't tell your aim yet") and not screen.contains("%")
  expect aim_column(screen, 0) == figures and screen.contains("mean") == (played > 0)
}

test "a small window keeps the finding, the shift and the misses, and m works only between rounds" {
  (columns, rows) = each((30, 10), (60, 20))
  var player = Player.new(columns, rows, record: Record.of(undercounts(50)))
  welcome = player.screen()
  expect_whole(welcome, ["m aim"])
  page = player.press("m")
  expect_whole(page, ["You aim too low", "Raising", "by 20%", "m back"])
  expect recent_misses(page) == (30, 0)
  expect player.press("m") == welcome and player.press("m") == page

  expect player.press(" ").trim() == "Get ready" and player.press("m").trim() == "Get ready"
  flash = player.wait(get_ready_time)
  expect flash.contains(dot) and player.press("m") == flash
  question = player.wait(flash_time)
  expect not question.contains("m aim") and player.press("m") == question
  expect_whole(player.press(enter), ["Points:", "m aim"])
}

test "the other keys work on the aim's page" {
  var player = Player.new(80, 24)
  seen = player.watch()
  page = player.press(enter + "m")
  expect_whole(page, ["space flash", "c curve", "m back", "v view dots", "q quit"])
  expect player.press("c").contains("Calibration") and player.press("m") == page
  expect player.press("v").count(dot) == seen and player.press("m") == page
}

// These ranges give the longest shift and means, and the older rounds make the table its widest.
test "every size of window shows my aim in whole phrases" {
  set_time_limit(120s)
  far_out = round_of(:ninety, 20, 20, 200)
  record = Record.of(List.filled(200_000, far_out))
  has_played = each(false, true)
  var player = Player.new(80, 24, record: record)
  if has_played {
    _ = player.watch()
    _ = player.press(set_0_to_0 + enter)
    player.app.warning = long_warning
  }

  _ = player.press("m")
  for columns in 30..=80 {
    for rows in 10..=24 {
      page = player.resize(columns, rows)
      expect_whole(page, ["You aim too low", "space flash", "c curve", "m back", "q quit"])
      expect prose(page).contains(" by 100% would have ") and recent_misses(page) == (50, 0)
      expect page.contains("Not saved") == has_played
      if page.contains("Earlier") { expect aim_column(page, 1).words().count() == 6 }
    }
  }

  expect_whole(player.screen(), ["Earlier", "true count", "middle of your range", "perfect aim"])
}

// The older rounds lean both ways in turn, so that either finding can follow.
test "the aim's figures agree with a player's own notes, and its shift is the best one" (
  drawn: List<Round>,
  times: u8,
  columns: u8,
  rows: u8,
) {
  var rounds =
    rounds_of(:fifty, 40, 60, [70], times: 400) + rounds_of(:fifty, 40, 60, [30], times: 60)
  for _ in 0..=times % 20 { rounds.extend(drawn.first_items(30)) }
  var player = Player.new(80, 24, record: Record.of(rounds))
  _ = player.watch()
  answer = player.press(enter)
  screen = player.press("m")
  for words in ["You aim too low", "You aim too high"] {
    expect answer.contains(words) == screen.contains(words)
  }

  notes = (rounds + player.app.game.rounds).map(round => Noted.of(round))
  recent = notes.last_items(50)
  expect_column(aim_column(screen, 0), recent)
  expect_column(aim_column(screen, 1), notes[..notes.size - 50])

  small = player.resize(columns / 4 + 30, rows / 16 + 10)
  expect recent_misses(small) == recent_misses(screen) and not small.contains("…")
  if screen.contains("Can't tell your aim yet") {
    expect small.contains("Can't tell your aim yet") and not (screen + small).contains("%")
    return
  }

  best = best_percent(recent)
  (finding, moving) = if best > 0 { ("too low", "Raising") } else { ("too high", "Lowering") }
  for words in [prose(screen), prose(small)] {
    expect words.contains("You aim {finding}") and words.contains(moving)
    expect number_after(words, " by ") == best.abs() >= 10
  }

  means = prose(screen).replace(".", "")
  mean = number_after(means, "mean from ")
  expect is_mean_points(mean, recent)
  expect is_mean_points(
    number_after(means, "from {mean} to "),
    recent.map(noted => noted.moved_by(best)),
  )
}

test "the table is headed So far until 50 rounds, and has Earlier from 51" {
  [at_49, at_50, at_51] = [49, 50, 51].map(
    times => aim_screen(rounds_of(:fifty, 40, 60, [50], times))
  ) else panic("there are three screens")

  expect at_49.contains("So far") and not at_49.contains("Last")
  expect aim_column(at_49, 0) == "49 49 24.5 0 0 100"
  expect at_50.contains("Last 50") and not at_50.contains("Earlier")
  expect at_51.contains("Last 50  Earlier") and aim_column(at_51, 1) == "1 1 0.5 0 0 100"
}
