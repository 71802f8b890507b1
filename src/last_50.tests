// The view of my last 50 rounds, which `r` switches the calibration panel to.
import ./keystrokes { enter, set_0_to_0 }
import ./notebook { Noted, expect_column, expect_panel_figures, is_mean_points }
import ./player { Player, both_views, first_screen, flash_time, get_ready_time }
import ./record { Record }
import ./samples { blocks, long_warning, mended, record_at, round_of, rounds_of, undercounts }
import ./scoring { Level, Round }
import ./sight {
  Reading, aim_column, columns_of, dot, expect_whole, headlines, number_after, read_explanation,
  read_findings,
}

const overconfident_then_mended =
  rounds_of(:fifty, 40, 60, [70, 30, 70, 30, 50], times: 40) + mended

const all_misses = rounds_of(:fifty, 40, 60, [70, 30], times: 125)

// Cuts the curve out of a window of 80 by 24, where the panel's top border is row 9.
fn curve_of(screen: Str) -> List<List<Char>> {
  screen.lines()[10..22].map(line => copy line.char_list()[..46])
}

test "r shows that I've mended my ranges" {
  (whole, recent) = both_views(overconfident_then_mended)
  expect read_findings(whole) == Reading { headline: "You're overconfident", over: [50] }
  expect_whole(whole, [" 70 hits against 125.0", "Mean points -36 "])

  expect read_findings(recent) == Reading { headline: "Can't tell yet" }
  expect read_explanation(recent) == "30 hits against 25.0 expected. That could be luck."
  expect_whole(recent, [" 50%    60%       50 ", "Mean points 60 ", "◆"])
  expect curve_of(recent) == curve_of(first_screen(record_at(:fifty, clear_hits: 6, misses: 4)))
  expect curve_of(recent) != curve_of(whole)
}

test "a finding that my last 50 bear out is in their view too" {
  (rounds, reading, hits, way, mean) = each(
    (all_misses, Reading { headline: "You're overconfident", over: [50] }, 0, "wider", -100),
    (
      rounds_of(:fifty, 40, 60, [50], times: 250),
      Reading { headline: "You're underconfident", under: [50] },
      50,
      "narrower",
      100,
    ),
  )

  (_, recent) = both_views(rounds)
  expect read_findings(recent) == reading and recent.contains("Mean points {mean} ")
  expect read_explanation(recent)
    == "{hits} hits against 25.0 expected. That's unlikely to be luck, so try {way} ranges."
}

test "the last 50's advice leaves out a level that still leans the way that all rounds mark it" {
  (hits, reading, words) = each(
    (
      [9, 1, 2, 2, 5],
      Reading { headline: "You're overconfident" },
      "19 hits against 32.0 expected. Try wider ranges, except at 30%.",
    ),
    (
      [9, 10, 10, 10, 6],
      Reading { headline: "You're underconfident" },
      "45 hits against 32.0 expected. Try narrower ranges, except at 90%.",
    ),
    (
      [10, 8, 0, 0, 1],
      Reading { headline: "Over- and underconfident", over: [70, 80, 90], under: [30] },
      "19 hits against 32.0 expected. Try narrower ranges at 30%, and wider at the rest, except at 50%.",
    ),
  )

  (_, recent) = both_views(blocks(10, hits))
  expect read_findings(recent) == reading and read_explanation(recent) == words
  expect_whole(recent, [" 90% ", "Mean points"])
}

test "a marked level that no longer leans gets the advice for my last 50 as a whole" {
  (whole, recent) = both_views(blocks(9, [9, 1, 2, 2, 5]) + blocks(1, [3, 1, 2, 2, 5]))
  for screen in [whole, both_views(blocks(10, [9, 1, 2, 2, 5])).0] {
    expect read_explanation(screen).ends_with("Try narrower ranges at 30%, and wider at the rest.")
  }

  expect read_explanation(recent)
    == "13 hits against 32.0 expected. That's unlikely to be luck, so try wider ranges."
}

test "fifty misses in a row look off, even if my whole record doesn't confirm it" {
  (whole, recent) = both_views(blocks(40, [3, 5, 7, 8, 9]) + blocks(1, [0, 0, 0, 0, 0]))
  expect read_explanation(whole) == "1,280 hits against 1312.0 expected. That could be luck."
  expect read_findings(recent) == Reading { headline: "Can't tell yet" }
  expect read_explanation(recent)
    == "0 hits against 32.0 expected. These 50 look off, but your whole record doesn't confirm it."
  expect_whole(recent, ["Mean points -72 "])
  for level in Level.all { expect recent.contains(" {level.percent}%     0%       10 ") }
}

test "a level that isn't in my last 50 has no rate and no point there" {
  at_ninety = rounds_of(:ninety, 40, 60, [50], times: 10)
  (whole, recent) = both_views(at_ninety + mended)
  expect_whole(whole, [" 40 hits against 34.0", "Mean points 80 "])
  expect_whole(recent, [" 30 hits against 25.0", "Mean points 60 ", " 90%      -        0 "])
  expect columns_of('◆', whole).size == 2
  expect columns_of('◆', recent) == columns_of('◆', whole).sorted()[..1]
}

test "both views have the same line on my aim" {
  (whole, recent) = both_views(undercounts(250))
  expect_whole(whole, ["Can't tell yet", "You aim too low", " 100 hits against 125.0"])
  expect_whole(recent, ["Can't tell yet", "You aim too low", " 20 hits against 25.0"])

  // This lean is too slight to be found from the last 50 alone.
  slight = rounds_of(:fifty, 40, 60, [90, 90, 90, 30, 30], times: 10)
  expect not first_screen(Record.of(slight)).contains("You aim")
  expect both_views(undercounts(50) + slight).1.contains("You aim too low")
}

test "the last 50 are all my rounds if I have none, or three" {
  (_, empty) = both_views([])
  expect empty.contains("Can't tell yet") and not empty.contains("Mean")

  (whole, recent) = both_views(rounds_of(:fifty, 40, 60, [70], times: 3))
  for screen in [whole, recent] {
    expect_whole(screen, ["Can't tell yet", " 0 hits against 1.5", "Mean points -100 "])
  }
}

test "in the smallest window, r works once c has brought up the panel" {
  var player = Player.new(30, 10, record: Record.of(all_misses))
  welcome = player.screen()
  expect not welcome.contains("r recent") and player.press("r") == welcome
  curve = player.press("c")
  expect curve.contains("r recent") and not curve.contains("Last 50")
  expect_whole(player.press("r"), [
    "Last 50",
    "You're overconfident",
    "over 50%",
    "◆",
    "Mean points -100",
  ])
}

test "r does nothing from Get ready until I lock in, and my choice outlasts the round" {
  is_recent = each(false, true)
  var player = Player.new(80, 24)
  if is_recent { _ = player.press("r") }
  expect player.press(" r").trim() == "Get ready" and (player.app.span is :last_50) == is_recent
  flash = player.wait(get_ready_time)
  expect flash.contains(dot) and player.press("r") == flash

  question = player.wait(flash_time)
  expect question.contains("Last 50") == is_recent and player.press("r") == question
  expect not question.words().has("r")
  expect player.press(enter).contains("Last 50") == is_recent
}

// These give the longest headline and a long mean. At 20 rows, a panel under the round can be
// short enough for its headline to move into the border.
test "every size of window names the last 50, and shows their findings and mean whole" {
  set_time_limit(120s)
  far_out = round_of(:ninety, 0, 0, 200)
  too_wide = round_of(:thirty, 0, 200, 100)
  rounds = List.filled_by(250, at => if at % 2 == 0 { far_out } else { too_wide })
  reading = Reading { headline: "Over- and underconfident", over: [90], under: [30] }
  record = Record.of(all_misses + rounds)
  (has_played, has_warning) = each((false, false), (true, false), (true, true))
  for columns in 30..=80 {
    for rows in [10, 11, 12, 15, 20, 21, 24] {
      var player = Player.new(columns, rows, record: record)
      if has_played {
        _ = player.watch()
        _ = player.press(set_0_to_0 + enter)
      }

      if has_warning { player.app.warning = long_warning }
      whole = player.press(if rows < 20 { "c" } else { "" })
      recent = player.press("r")
      for screen in [whole, recent] {
        expect_whole(screen, [
          "space flash",
          if rows < 20 { "c back" } else { "c curve" },
          "m aim",
          "q quit",
        ])
        expect screen.contains("v view dots") == has_played
        expect screen.contains(if has_warning { "Not saved" } else { "◆" })
      }

      expect read_findings(whole) == Reading { ..reading, over: [50, 90] }
      expect read_findings(recent) == reading
      expect whole.contains("r recent") and whole.contains(", session ") == has_played
      expect_whole(recent, ["Last 50", "r all"])
      notes = (rounds + player.app.game.rounds).last_items(50).map(round => Noted.of(round))
      expect is_mean_points(number_after(recent.replace("Mean points", "Mean"), "Mean "), notes)
    }
  }
}

type Move = key(u8) | finish_timer | resize(columns: u8, rows: u8)
type Moves = List<Move> where it.size <= 20

// This goes by the screen alone. Only the calibration panel has a headline.
test "r works and is listed just where the panel is between rounds, and twice undoes it" (
  moves: Moves,
  has_played: Bool,
) {
  var player = Player.new(80, 24, record: Record.of(overconfident_then_mended))
  if has_played {
    _ = player.watch()
    _ = player.press(enter)
  }

  for move in moves {
    screen = match move {
      :key(choice) => player.press([" ", enter, "c", "m", "v", "r"][choice % 6])
      :finish_timer => player.wait(1s)
      :resize(columns, rows) => player.resize(columns / 4 + 30, rows / 16 + 10)
    }

    works = screen.contains("space flash") and headlines.any(words => screen.contains(words))
    expect (screen.contains("r recent") or screen.contains("r all")) == works
    before = copy player.app
    runs = player.frame().runs()
    switched = player.press("r")
    expect (player.app.span != before.span) == works
    expect if works {
      switched.contains("Last 50") != screen.contains("Last 50")
    } else {
      switched == screen
    }

    expect player.app.game.phase == before.game.phase
      and player.app.game.rounds == before.game.rounds
    expect player.press("r") == screen and player.frame().runs() == runs
  }
}

test "the last 50's figures agree with a player's own notes and the aim's page, as I play" (
  drawn: List<Round>,
  times: u8,
  seed: u64,
) {
  var rounds = List<Round>()
  for _ in 0..=times % 20 { rounds.extend(drawn.first_items(30)) }
  var player = Player.new(80, 24, seed, Record.of(rounds))
  _ = player.press("r")
  for _ in 0..2 {
    _ = player.watch()
    recent = player.press(enter)
    notes = (rounds + player.app.game.rounds).last_items(50).map(round => Noted.of(round))
    expect_panel_figures(recent, notes)
    expect_column(aim_column(player.press("m"), 0), notes)

    whole = player.press("mr")
    expect number_after(whole, ", session ") == number_after(recent, ", session ")
    for words in ["You aim too low", "You aim too high"] {
      expect whole.contains(words) == recent.contains(words)
    }

    expect player.press("r") == recent
  }
}

test "each view says how many of its own hits were on a bound, if it has more than expected" {
  earlier =
    rounds_of(:fifty, 40, 60, [60], times: 40) + rounds_of(:fifty, 40, 60, [70, 30], times: 30)
  lately = rounds_of(:fifty, 40, 60, [50], times: 24)
    + rounds_of(:fifty, 40, 60, [60], times: 6)
    + rounds_of(:fifty, 40, 60, [70, 30], times: 10)
  (whole, recent) = both_views(earlier + lately)
  expect read_explanation(whole) == "70 hits against 75.0 expected. That could be luck."
  expect read_explanation(recent)
    == "30 hits against 25.0 expected. That could be luck, or the 6 on a bound."
}
