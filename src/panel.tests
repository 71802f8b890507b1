// The calibration panel as a player sees it, in the whole window. Its last 50 are in last_50.tests.
import ./keystrokes { enter, nudges_from, set_0_to_0, set_0_to_200 }
import ./notebook { Noted, expect_panel_figures, is_mean_points }
import ./player { Player, aim_screen, both_views, first_screen }
import ./record { Record }
import ./samples {
  Changes, Results, long_warning, record_at, record_from, record_with_hits, results_after, round_of,
}
import ./scoring { Level, Round }
import ./sight { Reading, aim_column, expect_whole, number_after, read_explanation, read_findings }

test "the verdict is shown with its reason and the curve" {
  (hits, misses, headline, figures, advice) = each(
    (4, 6, "Can't tell yet", " 50%    40%       10", "could be luck"),
    (2, 38, "You're overconfident", " 50%     5%       40", "wider"),
    (38, 2, "You're underconfident", " 50%    95%       40", "narrower"),
  )

  var player = Player.new(80, 24, record: record_at(:fifty, clear_hits: hits, misses: misses))
  screen = player.screen()
  expect screen.contains(headline) and screen.contains(figures) and screen.contains("◆")
  expect screen.contains("{hits} hits against {(hits + misses) / 2}.0 expected.")
  expect ["could be luck", "wider", "narrower"].filter(words => screen.contains(words)) == [advice]
}

test "a flat curve isn't called luck" {
  screen = first_screen(record_with_hits([64, 64, 64, 64, 64]))
  expect read_findings(screen)
    == Reading { headline: "Over- and underconfident", over: [90], under: [30] }
  expect not screen.contains("luck")
}

test "one level can be off while the total is as expected" {
  (hits, reading, advice) = each(
    (
      [38, 58, 76, 80, 68],
      Reading { headline: "You're overconfident", over: [90] },
      "Try wider ranges at 90%.",
    ),
    (
      [58, 44, 62, 72, 84],
      Reading { headline: "You're underconfident", under: [30] },
      "Try narrower ranges at 30%.",
    ),
  )

  screen = first_screen(record_with_hits(hits))
  expect read_findings(screen) == reading
  expect read_explanation(screen) == "320 hits against 320.0 expected. {advice}"
}

test "hits on a bound don't get a level marked" {
  screen = first_screen(record_from([
    Results { level: :thirty, clear_hits: 30, on_bound: 28, misses: 42 },
    Results { level: :fifty, clear_hits: 44, misses: 56 },
    Results { level: :seventy, clear_hits: 62, misses: 38 },
    Results { level: :eighty, clear_hits: 72, misses: 28 },
    Results { level: :ninety, clear_hits: 84, misses: 16 },
  ]))
  expect read_findings(screen) == Reading { headline: "Can't tell yet" }
  expect screen.contains(" 30%    58%      100")
  expect read_explanation(screen).ends_with("That could be luck, or the 28 on a bound.")
}

test "the whole record can be off while no level is marked" {
  screen = first_screen(record_with_hits([22, 42, 62, 72, 84]))
  expect read_findings(screen) == Reading { headline: "You're overconfident" }
  expect read_explanation(screen)
    == "282 hits against 320.0 expected. That's unlikely to be luck, so try wider ranges."
}

test "a flat curve of a few rounds could be luck" {
  screen = first_screen(record_with_hits([3, 3, 3, 3, 3], rounds_each: 5))
  expect read_findings(screen) == Reading { headline: "Can't tell yet" }
}

test "a level can point against the whole record, and the smallest window shows all five marks" {
  record = record_with_hits([64, 20, 30, 40, 50])
  reading = Reading { headline: "Over- and underconfident", over: [50, 70, 80, 90], under: [30] }
  screen = first_screen(record)
  expect read_findings(screen) == reading
  expect read_explanation(screen)
    == "204 hits against 320.0 expected. Try narrower ranges at 30%, and wider at the rest."

  var player = Player.new(30, 10, record: record)
  expect read_findings(player.press("c")) == reading

  // There's a row less after a round, since the keys take two.
  _ = player.watch()
  curve = player.press(enter + "c")
  expect read_findings(curve) == reading and curve.contains("◆") and curve.contains(", session ")
}

test "the longest advice fits, even after 200,000 rounds" {
  (hits, advice) = each(
    (
      [30_000, 30_000, 22_000, 23_000, 23_000],
      "Try wider ranges at 70%, 80% and 90%, and narrower at 30% and 50%.",
    ),
    (
      [15_000, 23_000, 31_000, 35_000, 2000],
      "Try narrower ranges at 30%, 50%, 70% and 80%, and wider at the rest.",
    ),
  )

  screen = first_screen(record_with_hits(hits, rounds_each: 40_000))
  expect read_explanation(screen).ends_with(advice) and screen.contains("Mean points")
  expect_whole(screen, ["You aim too low"])
}

test "the headline, the marks and the advice agree" (changes: Changes) {
  screen = first_screen(record_from(results_after(changes)))
  reading = read_findings(screen)
  words = read_explanation(screen)
  says_both = reading.headline == "Over- and underconfident"
  expect words.contains("wider") == (says_both or reading.headline == "You're overconfident")
  expect words.contains("narrower") == (says_both or reading.headline == "You're underconfident")
  expect words.contains("could be luck") == (reading.headline == "Can't tell yet")
  expect words.ends_with(".")

  // A marked level is named for its own way, unless that way's advice is for all that aren't named.
  for (way, other_way, marked) in [
    ("wider", "narrower", reading.over),
    ("narrower", "wider", reading.under),
  ] {
    clause = words.cut_text(way).1?.cut_text(other_way).0 else ""
    named = Level.all.map(level => level.percent).filter(percent => clause.contains("{percent}%"))
    expect named == marked or clause == " ranges." or clause == " at the rest."
  }
}

test "every window shows the same findings" (
  changes: Changes,
  columns: u8,
  rows: u8,
  has_played: Bool,
  has_warning: Bool,
) {
  var player =
    Player.new(columns / 2 + 30, rows / 8 + 10, record: record_from(results_after(changes)))
  if has_played {
    _ = player.watch()
    _ = player.press(enter)
  }

  if has_warning { player.app.warning = long_warning }
  curve = player.press("c")
  expect read_findings(curve) == read_findings(first_screen(player.app.game.record))
  expect not curve.contains("…") and (has_warning or curve.contains("◆"))
}

// The first is in the wide layout, and the others in the narrow one.
test "the session's mean covers just this session, and the other mean covers every round" {
  (columns, rows, keys, label) =
    each((80, 24, "", "Mean points"), (40, 24, "", "Mean points"), (30, 10, "c", "Mean"))

  // Each of these 10 hits is worth 100.
  var player = Player.new(columns, rows, record: record_at(:fifty, clear_hits: 10)), points = 0
  before = player.press(keys)
  expect before.contains("Mean points 100") and not before.contains("session")

  for played in 1..=2 {
    points += 200 - 20 * player.watch()
    overall = (1000 + points).mul_div(1, 10 + played, :half_even) else panic("it's small")
    screen = player.press(set_0_to_0 + enter + keys)
    expect screen.contains("{label} {overall}, session {points / played} ") and screen.contains("◆")
  }
}

type Presses = List<u8> where it.size <= 8
type Turns = List<Presses> where it.size <= 12

test "the figures on the screen agree with a player's own notes" (
  earlier: List<Round>,
  turns: Turns,
  seed: u64,
) {
  var player = Player.new(80, 24, seed, Record.of(earlier))
  var notes = earlier.map(round => Noted.of(round))

  for presses in turns {
    seen = player.watch()
    question = player.press(nudges_from(presses))
    low = number_after(question, "sure: ")
    high = number_after(question, "sure: {low} to ")
    noted = Noted { percent: number_after(question, "Be "), low, high, seen }
    notes.push(noted)
    expect number_after(question, "Round ") == notes.size
    expect number_after(question, "A hit scores ") == Noted { ..noted, seen: low }.points()

    answer = player.press(enter)
    expect number_after(answer, "Round ") == notes.size
    expect answer.contains(" {seen} dots. ") and answer.contains("Hit!") == noted.is_hit()
    expect answer.contains("{noted.percent}% sure of {low} to {high} ")
    expect number_after(answer, "Points: ") == noted.points()
    expect is_mean_points(number_after(answer, ", session "), notes[earlier.size..])
    expect_panel_figures(answer, notes)
  }
}

test "the verdict follows the whole record as it grows, in either layout" {
  var player = Player.new(each(80, 40), 24, record: record_at(:fifty, clear_hits: 1, misses: 9))
  expect player.screen().contains("Can't tell yet")

  // Two misses alone could be luck.
  for _ in 0..2 {
    _ = player.watch()
    _ = player.press(set_0_to_0 + enter)
  }

  expect player.screen().contains("You're overconfident")

  for _ in 0..5 {
    _ = player.watch()
    _ = player.press(set_0_to_200 + enter)
  }

  expect player.screen().contains("Can't tell yet")
}

test "in a small window, c shows the curve until the next round" {
  var player = Player.new(30, 10, record: record_at(:fifty, clear_hits: 4, misses: 6))
  expect not player.screen().contains("◆")
  curve = player.press("c")
  expect curve.contains("◆")
    and curve.contains("Can't tell yet")
    and curve.contains("Mean points -20")

  _ = player.watch()
  expect player.screen().contains("sure: 40 to 70")
}

test "a mean that ends in a half goes to the even number, in both views and on the aim's page" {
  (rounds, points, mean) = each(
    ([round_of(:ninety, 40, 60, 50), round_of(:ninety, 40, 59, 50)], [180, 181], 180),
    ([round_of(:ninety, 40, 59, 50), round_of(:ninety, 40, 58, 50)], [181, 182], 182),
    ([round_of(:ninety, 40, 60, 70), round_of(:ninety, 41, 60, 70)], [-20, -19], -20),
  )

  expect rounds.map(round => round.points()) == points
  (whole, recent) = both_views(rounds)
  expect whole.contains("Mean points {mean} ") and recent.contains("Mean points {mean} ")
  expect aim_column(aim_screen(rounds), 0).ends_with(" {mean}")
}
