import ./notebook { beyond_luck, chance_by_luck }
import ./samples { Changes, mended, record_from, results_after, rounds_of }

// The panel as it's drawn below the round, in a window of 80 by 24.
fn panel(record: Record, span: Span = :all_rounds) -> Text {
  var session = ui.Session.new((80, 14))
  session
    .render((edit provider) => with ui.View = edit provider { show(record, Record.new(), span) })
    .text()
}

// A count on a bound goes whichever way favors the player.
test "a level that luck can't explain is in the headline, whatever the other levels do" (
  changes: Changes,
) {
  by_level = results_after(changes)
  shown = panel(record_from(by_level))
  says_both = shown.contains("Over- and underconfident")
  for results in by_level {
    level = results.level
    promised = level.percent * results.rounds()
    if 100 * results.hits() < promised
        and chance_by_luck(level, results.hits(), results.rounds()) < beyond_luck {
      expect says_both or shown.contains("You're overconfident")
    }

    if 100 * results.clear_hits > promised
        and chance_by_luck(level, results.clear_hits, results.rounds()) < beyond_luck {
      expect says_both or shown.contains("You're underconfident")
    }
  }
}

test "the panel for the last 50 has their curve and figures, and nothing of the older rounds" {
  shown =
    panel(Record.of(rounds_of(:fifty, 40, 60, [70, 30], times: 100) + mended), :last_50).lines()
  expect shown[0].contains("Calibration: Last 50")
  expect shown[1..] == panel(Record.of(mended)).lines()[1..]
}

test "a lopsided last 50 that the whole record doesn't confirm isn't put down to luck" {
  (rounds, hits) = each(
    (
      rounds_of(:fifty, 40, 60, [50, 70], times: 2000)
        + rounds_of(:fifty, 40, 60, [70, 30], times: 25),
      0,
    ),
    (
      rounds_of(:fifty, 40, 60, [70, 30], times: 100) + rounds_of(:fifty, 40, 60, [50], times: 50),
      50,
    ),
  )

  record = Record.of(rounds)
  expect explanation.of(record.last_50(), Findings.of_last_50(record))
    == "{hits} hits against 25.0 expected. These 50 look off, but your whole record doesn't confirm it."
  shown = panel(record, :last_50)
  expect shown.contains("Can't tell yet") and shown.contains("confirm it.")
  expect not shown.contains("over") and not shown.contains("under")
}
