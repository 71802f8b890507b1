import extra/tui { Run }
import ./notebook { beyond_luck, chance_by_luck }
import ./report
import ./samples {
  Changes, blocks, record_at, record_from, record_with_hits, results_after, rounds_of,
}
import ./scoring { Round }

fn explain(record: Record) -> Text { of(record, Findings.of(record)) }

// Narrow, honest ranges give such a record. Luck would, less than once in ten million.
test "hits on a bound aren't put down to luck" {
  expect explain(record_at(:thirty, 200, 180, 620))
    == "380 hits against 300.0 expected. That could be luck, or the 180 on a bound."
}

test "the advice names the levels, unless the whole record speaks for them all" {
  (hits, advice) = each(
    ([38, 58, 76, 80, 68], "Try wider ranges at 90%."),
    ([58, 44, 62, 72, 84], "Try narrower ranges at 30%."),
    ([64, 64, 70, 58, 64], "Try wider ranges at 80% and 90%, and narrower at 30%."),
    ([80, 90, 45, 50, 55], "Try wider ranges at 70%, 80% and 90%, and narrower at 30% and 50%."),
    ([64, 20, 30, 40, 50], "Try narrower ranges at 30%, and wider at the rest."),
    ([64, 80, 80, 90, 64], "Try wider ranges at 90%, and narrower at the rest."),
    ([22, 42, 62, 72, 84], "That's unlikely to be luck, so try wider ranges."),
    ([30, 50, 70, 80, 40], "That's unlikely to be luck, so try wider ranges."),
    ([80, 50, 70, 80, 90], "That's unlikely to be luck, so try narrower ranges."),
  )

  expect explain(record_with_hits(hits)) == "{hits.sum()} hits against 320.0 expected. {advice}"
}

// The verdict waits for odds of up to some thousands to one, as it allows for many looks.
test "luck is given as the only reason just for figures that luck could give" (
  level: Level,
  clear_hits: u8,
  on_bound: u8,
  misses: u8,
) {
  hits = Int(clear_hits) + on_bound
  words = explain(record_at(level, clear_hits, on_bound, misses))
  if words.ends_with("could be luck.") {
    expect chance_by_luck(level, hits, hits + misses) > 0.00001
  }

  if words.contains("bound") {
    expect on_bound > 0 and words.contains(" {on_bound} on a bound")
    expect 100 * hits > level.percent * (hits + misses)
  }
}

test "luck is given as the only reason just where it could explain every level" (changes: Changes) {
  by_level = results_after(changes)
  if explain(record_from(by_level)).ends_with("could be luck.") {
    for results in by_level {
      expect chance_by_luck(results.level, results.hits(), results.rounds()) > beyond_luck
    }
  }
}

fn explain_last_50(rounds: [Round]) -> Text {
  record = Record.of(rounds)
  of(record.last_50(), Findings.of_last_50(record))
}

test "the exceptions are the marked levels whose hits, even on a bound, are strictly on that side" {
  earlier = blocks(9, [9, 9, 1, 1, 1])
  (hits, advice) = each(
    ([4, 6, 4, 4, 4], "Try wider ranges, except at 30% and 50%."),
    ([3, 6, 4, 4, 4], "Try wider ranges, except at 50%."),
    ([4, 5, 4, 4, 4], "Try wider ranges, except at 30%."),
    ([2, 5, 4, 4, 4], "That's unlikely to be luck, so try wider ranges."),
  )

  hit = each(50, 60)
  lately = blocks(1, hits)
    .map(round => if round.is_hit() { Round { ..round, truth: scoring.Count(hit) } } else { round })
  expect explain_last_50(earlier + lately) == "{hits.sum()} hits against 32.0 expected. {advice}"
}

test "a marked level with no rounds in my last 50 isn't named" {
  expect explain_last_50(
    blocks(9, [9, 1, 2, 2, 5]) + rounds_of(:fifty, 40, 60, [70, 30], times: 25)
  ) == "0 hits against 25.0 expected. That's unlikely to be luck, so try wider ranges."
}

// The panel has three rows for it at 80 by 24, below the one for the hits.
test "the advice fits, whichever levels it names and leaves out" {
  is_over = each(true, false)
  var named = List<Level>(), except_at = List<Level>()
  for level in Level.all {
    match each(0..3) {
      0 => named.push(level)
      1 => except_at.push(level)
      else => {}
    }
  }

  advice = if is_over {
    Advice { wider_at: [], narrower_at: named, elsewhere: :overconfident, except_at }
  } else {
    Advice { wider_at: named, narrower_at: [], elsewhere: :underconfident, except_at }
  }

  expect tui.wrap([Run { text: advice_by_level(advice) }], report.figures_width).size <= 3
}
