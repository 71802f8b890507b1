import ./samples { record_at, round_of }

fn verdict_for(level: Level, hits: Size = 0, on_bound: Size = 0, misses: Size = 0) -> Verdict {
  of(record_at(level, hits, on_bound, misses))
}

// The chances that a player has been given each verdict at some point.
data Chances { overconfident: F64 = 0.0, underconfident: F64 = 0.0 }

// Works out those chances exactly, for a player who's asked these levels in turn, and whose chance
// of a hit is `shift` above the level. It follows every number of hits until its first verdict.
fn chances_of_verdicts(
  levels: [Level],
  rounds: Size,
  shift: F64,
  needed: Int = evidence_for_whole,
) -> Chances {
  var chances = Chances {}, record = Record.new(), undecided_by_hits: List<F64> = [1.0]
  for played in 0..rounds {
    level = levels[played % levels.size]
    record.add(round_of(level, 40, 60, 50))
    hit_chance = F64(level.percent) / 100.0 + shift

    var next = List.filled(played + 2, 0.0)
    for hits, chance in undecided_by_hits {
      next[hits] += chance * (1.0 - hit_chance)
      next[hits + 1] += chance * hit_chance
    }

    for hits in 0..next.size {
      if next[hits] == 0.0 { continue }
      match judge(record, levels, hits, hits, needed) {
        :overconfident => chances.overconfident += replace(edit next[hits], 0.0)
        :underconfident => chances.underconfident += replace(edit next[hits], 0.0)
        :cannot_tell => {}
      }
    }

    undecided_by_hits = next
  }

  chances
}

test "a calibrated player who looks after each of 2,000 rounds is seldom accused" {
  set_time_limit(120s)
  levels: List<Level> = each(copy Level.all[..], [:thirty], [:ninety])
  chances = chances_of_verdicts(levels, 2000, 0.0)
  expect chances.overconfident <= 0.025 and chances.underconfident <= 0.025
}

// The sum counts a player twice if two findings accuse them, so the true chance is lower still.
test "the six findings together accuse at most 1 calibrated player in 20, over 2,000 rounds" {
  set_time_limit(120s)
  var findings: List<Chances> = [chances_of_verdicts(Level.all, 2000, 0.0)]
  for level in Level.all {
    findings.push(chances_of_verdicts([level], 400, 0.0, evidence_for_level))
  }

  var total = 0.0
  for chances in findings { total += chances.overconfident + chances.underconfident }
  expect total <= 0.05
}

test "a player who's 25 points out at one level is nearly always told within 150 of its rounds" {
  level = each(Level.all)
  expect chances_of_verdicts([level], 150, -0.25, evidence_for_level).overconfident > 0.95
  if level.percent <= 70 {
    expect chances_of_verdicts([level], 150, 0.25, evidence_for_level).underconfident > 0.95
  }
}

test "a player who's 25 points overconfident is nearly always told within 100 rounds" {
  chances = chances_of_verdicts(Level.all, 100, -0.25)
  expect chances.overconfident > 0.99 and chances.underconfident < 0.001
}

test "a player who's 10 points underconfident is nearly always told within 500 rounds" {
  chances = chances_of_verdicts(Level.all, 500, 0.1)
  expect chances.underconfident > 0.95 and chances.overconfident < 0.001
}

test "it can't tell from a few rounds" {
  expect of(Record.new()) is :cannot_tell
  expect verdict_for(each(Level.all), misses: each(1, 2)) is :cannot_tell
  expect verdict_for(each(Level.all), hits: each(1, 2)) is :cannot_tell
  expect verdict_for(each(:fifty, :seventy, :eighty, :ninety), hits: 5) is :cannot_tell

  // A calibrated player does this about one time in eight.
  expect verdict_for(:ninety, hits: 20) is :cannot_tell
}

test "a lopsided record gets its verdict" {
  expect verdict_for(:ninety, hits: 10, misses: 10) is :overconfident
  expect verdict_for(:fifty, hits: 19, misses: 1) is :underconfident

  // A calibrated player does this about one time in 1,400.
  expect verdict_for(:thirty, hits: 6) is :underconfident
}

test "a very long record is judged as well" {
  expect verdict_for(:fifty, misses: 100_000) is :overconfident
  expect verdict_for(:fifty, hits: 100_000) is :underconfident
  expect verdict_for(:fifty, hits: 50_000, misses: 50_000) is :cannot_tell
}

test "counts on a bound never count against the player" {
  expect verdict_for(each(Level.all), on_bound: 1000) is :cannot_tell
  expect verdict_for(:fifty, hits: 400, on_bound: 200, misses: 400) is :cannot_tell

  level = each(Level.all)
  expect of_level(record_at(level, on_bound: 1000), level) is :cannot_tell
}

test "a verdict is on the side that the record is on" (
  level: Level,
  hits: u8,
  on_bound: u8,
  misses: u8,
) {
  promised = level.percent * (Int(hits) + on_bound + misses)
  record = record_at(level, hits, on_bound, misses)
  for found in [of(record), of_level(record, level)] {
    match found {
      :overconfident => expect 100 * (Int(hits) + on_bound) < promised
      :underconfident => expect 100 * Int(hits) > promised
      :cannot_tell => {}
    }
  }

  expect Level.all.all(other => other == level or of_level(record, other) is :cannot_tell)
}
