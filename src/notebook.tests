// A player's own notes, to check the screen's figures against. They're worked out from the rules
// alone, so keep them apart from the code that they check.
import ./scoring { Level, Round }
import ./sight { number_after }

// What a player could write down about a round, from the screen alone.
pub data Noted { percent: Int, low: Int, high: Int, seen: Int }

pub fn Noted.of(round: Round) -> Noted {
  Noted {
    percent: round.level.percent,
    low: round.range.low,
    high: round.range.high,
    seen: round.truth,
  }
}

pub fn Noted.is_hit(self) -> Bool { @low <= @seen <= @high }

// This follows README.md, and doesn't use scoring.stet.
pub fn Noted.points(self) -> Int {
  miss = if @seen < @low { @low - @seen } else if @seen > @high { @seen - @high } else { 0 }
  200 - 20 * miss - (100 - @percent) / 10 * (@high - @low)
}

// These follow the words of the rule for the best shift, and don't use shift.stet.
pub fn Noted.moved_by(self, percent: Int) -> Noted {
  [low, high] = [@low, @high].map(bound => {
    min((bound * (100 + percent)).mul_div(1, 100, :half_up) else panic("it's small"), 200)
  }) else panic("there are two bounds")

  Noted { ..self, low, high }
}

pub fn best_percent(notes: [Noted]) -> Int {
  List
    .filled_by(31, at => 5 * at - 50)
    .sorted_by(percent => {
      (-notes.sum(noted => noted.moved_by(percent).points()), percent.abs(), -percent)
    })[0]
}

pub fn is_mean_points(shown: Int, rounds: [Noted]) -> Bool {
  2 * (shown * rounds.size - rounds.sum(round => round.points())).abs() <= rounds.size
}

// Checks the calibration panel's mean, hits and table.
pub fn expect_panel_figures(screen: Str, notes: [Noted]) {
  expect is_mean_points(number_after(screen, "Mean points "), notes)
  hits = notes.count(round => round.is_hit()).with_noun("hit", "hits")
  promised = notes.sum(round => round.percent)
  expect screen.contains(" {hits} against {promised / 100}.{promised / 10 % 10} ")
  for level in Level.all {
    asked = notes.filter(round => round.percent == level.percent)
    rate = 100.0 * (F64(asked.count(round => round.is_hit())) / F64(asked.size))
    hit = if asked.is_empty() { "-" } else { "{rate.to_fixed(0)}%" }
    expect screen.contains(" {level.percent}%{hit.pad_start(7)}{"{asked.size}".pad_start(9)} ")
  }
}

// Checks a column of the aim's table, as `aim_column` reads it.
pub fn expect_column(column: Str, notes: [Noted]) {
  (figures, mean) = column.cut_last(' ')
  promised = notes.sum(noted => noted.percent)
  hits = "{notes.count(noted => noted.is_hit())} {promised / 100}.{promised / 10 % 10}"
  too_low = notes.count(noted => noted.seen > noted.high)
  too_high = notes.count(noted => noted.seen < noted.low)
  expect figures == "{notes.size} {hits} {too_low} {too_high}"
  expect is_mean_points(mean?.to_int() else panic("{column} has no mean"), notes)
}

// Returns the chance that a calibrated player's hits are this far out, on the same side.
pub fn chance_by_luck(level: Level, hits: Int, rounds: Int) -> F64 {
  chance = F64(level.percent) / 100.0
  is_high = 100 * hits > level.percent * rounds
  var total = 0.0, log_exactly = F64(rounds) * (1.0 - chance).ln()
  for count in 0..=rounds {
    if count == hits or (count > hits) == is_high { total += log_exactly.exp() }
    log_exactly += (F64(rounds - count) / F64(count + 1) * chance / (1.0 - chance)).ln()
  }

  total
}

// A level's verdict allows for many looks and six findings. So in these records, it may wait until
// the chance is 7 in a million.
pub const beyond_luck = 0.000001
