// Records for other tests to judge and to show.
import ./record { Record }
import ./scoring { Count, Level, Range, Round }

// How one level's rounds went.
pub data Results { clear_hits: Size = 0, on_bound: Size = 0, misses: Size = 0 }

fn round_of(level: Level, truth: Count) -> Round {
  Round { level, range: Range { low: 40, high: 60 }, truth }
}

pub fn record_from(by_level: [Results]) -> Record {
  var record = Record.new()
  for at, results in by_level {
    level = Level.all[at]
    for _ in 0..results.clear_hits { record.add(round_of(level, 50)) }
    for _ in 0..results.on_bound { record.add(round_of(level, 60)) }
    for _ in 0..results.misses { record.add(round_of(level, 70)) }
  }

  record
}

// The hits are for 30, 50, 70, 80 and 90%.
pub fn record_with_hits(hits: [Int], rounds_each: Int = 100) -> Record {
  record_from(hits.map(count => Results { clear_hits: count, misses: rounds_each - count }))
}
