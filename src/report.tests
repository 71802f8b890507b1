import ./scoring { Range, Round }

fn record_of(level: Level, clear_hits: Size, on_bound: Size, misses: Size) -> Record {
  var record = Record.new()
  for (truth, times) in [(50, clear_hits), (60, on_bound), (70, misses)] {
    for _ in 0..times {
      record.add(Round { level, range: Range { low: 40, high: 60 }, truth })
    }
  }

  record
}

// Narrow, honest ranges give such a record. Luck would, less than once in ten million.
test "hits on a bound aren't put down to luck" {
  expect explanation(record_of(:thirty, 200, 180, 620))
    == "380 hits against 300.0 expected. That could be luck, or the 180 on a bound."
}
