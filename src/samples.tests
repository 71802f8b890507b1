// Records for other tests to judge and to show.
import ./record { Record }
import ./scoring { Count, Level, Range, Round }

// How one level's rounds went.
pub data Results { clear_hits: Size = 0, on_bound: Size = 0, misses: Size = 0 }

pub fn Results.hits(self) -> Int { @clear_hits + @on_bound }

pub fn Results.rounds(self) -> Int { @hits() + @misses }

fn round_of(level: Level, truth: Count) -> Round {
  Round { level, range: Range { low: 40, high: 60 }, truth }
}

pub fn record_from(by_level: [Results]) -> Record {
  var record = Record.new()
  for at, results in by_level {
    level = Level.all[at]
    for _ in 0..results.clear_hits { record.add(round_of(level, 50)) }
    for _ in 0..results.on_bound { record.add(round_of(level, 60)) }
    for _ in 0..results.misses { record.add(round_of(level, 70)) }
  }

  record
}

// The hits are for 30, 50, 70, 80 and 90%.
pub fn record_with_hits(hits: [Int], rounds_each: Int = 100) -> Record {
  record_from(hits.map(count => Results { clear_hits: count, misses: rounds_each - count }))
}

// Moving hits leaves the total as it was, so the errors that it makes cancel out.
pub type Change =
  | move_hits(from: Level, to: Level, count: u8)
  | put_on_bound(Level, count: u8)
  | add_hits(Level, count: u8)
  | add_misses(Level, count: u8)

pub type Changes = List<Change> where it.size <= 6

// Starts from 100 perfectly calibrated rounds at each level.
pub fn results_after(changes: Changes) -> List<Results> {
  var by_level =
    Level.all.map(level => Results { clear_hits: level.percent, misses: 100 - level.percent })

  for change in changes {
    match change {
      :move_hits(from, to, count) => {
        moved = min(Int(count), min(by_level[Int(from)].clear_hits, by_level[Int(to)].misses))
        by_level[Int(from)].clear_hits -= moved
        by_level[Int(from)].misses += moved
        by_level[Int(to)].clear_hits += moved
        by_level[Int(to)].misses -= moved
      }
      :put_on_bound(level, count) => {
        moved = min(Int(count), by_level[Int(level)].clear_hits)
        by_level[Int(level)].clear_hits -= moved
        by_level[Int(level)].on_bound += moved
      }
      :add_hits(level, count) => by_level[Int(level)].clear_hits += count
      :add_misses(level, count) => by_level[Int(level)].misses += count
    }
  }

  by_level
}

// Rounds at 50%, with the range 40 to 60 and these counts, so many times over.
pub fn repeated(times: Size, counts: [Count]) -> List<Round> {
  List.filled_by(times * counts.size, at => round_of(:fifty, counts[at % counts.size]))
}

// A block is ten rounds at each level, with these hits. Its misses fall on both sides in turn.
pub fn blocks(times: Size, hits: [Int]) -> List<Round> {
  List.filled_by(times * 50, at => {
    level = at / 10 % Level.all.size
    round_of(
      Level.all[level],
      if at % 10 < hits[level] { 50 } else if at % 2 == 0 { 70 } else { 30 },
    )
  })
}
