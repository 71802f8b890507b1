// Records for other tests to judge and to show.
import ./record { Record }
import ./scoring { Count, Level, Range, Round }
import ./warning { Warning }

// The player was this sure of `low` to `high`, and `truth` dots were shown.
pub fn round_of(level: Level, low: Count, high: Count, truth: Count) -> Round {
  Round { level, range: Range { low, high }, truth }
}

// Gives a round for each of the counts, so many times over, with the same level and range.
pub fn rounds_of(
  level: Level,
  low: Count,
  high: Count,
  counts: [Count],
  times: Size = 1,
) -> List<Round> {
  List.filled_by(times * counts.size, at => round_of(level, low, high, counts[at % counts.size]))
}

// Three in every five of these rounds are missed too low, and the others are hits.
pub fn undercounts(rounds: Size) -> List<Round> {
  require rounds % 5 == 0

  rounds_of(:fifty, 40, 60, [70, 70, 70, 50, 50], times: rounds / 5)
}

// Fifty rounds with nothing to find: 30 hits, and 10 misses on each side.
pub const mended = rounds_of(:fifty, 40, 60, [50, 50, 50, 65, 35], times: 10)

// How one level's rounds went, all with the range 40 to 60.
pub data Results { level: Level, clear_hits: Size = 0, on_bound: Size = 0, misses: Size = 0 }

pub fn Results.hits(self) -> Int { @clear_hits + @on_bound }

pub fn Results.rounds(self) -> Int { @hits() + @misses }

pub fn record_from(by_level: [Results]) -> Record {
  var record = Record.new()
  for results in by_level {
    level = results.level
    for _ in 0..results.clear_hits { record.add(round_of(level, 40, 60, 50)) }
    for _ in 0..results.on_bound { record.add(round_of(level, 40, 60, 60)) }
    for _ in 0..results.misses { record.add(round_of(level, 40, 60, 70)) }
  }

  record
}

pub fn record_at(
  level: Level,
  clear_hits: Size = 0,
  on_bound: Size = 0,
  misses: Size = 0,
) -> Record {
  record_from([Results { level, clear_hits, on_bound, misses }])
}

// The hits are for 30, 50, 70, 80 and 90%.
pub fn record_with_hits(hits: [Int], rounds_each: Int = 100) -> Record {
  record_from(Level.all.map(level => {
    Results { level, clear_hits: hits[Int(level)], misses: rounds_each - hits[Int(level)] }
  }))
}

// Moving hits leaves the total as it was, so the errors that it makes cancel out.
pub type Change =
  | move_hits(from: Level, to: Level, count: u8)
  | put_on_bound(Level, count: u8)
  | add_hits(Level, count: u8)
  | add_misses(Level, count: u8)

pub type Changes = List<Change> where it.size <= 6

// Starts from 100 perfectly calibrated rounds at each level.
pub fn results_after(changes: Changes) -> List<Results> {
  var by_level = Level.all.map(level => Results {
    level,
    clear_hits: level.percent,
    misses: 100 - level.percent,
  })

  for change in changes {
    match change {
      :move_hits(from, to, count) => {
        moved = min(Int(count), min(by_level[Int(from)].clear_hits, by_level[Int(to)].misses))
        by_level[Int(from)].clear_hits -= moved
        by_level[Int(from)].misses += moved
        by_level[Int(to)].clear_hits += moved
        by_level[Int(to)].misses -= moved
      }
      :put_on_bound(level, count) => {
        moved = min(Int(count), by_level[Int(level)].clear_hits)
        by_level[Int(level)].clear_hits -= moved
        by_level[Int(level)].on_bound += moved
      }
      :add_hits(level, count) => by_level[Int(level)].clear_hits += count
      :add_misses(level, count) => by_level[Int(level)].misses += count
    }
  }

  by_level
}

// A block is ten rounds at each level, from 30% up, with these hits on the range 40 to 60. Its
// misses fall on both sides in turn.
pub fn blocks(times: Size, hits: [Int]) -> List<Round> {
  List.filled_by(times * 50, at => {
    level = at / 10 % Level.all.size
    truth = if at % 10 < hits[level] { 50 } else if at % 2 == 0 { 70 } else { 30 }
    round_of(Level.all[level], 40, 60, truth)
  })
}

// The whole of this one doesn't fit in 80 columns.
pub const long_warning = Warning {
  problem: `"/home/annabel/.local/share/dots/history.json": no space left on the disk`,
  reason: "no space left on the disk",
}
