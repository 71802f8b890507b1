import ./samples { Results, record_from }

// Makes a record of ten rounds at each of these levels, with this many hits. A generated number of
// hits may be more than all, or fewer than none.
fn ten_each(hits_by_level: [(Level, Int)]) -> Record {
  record_from(hits_by_level.map(((level, hits)) => {
    clear_hits = hits.clamp(0, 10)
    Results { level, clear_hits, misses: 10 - clear_hits }
  }))
}

// The plot is 51 by 11 cells, so a column is 2% and a row is 10%.
fn picture(record: Record) -> Text {
  var frame = Frame.new((margin + 51, 12))
  draw(edit frame, record)
  frame.text()
}

// Reads each marker back as (said, hit), in percent.
fn markers(record: Record) -> List<(Int, Int)> {
  var found = List<(Int, Int)>()
  for row, line in picture(record).lines() {
    for column, char in line.char_list() {
      if char == '◆' { found.push((2 * (column - margin), 100 - 10 * row)) }
    }
  }

  found.sorted()
}

test "each level's marker is at its hit rate" {
  record = ten_each([(:thirty, 0), (:fifty, 5), (:seventy, 4), (:eighty, 6), (:ninety, 10)])
  expect markers(record) == [(30, 0), (50, 50), (70, 40), (80, 60), (90, 100)]
}

test "a level that hasn't been played has no marker" {
  expect markers(Record.new()).is_empty()
  expect markers(ten_each([(:seventy, 3)])) == [(70, 30)]
}

test "the diagonal goes from corner to corner, and the labels are under their levels" {
  lines = picture(Record.new()).lines().map(line => line.char_list())
  for row in 0..=10 { expect '⠁' <= lines[row][margin + 50 - 5 * row] <= '⣿' }
  expect picture(Record.new()).contains("said                30        50        70   80   90")
}

test "a caption makes way for the curve" {
  expect picture(ten_each([(:ninety, 5)])).contains("too sure")
  expect picture(ten_each([(:ninety, 0)])).count("too") == 1
}

test "it can be drawn at any size" (columns: u8, rows: u8, hits: List<(Level, Int)>) {
  var frame = Frame.new((columns, rows))
  draw(edit frame, ten_each(hits))
  expect frame.text().contains("◆") == (columns >= 15 and rows >= 4 and not hits.is_empty())
}
