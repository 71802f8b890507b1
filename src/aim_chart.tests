import ./samples { round_of, rounds_of }

// The plot is 21 by 21 cells, so a cell is a twentieth of the scale each way.
fn picture(rounds: [Round]) -> Text {
  var frame = Frame.new((margin + 21, 22))
  draw(edit frame, rounds)
  frame.text()
}

// Reads each mark back as (middle, count, symbol), by the scale that the axis gives.
fn marks(rounds: [Round]) -> List<(Int, Int, Char)> {
  shown = picture(rounds)
  top = shown.cut_text("┤").0.trim().to_int() else panic("{shown} has no scale")
  var found = List<(Int, Int, Char)>()
  for row, line in shown.lines() {
    for column, char in line.char_list() {
      if char is 'o' | 'x' | '*' {
        found.push((top * (column - margin) / 20, top * (20 - row) / 20, char))
      }
    }
  }

  found.sorted()
}

test "each round is at its middle and its count, and a hit looks unlike a miss" {
  expect marks(rounds_of(:fifty, 40, 60, [70, 70, 70, 50, 50], times: 10))
    == [(50, 50, 'o'), (50, 70, 'x')]
  expect marks([
    round_of(:fifty, 0, 0, 200),
    round_of(:fifty, 200, 200, 0),
    round_of(:fifty, 100, 140, 140),
  ]) == [(0, 200, 'x'), (120, 140, 'o'), (200, 0, 'x')]
  expect marks([]).is_empty()
}

test "a hit and a miss in one cell don't hide each other" {
  (hit, miss) = (round_of(:fifty, 40, 60, 60), round_of(:fifty, 45, 55, 60))
  expect marks([hit, miss, hit]) == [(50, 60, '*')] and marks([miss, hit, miss]) == [(50, 60, '*')]
}

test "the axes share a scale, and the diagonal goes from corner to corner" {
  lines = picture(rounds_of(:fifty, 40, 60, [70])).lines()
  expect lines[0].starts_with(" 100┤") and lines[10].starts_with("  50┤")
  expect lines[20].starts_with("   0┤") and lines[21] == "     0        50       100"
  for row in 0..=20 {
    expect '⠁' <= lines[row].char_list()[margin + 20 - row] <= '⣿'
  }
}

// A cell is at most 10 dots wide.
test "every round has a mark of its kind in its place" (rounds: List<Round>) {
  found = marks(rounds)
  for round in rounds {
    expect found.any(((x, y, symbol)) => {
      (F64(x) - middle(round)).abs() <= 6.0
        and (y - round.truth).abs() <= 6
        and (symbol == '*' or (symbol == 'o') == round.is_hit())
    })
  }
}

test "it can be drawn at any size" (columns: u8, rows: u8, rounds: List<Round>) {
  var frame = Frame.new((columns, rows))
  draw(edit frame, rounds)
  expect frame.text().contains("┤") == (columns >= 15 and rows >= 4)
}
