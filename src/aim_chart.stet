// Draws each round's count against the middle of its range, beside the diagonal of perfect aim.
import extra/term_ui as ui
import extra/tui { Frame, Style }
import ./plot { Plot, Point, margin }
import ./scoring { Round }
import ./styles { muted }
import ./wording

// Both axes end at the same multiple of this.
const scale_step = 50

// Their shapes differ as well as their colors. `both` is for a cell with a hit and a miss.
table Mark | symbol: Str | color: tui.Color {
  hit      | "o"         | :green
  miss     | "x"         | :red
  both     | "*"         | :yellow
}

// This has room for the axes' names and the key to the marks.
pub const min_columns = 22

pub fn show(rounds: [Round]) {
  ui.label("true count", style: muted)
  ui.canvas((edit frame) => draw(edit frame, rounds))
  ui.label("middle of your range", style: muted, align: :right)
  key = Mark.all.map(mark => "{mark.symbol} {mark.name}").join("  ")
  wording.show_longest(["{key}  ⠔⠊ perfect aim", key], muted, height: :fixed(1))
}

fn middle(round: Round) -> F64 { F64(round.range.low + round.range.high) / 2.0 }

// Draws nothing if the frame has no room for a plot.
fn draw(edit frame: Frame, rounds: [Round]) {
  area = Plot { columns: frame.columns - margin, rows: frame.rows - 1 }
  if area.columns < 10 or area.rows < 3 { return }

  var top = scale_step
  for round in rounds {
    top = max(top, max(round.truth, (round.range.low + round.range.high).ceil_div(2)))
  }

  top = top.round_up(scale_step)
  draw_axes(edit frame, area, top)
  area.draw_diagonal(edit frame, muted)

  var marks = Map<(Int, Int), Mark>()
  for round in rounds {
    cell = area.cell(Point { x: middle(round) / F64(top), y: F64(round.truth) / F64(top) })
    mark: Mark = if round.is_hit() { :hit } else { :miss }
    marks[cell] = if marks.get(cell) is some(other) and other != mark { :both } else { mark }
  }

  for (column, row), mark in marks {
    frame.put(column, row, mark.symbol, Style { color: mark.color, bold: true })
  }
}

fn draw_axes(edit frame: Frame, area: Plot, top: Int) {
  for row in 0..area.rows { frame.put(margin - 1, row, "│", muted) }
  for count in [0, top / 2, top] {
    share = F64(count) / F64(top)
    (column, row) = area.cell(Point { x: share, y: share })
    label = "{count}"
    frame.put(0, row, label.pad_start(margin - 1) + "┤", muted)
    frame.put(min(column - label.size / 2, frame.columns - label.size), area.rows, label, muted)
  }
}
