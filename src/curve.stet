// Draws the calibration curve: the hit rate at each level, beside the diagonal where the two agree.
import extra/tui { Frame, Style }
import ./plot { Braille, Plot, Point, draw_braille, margin }
import ./record { Record }
import ./scoring { Level }
import ./styles { muted }

const line_style = Style { color: :cyan }
const marker_style = Style { color: :yellow, bold: true }

// The smallest plot has a row each for 0, 50 and 100%, and one for the levels.
pub const min_rows = 4

// Draws nothing if the frame has no room for a plot.
pub fn draw(edit frame: Frame, record: Record) {
  area = Plot { columns: frame.columns - margin, rows: frame.rows - 1 }
  if area.columns < 10 or frame.rows < min_rows { return }
  draw_axes(edit frame, area)
  area.draw_diagonal(edit frame, muted)

  points = Level.all.filter_map(level => {
    Point { x: F64(level.percent) / 100.0, y: try record.at(level).hit_rate() }
  })

  curve = area.path(points)
  draw_captions(edit frame, area, curve)
  draw_braille(edit frame, curve, line_style)
  for point in points {
    (column, row) = area.cell(point)
    frame.put(column, row, "◆", marker_style)
  }
}

fn draw_axes(edit frame: Frame, area: Plot) {
  for row in 0..area.rows { frame.put(margin - 1, row, "│", muted) }
  for percent in [0, 50, 100] {
    (_, row) = area.cell(Point { x: 0.0, y: F64(percent) / 100.0 })
    frame.put(0, row, "{percent}%".pad_start(margin - 1) + "┤", muted)
  }

  frame.put(0, area.rows, "said", muted)
  for level in Level.all {
    (column, _) = area.cell(Point { x: F64(level.percent) / 100.0, y: 0.0 })

    // In a narrow plot, this label would run into its neighbors.
    if level is :eighty and area.columns < 31 { continue }
    frame.put(column, area.rows, "{level.percent}", muted)
  }

  if area.rows >= 5 { frame.put(0, 1, "hit", muted) }
}

// Says what it means to be on each side of the diagonal, where the curve leaves room for that.
fn draw_captions(edit frame: Frame, area: Plot, curve: Braille) {
  if area.rows < 5 or area.columns < 31 { return }
  for (start, row, caption) in [
    (1, 0, "too cautious"),
    (area.columns - 8, area.rows - 1, "too sure"),
  ] {
    is_in_the_way = curve.any((cell, _) => cell.1 == row and start <= cell.0 < start + caption.size)
    if not is_in_the_way { frame.put(margin + start, row, caption, muted) }
  }
}
