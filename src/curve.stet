// Draws the calibration curve: the hit rate at each level, beside the diagonal where the two agree.
import extra/tui { Frame, Style }
import ./record { Record }
import ./scoring { Level }

const muted = Style { dim: true }
const line_style = Style { color: :cyan }
const marker_style = Style { color: :yellow, bold: true }

// The columns to the left of the plot, for labels such as "100%┤".
const margin = 5

// The smallest plot has a row each for 0, 50 and 100%, and one for the levels.
pub const min_rows = 4

// A braille character is a grid of 2 by 4 pixels. These are their bits, by row and column.
const pixel_bits: [[u32; 2]; 4] = [[0x01, 0x08], [0x02, 0x10], [0x04, 0x20], [0x40, 0x80]]
const blank_braille: u32 = 0x2800

// The braille character in each cell that has one, by column and row.
type Braille = Map<(Int, Int), u32>

// Both go from 0 to 1.
data Point { said: F64, hit: F64 }

// The size of the area inside the axes, in cells.
data Plot { columns: Int, rows: Int }

// Draws nothing if the frame has no room for a plot.
pub fn draw(edit frame: Frame, record: Record) {
  plot = Plot { columns: frame.columns - margin, rows: frame.rows - 1 }
  if plot.columns < 10 or frame.rows < min_rows { return }
  plot.draw_axes(edit frame)
  draw_braille(
    edit frame,
    plot.path([Point { said: 0.0, hit: 0.0 }, Point { said: 1.0, hit: 1.0 }]),
    muted,
  )

  points = Level.all.filter_map(level => {
    Point { said: F64(level.percent) / 100.0, hit: try record.tally(level).hit_rate() }
  })

  curve = plot.path(points)
  plot.draw_captions(edit frame, curve)
  draw_braille(edit frame, curve, line_style)
  for point in points {
    (x, y) = plot.pixel(point)
    frame.put(margin + x / 2, y / 4, "◆", marker_style)
  }
}

// The ends of each axis are in the middle of their cells, so that they line up with their labels.
fn Plot.pixel(self, point: Point) -> (Int, Int) {
  (
    (1.0 + point.said * F64(2 * (@columns - 1))).to_int_clamped(0, 2 * @columns - 1),
    (2.0 + (1.0 - point.hit) * F64(4 * (@rows - 1))).to_int_clamped(0, 4 * @rows - 1),
  )
}

fn Plot.draw_axes(self, edit frame: Frame) {
  for row in 0..@rows { frame.put(margin - 1, row, "│", muted) }
  for percent in [0, 50, 100] {
    (_, y) = @pixel(Point { said: 0.0, hit: F64(percent) / 100.0 })
    frame.put(0, y / 4, "{percent}%".pad_start(margin - 1) + "┤", muted)
  }

  frame.put(0, @rows, "said", muted)
  for level in Level.all {
    (x, _) = @pixel(Point { said: F64(level.percent) / 100.0, hit: 0.0 })

    // In a narrow plot, this label would run into its neighbors.
    if level is :eighty and @columns < 31 { continue }
    frame.put(margin + x / 2, @rows, "{level.percent}", muted)
  }

  if @rows >= 5 { frame.put(0, 1, "hit", muted) }
}

// Says what it means to be on each side of the diagonal, where the curve leaves room for that.
fn Plot.draw_captions(self, edit frame: Frame, curve: Braille) {
  if @rows < 5 or @columns < 31 { return }
  for (start, row, caption) in [(1, 0, "too cautious"), (@columns - 8, @rows - 1, "too sure")] {
    is_in_the_way = curve.any((cell, _) => cell.1 == row and start <= cell.0 < start + caption.size)
    if not is_in_the_way { frame.put(margin + start, row, caption, muted) }
  }
}

// Joins the points with lines that are one pixel thick.
fn Plot.path(self, points: [Point]) -> Braille {
  var cells: Braille = Map()
  for at, point in points {
    (from_x, from_y) = @pixel(points[max(at - 1, 0)])
    (to_x, to_y) = @pixel(point)
    steps = max(max((to_x - from_x).abs(), (to_y - from_y).abs()), 1)
    for step in 0..=steps {
      x = from_x + (step * (to_x - from_x) + steps / 2).floor_div(steps)
      y = from_y + (step * (to_y - from_y) + steps / 2).floor_div(steps)
      cells.get_or_insert((x / 2, y / 4), blank_braille) |= pixel_bits[y % 4][x % 2]
    }
  }

  cells
}

fn draw_braille(edit frame: Frame, cells: Braille, style: Style) {
  for (column, row), code in cells {
    braille = Char.of(code) else panic("every braille pattern is a character")
    frame.put(margin + column, row, "{braille}", style)
  }
}
