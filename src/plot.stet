// The area inside a chart's axes, and thin lines across it.
import extra/tui { Frame, Style }

// The columns to the left of the plot, for labels such as "100%┤".
pub const margin = 5

// A braille character is a grid of 2 by 4 pixels. These are their bits, by row and column.
const pixel_bits: [[u32; 2]; 4] = [[0x01, 0x08], [0x02, 0x10], [0x04, 0x20], [0x40, 0x80]]
const blank_braille: u32 = 0x2800

// The braille character in each cell that has one, by column and row.
pub type Braille = Map<(Int, Int), u32>

// Both go from 0 to 1, starting at the bottom left.
pub data Point { x: F64, y: F64 }

// The size of the area inside the axes, in cells.
pub data Plot { columns: Int, rows: Int }

// The ends of each axis are in the middle of their cells, so that they line up with their labels.
fn Plot.pixel(self, point: Point) -> (Int, Int) {
  (
    (1.0 + point.x * F64(2 * (@columns - 1))).to_int_clamped(0, 2 * @columns - 1),
    (2.0 + (1.0 - point.y) * F64(4 * (@rows - 1))).to_int_clamped(0, 4 * @rows - 1),
  )
}

// Returns the column and row of the frame that a point is in.
pub fn Plot.cell(self, point: Point) -> (Int, Int) {
  (x, y) = @pixel(point)
  (margin + x / 2, y / 4)
}

// Joins the points with lines that are one pixel thick.
pub fn Plot.path(self, points: [Point]) -> Braille {
  var cells: Braille = Map()
  for at, point in points {
    (from_x, from_y) = @pixel(points[max(at - 1, 0)])
    (to_x, to_y) = @pixel(point)
    steps = max(max((to_x - from_x).abs(), (to_y - from_y).abs()), 1)
    for step in 0..=steps {
      x = from_x + (step * (to_x - from_x) + steps / 2).floor_div(steps)
      y = from_y + (step * (to_y - from_y) + steps / 2).floor_div(steps)
      cells.get_or_insert((x / 2, y / 4), blank_braille) |= pixel_bits[y % 4][x % 2]
    }
  }

  cells
}

pub fn draw_braille(edit frame: Frame, cells: Braille, style: Style) {
  for (column, row), code in cells {
    braille = Char.of(code) else panic("every braille pattern is a character")
    frame.put(margin + column, row, "{braille}", style)
  }
}

pub fn Plot.draw_diagonal(self, edit frame: Frame, style: Style) {
  draw_braille(edit frame, @path([Point { x: 0.0, y: 0.0 }, Point { x: 1.0, y: 1.0 }]), style)
}
