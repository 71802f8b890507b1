// What a player can make out on a screen. Other tests use this to count dots.
import extra/tui { Frame, Style }

// Any named color is the background of somebody's theme, and dim text can be too faint to see. Only
// the terminal's own pair of colors is sure to stand out.
fn stands_out(style: Style) -> Bool {
  style.color is :usual and style.background is :usual and not style.dim
}

// Returns the column and row of each dot that can be seen, and isn't under the cursor.
pub fn visible_dots(frame: Frame) -> Set<(Int, Int)> {
  var found = Set<(Int, Int)>()
  for row, runs in frame.runs() {
    var column = 0
    for run in runs {
      for char in run.text.chars {
        if char == '◉' and stands_out(run.style) and frame.cursor != (column, row) {
          found.add((column, row))
        }

        column += tui.display_width("{char}")
      }
    }
  }

  found
}

test "a dot isn't counted if it could blend in, or the cursor is on it" {
  var frame = Frame.new((12, 2))
  frame.put(0, 0, "◉", Style { color: :black, background: :black })
  frame.put(2, 0, "◉", Style { color: :white })
  frame.put(4, 0, "◉", Style { background: :white })
  frame.put(6, 0, "◉", Style { dim: true })
  frame.put(8, 0, "◉", Style {})
  frame.put(4, 1, "◉", Style { bold: true })
  frame.cursor = (8, 0)
  expect visible_dots(frame).keys() == [(4, 1)]
}
