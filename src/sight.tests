// What a player can make out on a screen. Other tests use this to count dots and read figures.
import extra/tui { Frame, Style }

// Any named color is the background of somebody's theme, and dim text can be too faint to see. Only
// the terminal's own pair of colors is sure to stand out.
fn stands_out(style: Style) -> Bool {
  style.color is :usual and style.background is :usual and not style.dim
}

// Returns the column and row of each dot that can be seen, and isn't under the cursor.
pub fn visible_dots(frame: Frame) -> Set<(Int, Int)> {
  var found = Set<(Int, Int)>()
  for row, runs in frame.runs() {
    var column = 0
    for run in runs {
      for char in run.text.chars {
        if char == '◉' and stands_out(run.style) and frame.cursor != (column, row) {
          found.add((column, row))
        }

        column += tui.display_width("{char}")
      }
    }
  }

  found
}

// Joins up a screen's rows, so that a sentence can be found wherever it was wrapped.
pub fn prose(screen: Str) -> Text { screen.replace("│", " ").words().list().join(" ") }

// Reads down a column of the aim's table: the rounds, the hits, the hits expected, the misses too
// low and too high, and any mean. Column 0 is for the last 50, and 1 for the earlier rounds.
pub fn aim_column(screen: Str, column: Size) -> Text {
  var figures = List<Text>()
  for name in ["rounds", "hits", "hits expected", "too low", "too high", "mean points"] {
    if screen.cut_text("│ {name}  ").1 is some(rest) {
      figures.push(rest.words().get(column) else panic("{name} has no figure"))
    }
  }

  figures.join(" ")
}

// Reads the last 50's misses too low and too high, from the table or the row that stands for it.
pub fn recent_misses(screen: Str) -> (Int?, Int?) {
  if aim_column(screen, 0).words().list() is [_, _, _, too_low, too_high, ..] {
    return (too_low.to_int(), too_high.to_int())
  }

  (before, after) = screen.cut_text(" too low, ")
  (before.words().last()?.to_int(), after?.cut_text(" too high").0.to_int())
}

test "a dot isn't counted if it could blend in, or the cursor is on it" {
  var frame = Frame.new((12, 2))
  frame.put(0, 0, "◉", Style { color: :black, background: :black })
  frame.put(2, 0, "◉", Style { color: :white })
  frame.put(4, 0, "◉", Style { background: :white })
  frame.put(6, 0, "◉", Style { dim: true })
  frame.put(8, 0, "◉", Style {})
  frame.put(4, 1, "◉", Style { bold: true })
  frame.cursor = (8, 0)
  expect visible_dots(frame).keys() == [(4, 1)]
}
