// Draws a range on a number line, with the true count once that's known.
import extra/tui { Frame, Style }
import ./scoring { Count, Range }
import ./styles { muted, strong }

pub const rows = 3
const label_step = 50

// The truth is marked on the first row, above the line and its labels.
pub fn draw(edit frame: Frame, range: Range, style: Style, truth: Count? = none) {
  columns = frame.columns
  frame.put(0, 1, "─".repeat(columns), muted)
  for count in 0..=scoring.max_count by label_step {
    frame.put(column_of(count, columns), 1, "┬", muted)
    put_centered(edit frame, column_of(count, columns), 2, "{count}", muted)
  }

  for column in column_of(range.low, columns)..=column_of(range.high, columns) {
    frame.put(column, 1, "█", style)
  }

  if truth is some(count) { frame.put(column_of(count, columns), 0, "▼", strong) }
}

fn column_of(count: Int, columns: Size) -> Int {
  (count * (columns - 1) + scoring.max_count / 2) / scoring.max_count
}

// A label at either end is moved inward, so that it isn't cut off.
fn put_centered(edit frame: Frame, column: Int, row: Int, label: Str, style: Style) {
  frame.put(max(min(column - label.size / 2, frame.columns - label.size), 0), row, label, style)
}

test "the range and the truth are drawn to scale" {
  var frame = Frame.new((21, rows))
  draw(edit frame, Range { low: 40, high: 70 }, Style {}, truth: 120)
  expect frame.text().lines() == ["            ▼", "┬───████──┬────┬────┬", "0   50   100  150 200"]
}
