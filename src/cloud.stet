// A cloud of dots, made for a window of one size.
import ./scoring { Count }

// A cell is about twice as tall as it's wide, so a dot takes two columns. That also keeps
// neighboring dots from running together.
pub const dot_width = 2

// The window's size in cells.
pub data Window { columns: Size, rows: Size }

// A dot's place, in dots from the left and rows from the top.
pub data Spot { x: Int, y: Int }

pub fn Window.has(self, spot: Spot) -> Bool {
  0 <= spot.x < @columns / dot_width and 0 <= spot.y < @rows
}

pub type Cloud { pub readonly window: Window, pub readonly dots: List<Spot> = [] }
  // No dot is off the screen, even in part.
  claim every dot in @dots {
    0 <= dot.x and (dot.x + 1) * dot_width <= @window.columns and 0 <= dot.y < @window.rows
  }

  // No dot hides another.
  claim every dot in @dots { @dots.count(other => other == dot) == 1 }
  claim @dots.size <= scoring.max_count

pub fn Cloud.new(window: Window) -> Cloud { Cloud { window } }

// The count isn't stored, so it can't disagree with the dots.
pub fn Cloud.count(self) -> Count { @dots.size }

// Adds a dot, unless it wouldn't be seen there.
pub fn Cloud.offer(edit self, spot: Spot) {
  require @dots.size < scoring.max_count

  if @window.has(spot) and not @dots.has(spot) { @dots.push(spot) }
}
