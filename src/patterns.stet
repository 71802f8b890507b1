// Scatters dots in varied patterns, so that neither a cloud's area nor its density gives its count.
// A pattern only proposes spots, and the Cloud decides which can be seen.
import math { tau }
import random { Rng }
import ./cloud { Cloud, Spot, Window }

pub const min_columns = 30
pub const min_rows = 10

// Fewer dots than this could be counted at a glance.
pub const fewest_dots = 20
pub const most_dots = 150

// A cloud covers at most one spot in this many, so that it stays a scatter.
const spots_per_dot = 3

// This share of the proposals ignores the pattern, so a crowded one can't stall the search.
const stray_share = 0.1

// A place in the window, where both coordinates go from 0 to 1.
data Point { x: F64, y: F64 }

type Pattern =
  | even
  | clusters(centers: List<Point>, spread: F64)
  | ring(radius: F64)
  | wave(phase: F64, cycles: F64)

pub fn fits(window: Window) -> Bool { window.columns >= min_columns and window.rows >= min_rows }

// Returns a new cloud, or none if the window is too small for one.
pub fn scatter(window: Window, edit rng: Rng) -> Cloud? {
  claim (result is not none) == fits(window)
  claim if result is some(made) { made.window == window }

  if not fits(window) { return none }
  count = choose_count(window, edit rng)
  pattern = choose_pattern(edit rng)
  var made = Cloud.new(window)
  while made.count() < count {
    point = if rng.chance(stray_share) { anywhere(edit rng) } else { pattern.sample(edit rng) }
    if point.spot_in(window) is some(spot) { made.offer(spot) }
  }

  made
}

// The eye judges counts by ratio, so each doubling is equally likely.
fn choose_count(window: Window, edit rng: Rng) -> Int {
  most = min(most_dots, window.columns / cloud.dot_width * window.rows / spots_per_dot)
  count = F64(fewest_dots) * (F64(most) / F64(fewest_dots)).pow(rng.float())
  count.round().to_int(fewest_dots, most) else panic("the count is between its limits")
}

fn choose_pattern(edit rng: Rng) -> Pattern {
  match rng.below(6) {
    0 | 1 => :even
    2 | 3 => {
      var centers = List<Point>()
      for _ in 0..rng.between(2, 6) {
        centers.push(Point { x: between(0.15, 0.85, edit rng), y: between(0.2, 0.8, edit rng) })
      }

      :clusters(centers, between(0.05, 0.14, edit rng))
    }
    4 => :ring(between(0.22, 0.4, edit rng))
    else => :wave(between(0.0, tau, edit rng), between(0.5, 2.0, edit rng))
  }
}

// The point may be outside the window.
fn Pattern.sample(self, edit rng: Rng) -> Point {
  match self {
    :even => anywhere(edit rng)
    :clusters(centers, spread) => centers[rng.below(centers.size)].blurred(spread, edit rng)
    :ring(radius) => {
      angle = between(0.0, tau, edit rng)
      Point { x: 0.5 + radius * angle.cos(), y: 0.5 + radius * angle.sin() }.blurred(0.04, edit rng)
    }
    :wave(phase, cycles) => {
      x = rng.float()
      Point { x, y: 0.5 + 0.3 * (phase + x * cycles * tau).sin() }.blurred(0.06, edit rng)
    }
  }
}

fn between(low: F64, high: F64, edit rng: Rng) -> F64 { low + (high - low) * rng.float() }

fn anywhere(edit rng: Rng) -> Point { Point { x: rng.float(), y: rng.float() } }

fn Point.blurred(self, spread: F64, edit rng: Rng) -> Point {
  Point { x: @x + spread * rng.normal(), y: @y + spread * rng.normal() }
}

fn Point.spot_in(self, window: Window) -> Spot? {
  Spot {
    x: try (@x * F64(window.columns / cloud.dot_width)).floor().to_int(),
    y: try (@y * F64(window.rows)).floor().to_int(),
  }
}
