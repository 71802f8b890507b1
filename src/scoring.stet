// What a player is asked, what they answer, and the points that it earns.
//
// The score is the interval score of Winkler (1972), turned so that more is better. It has no
// floor, since one would make a wild gamble pay.

pub const max_count = 200
pub const perfect_points = 200

// The points that are lost for each dot by which the truth is outside the range.
pub const miss_price = 20

// A number of dots.
pub type Count = Int where 0 <= it <= max_count

// A level of confidence. `width_price` is the points that are lost for each dot of a range's width.
pub table Level | percent: Int | width_price: Int {
  thirty        | 30           | 7
  fifty         | 50           | 5
  seventy       | 70           | 3
  eighty        | 80           | 2
  ninety        | 90           | 1
}

// Both bounds are part of the range.
pub data Range { low: Count, high: Count } where low <= high

// A round that has been played.
pub data Round { level: Level, range: Range, truth: Count }

pub fn Range.width(self) -> Int { @high - @low }

pub fn Round.is_hit(self) -> Bool { @range.low <= @truth <= @range.high }

// Returns how far the truth is from the nearer bound, or 0 if it's in the range.
pub fn Round.miss_distance(self) -> Int {
  claim (result == 0) == @is_hit()

  max(@range.low - @truth, 0) + max(@truth - @range.high, 0)
}

pub fn Round.width_cost(self) -> Int { @level.width_price * @range.width() }

pub fn Round.miss_cost(self) -> Int { miss_price * @miss_distance() }

pub fn Round.points(self) -> Int {
  // Only naming the exact count is perfect.
  claim result <= perfect_points
  claim (result == perfect_points) == (@range.low == @truth and @range.high == @truth)

  // Covering every count earns nothing, though it can't miss.
  claim if @range.low == 0 and @range.high == max_count { result <= 0 }

  // These are the prices that the player is told.
  claim result
    == 200
      - (100 - @level.percent) / 10 * (@range.high - @range.low)
      - 20 * (@truth - @truth.clamp(@range.low, @range.high)).abs()

  perfect_points - @width_cost() - @miss_cost()
}
