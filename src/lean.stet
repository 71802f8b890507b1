// Decides whether a player's misses lean too far one way to be luck.
//
// If a range leaves as much doubt above as below, a miss is a toss of a fair coin, however wide the
// range is. So a bet on one side is fair, and as in verdict.stet, the chance that a purse of 1 ever
// grows to N is at most 1 in N.
//
// One bet on the whole record would be lost for good after a long lean to the other side. So the
// purse is split, and a new part of it is staked at each miss, and left to ride from then on.
import ./scoring { Round }

pub type Way = too_low | too_high

const evidence_needed = 40

// Together, the two ways' chances of error come to no more than 1 in 20.
claim 20 * Way.all.size <= evidence_needed

// The rival explanations: that one of these shares of the misses goes this way.
const shares = [0.55, 0.6, 0.7, 0.8, 0.9, 0.97]

// An infinite float could never fall again. Giving up winnings keeps a bet fair.
const max_winnings = 1e100

// The evidence for one way, with what's been won on each rival explanation.
pub type Lean { tosses: Size = 0, winnings: [F64; shares.size] = [0.0; shares.size] }

pub fn Lean.new() -> Lean { Lean {} }

// What a round says about aiming one way.
type Toss = this_way | other_way | neither

// Counts are whole numbers, so even an honest range may leave more doubt on one side, by as much as
// it has on its other bound. So a count on that bound is taken as a miss beyond it.
fn toss(way: Way, round: Round) -> Toss {
  claim if way is :too_low {
    (result is :this_way) == (round.truth > round.range.high)
      and (result is :other_way) == (round.truth <= round.range.low)
  } else {
    (result is :this_way) == (round.truth < round.range.low)
      and (result is :other_way) == (round.truth >= round.range.high)
  }

  (above_low, below_high) = (round.truth - round.range.low, round.range.high - round.truth)
  (room_this_way, room_other_way) = match way {
    :too_low => (below_high, above_low)
    :too_high => (above_low, below_high)
  }

  if room_this_way < 0 { :this_way } else if room_other_way <= 0 { :other_way } else { :neither }
}

// This falls from 1 so slowly that there's still a fair stake for a lean that begins years later.
fn unstaked(tosses: Int) -> F64 { 1.0 / F64(tosses + 2).log2() }

pub fn Lean.after(self, way: Way, round: Round) -> Lean {
  tossed = toss(way, round)
  if tossed is :neither { return self }
  stake = unstaked(@tosses) - unstaked(@tosses + 1)
  var winnings = @winnings
  for at, share in shares {
    payout = 2.0 * if tossed is :this_way { share } else { 1.0 - share }
    winnings[at] = min((winnings[at] + stake) * payout, max_winnings)
  }

  Lean { tosses: @tosses + 1, winnings }
}

pub spec fn of(way: Way, rounds: [Round]) -> Lean {
  latest = rounds.last() else return Lean.new()
  of(way, rounds[..rounds.size - 1]).after(way, latest)
}

// The mean of fair bets is a fair bet.
fn Lean.evidence(self) -> F64 {
  var total = 0.0
  for won in @winnings { total += won }
  total / F64(shares.size)
}

pub fn Lean.is_beyond_luck(self) -> Bool { @evidence() >= F64(evidence_needed) }
