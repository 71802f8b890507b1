// What some rounds would have earned, had every range been raised or lowered by the same share.
import ./scoring { Count, Range, Round }

// In percent. Only the multiples of `step` are tried.
pub type Shift = Int where -50 <= it <= 100

const step = 5

fn shifted_bound(bound: Count, shift: Shift) -> Count {
  // It's the nearest dot, with halves going up, unless that's past 200.
  claim 100 * result - 50 <= bound * (100 + shift)
  claim bound * (100 + shift) < 100 * result + 50 or result == 200

  min((bound * (100 + shift) + 50) / 100, scoring.max_count)
}

pub fn shifted(round: Round, shift: Shift) -> Round {
  claim result.level == round.level and result.truth == round.truth
  claim result.range.low == shifted_bound(round.range.low, shift)
    and result.range.high == shifted_bound(round.range.high, shift)

  low = shifted_bound(round.range.low, shift)
  high = shifted_bound(round.range.high, shift)
  Round { ..round, range: Range { low, high } }
}

pub spec fn earned(rounds: [Round], shift: Shift) -> Int {
  rounds.sum(round => shifted(round, shift).points())
}

// A tie goes to the smaller shift, and then to raising.
pub spec fn is_no_worse(rounds: [Round], shift: Shift, other: Shift) -> Bool {
  if earned(rounds, shift) != earned(rounds, other) {
    earned(rounds, shift) > earned(rounds, other)
  } else {
    shift.abs() < other.abs() or (shift.abs() == other.abs() and shift >= other)
  }
}

pub fn best(rounds: [Round]) -> Shift {
  claim result % 5 == 0
  claim every other: Shift {
    if other % 5 == 0 { is_no_worse(rounds, result, other) }
  }

  // Any shift but 0 earns more than the ranges did as they were.
  claim result == 0 or earned(rounds, result) > rounds.sum(round => round.points())

  var chosen: Shift = 0, most = points_after(rounds, 0)
  for steps in -50 / step..100 / step + 1 {
    invariant chosen % 5 == 0 and most == earned(rounds, chosen)
    invariant every other: Shift {
      if other % 5 == 0 and other < step * steps { is_no_worse(rounds, chosen, other) }
    }

    shift = step * steps
    points = points_after(rounds, shift)
    if points > most or (points == most and shift.abs() <= chosen.abs()) {
      (chosen, most) = (shift, points)
    }
  }

  chosen
}

fn points_after(rounds: [Round], shift: Shift) -> Int {
  claim result == earned(rounds, shift)

  rounds.sum(round => shifted(round, shift).points())
}
