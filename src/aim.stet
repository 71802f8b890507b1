// Whether a player's ranges sit too low or too high, and what moving them would have earned.
import ./lean
import ./record { Record }
import ./scoring { Round }
import ./shift { Shift }
import ./summary { Summary, is_mean }

// The mean points of the recent rounds, as they were played and with the best shift.
pub data Offer { shift: Shift, mean: Int, shifted_mean: Int }

pub type Aim = too_low(Offer) | too_high(Offer) | cannot_tell

// A smaller shift than this isn't worth making.
const min_shift = 10

// The recent rounds need this many more misses one way than the other, so that old evidence can't
// keep a finding up. The shift isn't enough, since lowering a range also narrows it.
const min_lead = 5

pub fn Aim.of(record: Record) -> Aim {
  claim (result is :too_low(_))
    == (lean.of(:too_low, record.rounds).is_beyond_luck()
      and shift.best(record.recent) >= 10
      and low_misses(record.recent) >= high_misses(record.recent) + 5)
  claim (result is :too_high(_))
    == (lean.of(:too_high, record.rounds).is_beyond_luck()
      and shift.best(record.recent) <= -10
      and high_misses(record.recent) >= low_misses(record.recent) + 5)

  // I'm never told that my aim is off in a way that my last 50 rounds' misses don't lean.
  claim if result is :too_low(_) { low_misses(record.recent) > high_misses(record.recent) }
  claim if result is :too_high(_) { high_misses(record.recent) > low_misses(record.recent) }

  // The shift is the best one, and it points the way that the finding calls for.
  claim if result is :too_low(offer) { offer.shift == shift.best(record.recent) > 0 }
  claim if result is :too_high(offer) { offer.shift == shift.best(record.recent) < 0 }

  // It would really have earned its mean, and more than the ranges did as they were played.
  claim if result is :too_low(offer) | :too_high(offer) {
    played = record.recent.sum(round => round.points())
    earned = shift.earned(record.recent, offer.shift)
    earned > played
      and is_mean(offer.mean, played, record.recent.size)
      and is_mean(offer.shifted_mean, earned, record.recent.size)
  }

  best = shift.best(record.recent)
  recent = Summary.of(record.recent)
  low_lead = recent.too_low - recent.too_high
  if best >= min_shift and low_lead >= min_lead and record.low_lean.is_beyond_luck() {
    :too_low(offer_of(record.recent, best))
  } else if best <= -min_shift and low_lead <= -min_lead and record.high_lean.is_beyond_luck() {
    :too_high(offer_of(record.recent, best))
  } else {
    :cannot_tell
  }
}

spec fn low_misses(rounds: [Round]) -> Int { rounds.count(round => round.truth > round.range.high) }

spec fn high_misses(rounds: [Round]) -> Int { rounds.count(round => round.truth < round.range.low) }

fn offer_of(rounds: [Round], best: Shift) -> Offer {
  require not rounds.is_empty()
  claim result.shift == best
  claim is_mean(result.mean, rounds.sum(round => round.points()), rounds.size)
  claim is_mean(result.shifted_mean, shift.earned(rounds, best), rounds.size)

  Offer {
    shift: best,
    mean: mean_of(rounds),
    shifted_mean: mean_of(rounds.map(round => shift.shifted(round, best))),
  }
}

fn mean_of(rounds: [Round]) -> Int {
  require not rounds.is_empty()
  claim is_mean(result, rounds.sum(round => round.points()), rounds.size)

  Summary.of(rounds).average_points() else panic("there are rounds")
}

pub fn Aim.words(self) -> Str {
  match self {
    :too_low(_) => "You aim too low"
    :too_high(_) => "You aim too high"
    :cannot_tell => "Can't tell your aim yet"
  }
}
