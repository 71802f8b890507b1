// Decides whether a record is too far from calibrated to be luck.
//
// The player sees the verdict after every round. An ordinary significance test, repeated like that,
// would sooner or later accuse everyone. So this uses a likelihood ratio, which for a calibrated
// player is a fair bet that starts at 1. By Ville's inequality, the chance that it ever reaches N
// is at most 1 in N, however long they play.
import ./record { Record, holds, holds_clearly }
import ./scoring { Level }

pub type Verdict = overconfident | underconfident | cannot_tell

// Each of the two verdicts is ever given wrongly to at most 1 player in 40.
const evidence_needed = 40.0

// The rival explanations: that the odds of a hit are off by one of these factors. The small ones
// find a slight bias in a long record, and the large ones find a gross bias quickly.
const biases = [1.2, 1.5, 2.0, 3.0, 5.0, 10.0]

// Counts are whole numbers, so an honest range holds a little more than its level with its bounds,
// and a little less without them. A count on a bound is taken whichever way favors the player.
pub fn of(record: Record) -> Verdict {
  claim last judge(judged, hits, clear_hits) returned found
    and found == result
    and identical(judged, record)
    and hits == record.rounds.count(round => holds(round))
    and clear_hits == record.rounds.count(round => holds_clearly(round))

  judge(record, record.hits(), record.clear_hits())
}

fn judge(record: Record, hits: Int, clear_hits: Int) -> Verdict {
  if evidence(bias => likelihood_ratio(record, hits, 1.0 / bias)) >= evidence_needed {
    :overconfident
  } else if evidence(bias => likelihood_ratio(record, clear_hits, bias)) >= evidence_needed {
    :underconfident
  } else {
    :cannot_tell
  }
}

// The mean of fair bets is a fair bet, which their maximum wouldn't be.
fn evidence(ratio_for: fn(F64) -> F64) -> F64 {
  var total = 0.0
  for bias in biases { total += ratio_for(bias) }
  total / F64(biases.size)
}

// Returns how many times likelier this many hits would be in the record's rounds, if the odds of a
// hit were `factor` times what each level says. It's infinite if the ratio is too large for a
// float.
fn likelihood_ratio(record: Record, hits: Int, factor: F64) -> F64 {
  var log_ratio = F64(hits) * factor.ln()
  for level in Level.all {
    chance = F64(level.percent) / 100.0
    log_ratio -= F64(record.tally(level).rounds) * (1.0 - chance + chance * factor).ln()
  }

  log_ratio.exp()
}
