// Decides whether a record, or one level of it, is too far from calibrated to be luck.
//
// The player sees the verdict after every round. An ordinary significance test, repeated like that,
// would sooner or later accuse everyone. So this uses a likelihood ratio, which for a calibrated
// player is a fair bet that starts at 1. By Ville's inequality, the chance that it ever reaches N
// is at most 1 in N, however long they play.
import ./record { Record }
import ./scoring { Level }
import ./summary { holds, holds_clearly }

pub type Verdict = overconfident | underconfident | cannot_tell

// Each of the two verdicts on the whole record is ever given wrongly to at most 1 player in 50, and
// each of the two on a level to 1 in 1,000. The whole record gets most of the allowance, since it
// has the most rounds to go by, and so is the first to show a player's usual bias.
const evidence_for_whole = 50
const evidence_for_level = 1000

// Together, those chances come to no more than 1 in 20.
claim 20 * (2 * evidence_for_level + 2 * Level.all.size * evidence_for_whole)
  <= evidence_for_whole * evidence_for_level

// The rival explanations: that the odds of a hit are off by one of these factors. The small ones
// find a slight bias in a long record, and the large ones find a gross bias quickly.
const biases = [1.2, 1.5, 2.0, 3.0, 5.0, 10.0]

// Counts are whole numbers, so an honest range holds a little more than its level with its bounds,
// and a little less without them. A count on a bound is taken whichever way favors the player.
pub fn of(record: Record) -> Verdict {
  claim last judge(judged, levels, hits, clear_hits, needed) returned found
    and found == result
    and identical(judged, record)
    and levels == Level.all
    and hits == record.rounds.count(round => holds(round))
    and clear_hits == record.rounds.count(round => holds_clearly(round))
    and needed == evidence_for_whole

  judge(record, Level.all, record.total.hits, record.total.clear_hits, evidence_for_whole)
}

pub fn of_level(record: Record, level: Level) -> Verdict {
  claim last judge(judged, levels, hits, clear_hits, needed) returned found
    and found == result
    and identical(judged, record)
    and levels == [level]
    and hits == record.rounds.count(round => round.level == level and holds(round))
    and clear_hits == record.rounds.count(round => round.level == level and holds_clearly(round))
    and needed == evidence_for_level

  summary = record.at(level)
  judge(record, [level], summary.hits, summary.clear_hits, evidence_for_level)
}

// Says whether the level would be found underconfident if its hits on a bound were clear hits.
pub fn is_spared_by_bounds(record: Record, level: Level) -> Bool {
  hits = record.at(level).hits
  of_level(record, level) is :cannot_tell
    and judge(record, [level], hits, hits, evidence_for_level) is :underconfident
}

// The hits are those of the record's rounds at these levels.
fn judge(record: Record, levels: [Level], hits: Int, clear_hits: Int, needed: Int) -> Verdict {
  if evidence(bias => likelihood_ratio(record, levels, hits, 1.0 / bias)) >= F64(needed) {
    :overconfident
  } else if evidence(bias => likelihood_ratio(record, levels, clear_hits, bias)) >= F64(needed) {
    :underconfident
  } else {
    :cannot_tell
  }
}

// The mean of fair bets is a fair bet, which their maximum wouldn't be.
fn evidence(ratio_for: fn(F64) -> F64) -> F64 {
  var total = 0.0
  for bias in biases { total += ratio_for(bias) }
  total / F64(biases.size)
}

// Returns how many times likelier this many hits would be in the record's rounds at these levels,
// if the odds of a hit were `factor` times what each level says. It's infinite if the ratio is too
// large for a float.
fn likelihood_ratio(record: Record, levels: [Level], hits: Int, factor: F64) -> F64 {
  var log_ratio = F64(hits) * factor.ln()
  for level in levels {
    chance = F64(level.percent) / 100.0
    log_ratio -= F64(record.at(level).rounds) * (1.0 - chance + chance * factor).ln()
  }

  log_ratio.exp()
}
