// A player's rounds, added up in all and for each level of confidence. Only the latest are kept one
// by one, since the screen's library copies the record at every key.
import ./lean { Lean }
import ./scoring { Level, Round }
import ./summary { Summary, holds, holds_clearly }

pub const recent_rounds = 50

// `rounds` is there for the claims alone, and takes no room.
pub type Record {
  pub readonly total: Summary = Summary {},
  by_level: [Summary; Level.all.size] = [Summary {}; Level.all.size],
  pub readonly recent: List<Round> = [],
  pub readonly low_lean: Lean = Lean.new(),
  pub readonly high_lean: Lean = Lean.new(),
  pub readonly rounds: ProofOnly<List<Round>> = proof_only([]),
}
  // The totals are those of all the rounds, and each level's figures are those of its own.
  claim @total.sums_up(@rounds)
  claim every level: Level {
    @by_level[Int(level)].sums_up(@rounds.filter(round => round.level == level))
  }

  // The recent rounds are the last 50, in order.
  claim @recent.size == min(@rounds.size, 50) and @recent == @rounds[@rounds.size - @recent.size..]

  // The evidence for each way has weighed every round, once and in order.
  claim identical(@low_lean, lean.of(:too_low, @rounds))
  claim identical(@high_lean, lean.of(:too_high, @rounds))

pub fn Record.new() -> Record {
  claim result.rounds.is_empty()

  Record {}
}

pub fn Record.of(rounds: [Round]) -> Record {
  claim result.rounds == rounds

  var record = Record {}
  for round in rounds { record.add(round) }

  record
}

// Returns a record of just the last 50 rounds, or of all of them if there are fewer.
pub fn Record.last_50(self) -> Record {
  claim result.rounds == @rounds[max(@rounds.size - 50, 0)..]

  // These are the rounds that the aim's page shows.
  claim result.rounds == @recent

  Record.of(@recent)
}

// Adds up all the rounds before the last 50.
pub fn Record.earlier(self) -> Summary {
  claim result.sums_up(@rounds[..@rounds.size - @recent.size])

  @total.without(Summary.of(@recent))
}

pub fn Record.at(self, level: Level) -> Summary {
  claim result.rounds == @rounds.count(round => round.level == level)
  claim result.hits == @rounds.count(round => round.level == level and holds(round))
  claim result.clear_hits == @rounds.count(round => round.level == level and holds_clearly(round))

  @by_level[Int(level)]
}

pub fn Record.add(edit self, round: Round) {
  claim @rounds == old @rounds + [round]

  // Without these steps, the claim on each level's figures takes a long search.
  spec same_level = @rounds.filter(other => other.level == round.level)
  prove @by_level[Int(round.level)].sums_up(same_level)
  @by_level[Int(round.level)].add(round)
  prove @by_level[Int(round.level)].sums_up(same_level + [round])

  @total.add(round)
  if @recent.size == recent_rounds { @recent.remove(0) }
  @recent.push(round)
  @low_lean = @low_lean.after(:too_low, round)
  @high_lean = @high_lean.after(:too_high, round)
  @rounds = proof_only(@rounds + [round])
}
