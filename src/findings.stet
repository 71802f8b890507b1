// The six verdicts on a record, and the headline and the advice that follow from them.
import ./record { Record }
import ./scoring { Level, Round }
import ./summary { Summary, holds }
import ./verdict { Verdict }

pub data Findings {
  whole: Verdict,
  by_level: List<Verdict>,
  exceptions: List<Level> = [],  // The whole record's verdict isn't to be acted on at these.

  // Nothing is found for the last 50, though something would be if they were judged alone.
  last_50_look_off: Bool = false,
}
  where by_level.size == Level.all.size,
    exceptions.all(level => by_level[Int(level)] is :cannot_tell)

pub table Headline | words: Str {
  overconfident    | "You're overconfident"
  underconfident   | "You're underconfident"
  both             | "Over- and underconfident"
  cannot_tell      | "Can't tell yet"
}

// The levels to name, and the verdict to act on at all the others but those in `except_at`.
pub data Advice {
  wider_at: List<Level>,
  narrower_at: List<Level>,
  elsewhere: Verdict,
  except_at: List<Level> = [],
}

pub fn Findings.of(record: Record) -> Findings {
  claim result.whole == verdict.of(record) and result.exceptions.is_empty()
  claim every level: Level { result.at(level) == verdict.of_level(record, level) }

  Findings {
    whole: verdict.of(record),
    by_level: Level.all.map(level => verdict.of_level(record, level)),
  }
}

// Returns those of the record's findings that its last 50 rounds bear out.
//
// The last 50 can't be judged alone. A verdict's limit on error is for one growing record, and
// among ever new sets of 50, luck is sure to give a lopsided one in the end.
pub fn Findings.of_last_50(record: Record) -> Findings {
  claim every way: Verdict {
    if way is not :cannot_tell {
      (result.whole == way) == (verdict.of(record) == way and verdict.of(record.last_50()) == way)
    }
  }

  claim every way: Verdict, level: Level {
    if way is not :cannot_tell {
      (result.at(level) == way)
        == (verdict.of_level(record, level) == way
          and verdict.of_level(record.last_50(), level) == way)
    }
  }

  // A level that has lost its mark is an exception if it still leans against the whole's verdict.
  claim every level: Level {
    mark = verdict.of_level(record, level)
    result.exceptions.has(level)
      == (result.at(level) is :cannot_tell
        and leans_against(result.whole, mark, surplus(record.recent, level)))
  }

  // The two views give opposite advice only for a marked level whose last 50 no longer lean that
  // way.
  claim every level: Level {
    if Findings.of(record).advice().narrows(level) and result.advice().widens(level) {
      verdict.of_level(record, level) is :underconfident and surplus(record.recent, level) <= 0
    }
  }

  claim every level: Level {
    if Findings.of(record).advice().widens(level) and result.advice().narrows(level) {
      verdict.of_level(record, level) is :overconfident and surplus(record.recent, level) >= 0
    }
  }

  overall = Findings.of(record)
  recent = record.last_50()
  alone = Findings.of(recent)
  found = overall.shared_with(alone)
  exceptions = found.exceptions_from(overall, recent)
  last_50_look_off = found.headline() is :cannot_tell and alone.headline() is not :cannot_tell
  Findings { ..found, exceptions, last_50_look_off }
}

// Returns the levels that have lost their mark in `overall`, and still lean that way in `recent`.
fn Findings.exceptions_from(self, overall: Findings, recent: Record) -> List<Level> {
  claim every level: Level {
    result.has(level)
      == (@at(level) is :cannot_tell
        and leans_against(@whole, overall.at(level), surplus(recent.rounds, level)))
  }

  @levels_found(:cannot_tell).filter(level => {
    still_leans_against(@whole, overall.at(level), level, recent.at(level))
  })
}

// Says whether a level's mark is the opposite of `whole`, and its hit rate is on that mark's side.
fn still_leans_against(whole: Verdict, mark: Verdict, level: Level, summary: Summary) -> Bool {
  match (whole, mark) {
    (:overconfident, :underconfident) => 100 * summary.hits > level.percent * summary.rounds
    (:underconfident, :overconfident) => 100 * summary.hits < level.percent * summary.rounds
    else => false
  }
}

fn Findings.shared_with(self, other: Findings) -> Findings {
  // Nobody is called anything that either headline alone wouldn't call them.
  claim result.headline().says_no_more_than(@headline())
  claim result.headline().says_no_more_than(other.headline())

  Findings {
    whole: agreed(@whole, other.whole),
    by_level: Level.all.map(level => agreed(@at(level), other.at(level))),
  }
}

fn agreed(one: Verdict, other: Verdict) -> Verdict {
  if one == other { one } else { :cannot_tell }
}

pub spec fn Headline.says_no_more_than(self, other: Headline) -> Bool {
  self is :cannot_tell or self == other or other is :both
}

pub fn Findings.at(self, level: Level) -> Verdict { @by_level[Int(level)] }

pub fn Findings.levels_found(self, found: Verdict) -> List<Level> {
  claim every level: Level { result.has(level) == (@at(level) == found) }

  Level.all.filter(level => @at(level) == found)
}

// A level is marked on the screen if it has a verdict of its own.
pub fn Findings.has_marks(self) -> Bool { @by_level.any(found => found is not :cannot_tell) }

fn Findings.has(self, found: Verdict) -> Bool { @whole == found or @by_level.has(found) }

pub fn Findings.headline(self) -> Headline {
  // It says all that was found, and nothing else.
  claim (result is :overconfident | :both)
    == (@whole is :overconfident or Level.all.any(level => @at(level) is :overconfident))
  claim (result is :underconfident | :both)
    == (@whole is :underconfident or Level.all.any(level => @at(level) is :underconfident))

  match (@has(:overconfident), @has(:underconfident)) {
    (true, true) => :both
    (true, false) => :overconfident
    (false, true) => :underconfident
    (false, false) => :cannot_tell
  }
}

pub fn Findings.advice(self) -> Advice {
  // A level's own verdict comes first, and the whole record's goes for the others but the
  // exceptions.
  claim every level: Level {
    acted_on = if @at(level) is :cannot_tell and not @exceptions.has(level) {
      @whole
    } else {
      @at(level)
    }

    result.widens(level) == (acted_on is :overconfident)
      and result.narrows(level) == (acted_on is :underconfident)
  }

  // Nobody is sent a way that the headline doesn't call for.
  claim every level: Level {
    (not result.widens(level) or @headline() is :overconfident | :both)
      and (not result.narrows(level) or @headline() is :underconfident | :both)
  }

  Advice {
    wider_at: if @whole is :overconfident { [] } else { @levels_found(:overconfident) },
    narrower_at: if @whole is :underconfident { [] } else { @levels_found(:underconfident) },
    elsewhere: @whole,
    except_at: @exceptions,
  }
}

pub fn Advice.names_levels(self) -> Bool {
  not (@wider_at.is_empty() and @narrower_at.is_empty() and @except_at.is_empty())
}

// This is how many more hits a level has than it promises, in hundredths.
spec fn surplus(rounds: [Round], level: Level) -> Int {
  100 * rounds.count(round => round.level == level and holds(round))
    - level.percent * rounds.count(round => round.level == level)
}

// This says that a level's mark and its surplus of hits both go against the whole's verdict.
spec fn leans_against(whole: Verdict, mark: Verdict, hits_over: Int) -> Bool {
  (whole is :overconfident and mark is :underconfident and hits_over > 0)
    or (whole is :underconfident and mark is :overconfident and hits_over < 0)
}

// These say how a player would read the advice.
spec fn Advice.widens(self, level: Level) -> Bool {
  @wider_at.has(level)
    or (@elsewhere is :overconfident and not @narrower_at.has(level) and not @except_at.has(level))
}

spec fn Advice.narrows(self, level: Level) -> Bool {
  @narrower_at.has(level)
    or (@elsewhere is :underconfident and not @wider_at.has(level) and not @except_at.has(level))
}
