// The six verdicts on a record, and the headline and the advice that follow from them.
import ./record { Record }
import ./scoring { Level }
import ./verdict { Verdict }

pub data Findings { whole: Verdict, by_level: List<Verdict> } where by_level.size == Level.all.size

pub table Headline | words: Str {
  overconfident    | "You're overconfident"
  underconfident   | "You're underconfident"
  both             | "Over- and underconfident"
  cannot_tell      | "Can't tell yet"
}

// The levels to name, and the verdict to act on at all the others.
pub data Advice { wider_at: List<Level>, narrower_at: List<Level>, elsewhere: Verdict }

pub fn Findings.of(record: Record) -> Findings {
  claim result.whole == verdict.of(record)
  claim every level: Level { result.at(level) == verdict.of_level(record, level) }

  Findings {
    whole: verdict.of(record),
    by_level: Level.all.map(level => verdict.of_level(record, level)),
  }
}

pub fn Findings.at(self, level: Level) -> Verdict { @by_level[Int(level)] }

pub fn Findings.levels_found(self, found: Verdict) -> List<Level> {
  claim every level: Level { result.has(level) == (@at(level) == found) }

  Level.all.filter(level => @at(level) == found)
}

// A level is marked on the screen if it has a verdict of its own.
pub fn Findings.has_marks(self) -> Bool { @by_level.any(found => found is not :cannot_tell) }

fn Findings.has(self, found: Verdict) -> Bool { @whole == found or @by_level.has(found) }

pub fn Findings.headline(self) -> Headline {
  // It says all that was found, and nothing else.
  claim (result is :overconfident | :both)
    == (@whole is :overconfident or Level.all.any(level => @at(level) is :overconfident))
  claim (result is :underconfident | :both)
    == (@whole is :underconfident or Level.all.any(level => @at(level) is :underconfident))

  match (@has(:overconfident), @has(:underconfident)) {
    (true, true) => :both
    (true, false) => :overconfident
    (false, true) => :underconfident
    (false, false) => :cannot_tell
  }
}

pub fn Findings.advice(self) -> Advice {
  // A level's own verdict comes first, and the whole record's goes for the others.
  claim every level: Level {
    acted_on = if @at(level) is :cannot_tell { @whole } else { @at(level) }
    result.widens(level) == (acted_on is :overconfident)
      and result.narrows(level) == (acted_on is :underconfident)
  }

  // Nobody is sent a way that the headline doesn't call for.
  claim every level: Level {
    (not result.widens(level) or @headline() is :overconfident | :both)
      and (not result.narrows(level) or @headline() is :underconfident | :both)
  }

  Advice {
    wider_at: if @whole is :overconfident { [] } else { @levels_found(:overconfident) },
    narrower_at: if @whole is :underconfident { [] } else { @levels_found(:underconfident) },
    elsewhere: @whole,
  }
}

// These say how a player would read the advice.
spec fn Advice.widens(self, level: Level) -> Bool {
  @wider_at.has(level) or (@elsewhere is :overconfident and not @narrower_at.has(level))
}

spec fn Advice.narrows(self, level: Level) -> Bool {
  @narrower_at.has(level) or (@elsewhere is :underconfident and not @wider_at.has(level))
}
