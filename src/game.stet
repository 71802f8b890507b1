// The course of a round, from the flash to the answer. This knows nothing of keys, timers or files.
import random { Rng }
import ./cloud { Cloud, Window }
import ./patterns
import ./record { Record }
import ./scoring { Count, Level, Range, Round }

// Every question starts here, whatever the cloud was, so that it's no hint.
const starting_range = Range { low: 40, high: 70 }

// The cloud is private, so the screen can't show anything about it until the range is locked in.
pub type Question { pub readonly level: Level, pub readonly range: Range, cloud: Cloud }

pub type Phase =
  | welcome
  | get_ready
  | flash(Cloud)
  | guess(Question)
  | answer(Round, Cloud)
  | too_small    // The window had no room for a cloud.
  | resized      // The round was called off, as the window was resized during the flash.
  | unconfirmed  // The round was called off at its question, as its cloud may not have been seen.

// `rounds` are this session's. `record` also covers those that were read `from_history` at the
// start.
pub type Game {
  pub readonly phase: Phase = :welcome,
  pub readonly window: Window = Window { columns: 0, rows: 0 },
  pub readonly record: Record,
  pub readonly rounds: List<Round> = [],
  pub readonly from_history: ProofOnly<List<Round>>,
  levels_to_come: List<Level> = [],
  rng: Rng,
}
  // A cloud is only ever flashed in a window of the size that it was made for.
  claim if @phase is :flash(cloud) { cloud.window == @window }

  // The answer is the number of dots in the cloud.
  claim if @phase is :answer(round, cloud) { round.truth == cloud.dots.size }

  // The record that's judged has every round that was played, once, and no other.
  claim @record.rounds == @from_history + @rounds
  claim every method { @from_history == old @from_history }

  // Only locking in adds a round, and nothing changes one or takes it back.
  claim every method except [lock_in] { @rounds == old @rounds }

  // Nothing else gives an answer, or gets out of a question that isn't withdrawn.
  claim every method except [lock_in] {
    if @phase is :answer(_, _) { @phase == old @phase }
  }

  claim every method except [lock_in, withdraw_question] {
    if old @phase is :guess(before) {
      @phase is :guess(after) and after.cloud == before.cloud and after.level == before.level
    }
  }

  // A question is only ever about the cloud that was just flashed.
  claim every method {
    if @phase is :guess(question) and old @phase is not :guess(_) {
      old @phase == :flash(question.cloud) and question.range == starting_range
    }
  }

  // A cloud doesn't change while it's flashed.
  claim every method {
    if old @phase is :flash(_) and @phase is :flash(_) { @phase == old @phase }
  }

pub fn Game.new(record: Record, seed: u64) -> Game {
  claim result.from_history == record.rounds
    and result.rounds.is_empty()
    and result.phase is :welcome

  Game { record, from_history: proof_only(record.rounds), rng: random.new(seed) }
}

pub fn Game.is_between_rounds(self) -> Bool {
  @phase is :welcome | :answer(_, _) | :too_small | :resized | :unconfirmed
}

// A terminal may cut or rewrap what's on it as it's resized, so nobody knows which dots were seen.
pub fn Game.resize(edit self, window: Window) {
  claim @window == window
  claim @phase
    == if old @phase is :flash(_) and window != old @window { :resized } else { old @phase }

  if @phase is :flash(_) and window != @window { @phase = :resized }
  @window = window
}

pub fn Game.start_round(edit self) {
  if @is_between_rounds() { @phase = :get_ready }
}

pub fn Game.start_flash(edit self) {
  claim if old @phase is :get_ready {
    if patterns.fits(@window) { @phase is :flash(_) } else { @phase is :too_small }
  } else {
    @phase == old @phase
  }

  if @phase is not :get_ready { return }
  @phase = if patterns.scatter(@window, edit @rng) is some(cloud) {
    :flash(cloud)
  } else {
    :too_small
  }
}

pub fn Game.end_flash(edit self) {
  claim if old @phase is :flash(cloud) {
    @phase is :guess(question) and question.cloud == cloud and question.range == starting_range
  } else {
    @phase == old @phase
  }

  :flash(cloud) = copy @phase else return
  @phase = :guess(Question { level: @next_level(), range: starting_range, cloud })
}

// The question's level goes back among those to come.
pub fn Game.withdraw_question(edit self) {
  claim @phase == if old @phase is :guess(_) { :unconfirmed } else { old @phase }

  :guess(question) = @phase else return
  @levels_to_come.push(question.level)
  @rng.shuffle(edit @levels_to_come)
  @phase = :unconfirmed
}

// Levels are dealt like cards, so that every point of the curve fills in at the same pace.
fn Game.next_level(edit self) -> Level {
  if @levels_to_come.is_empty() {
    @levels_to_come.extend(Level.all)
    @rng.shuffle(edit @levels_to_come)
  }

  @levels_to_come.pop() else panic("the levels were just refilled")
}

// Moves each bound by its step. They stop at the ends of the scale, and if one runs into the other,
// it pushes that along.
pub fn Game.nudge(edit self, low_step: i8, high_step: i8) {
  claim if old @phase is :guess(before) {
    @phase is :guess(after) and after.cloud == before.cloud and after.level == before.level
  } else {
    @phase == old @phase
  }

  // If there's room, each bound moves by just its step.
  claim if old @phase is :guess(before) and @phase is :guess(after) {
    if 0 <= before.range.low + low_step <= before.range.high + high_step <= scoring.max_count {
      after.range.low == before.range.low + low_step
        and after.range.high == before.range.high + high_step
    }
  }

  if edit @phase is :guess(question) {
    question.range = nudged(question.range, low_step, high_step)
  }
}

fn nudged(range: Range, low_step: Int, high_step: Int) -> Range {
  low: Count = (range.low + low_step).clamp(0, scoring.max_count)
  high: Count = (range.high + high_step).clamp(0, scoring.max_count)
  if low <= high { return Range { low, high } }

  // If both moved, they meet in the middle.
  meeting = if high_step == 0 { low } else if low_step == 0 { high } else { (low + high) / 2 }
  Range { low: meeting, high: meeting }
}

pub fn Game.lock_in(edit self) {
  claim if old @phase is :guess(question) {
    @phase is :answer(round, cloud)
      and cloud == question.cloud
      and round.level == question.level
      and round.range == question.range
      and @rounds == old @rounds + [round]
  } else {
    @phase == old @phase and @rounds == old @rounds
  }

  claim if old @phase is :guess(_) and @phase is :answer(round, _) {
    @record.rounds == old @record.rounds + [round]
  }

  :guess(question) = @phase else return
  round = Round { level: question.level, range: question.range, truth: question.cloud.count() }
  @record.add(round)
  @rounds.push(round)
  @phase = :answer(round, question.cloud)
}
