// The file that keeps every round between sessions.
//
// Rounds are kept in the order that they were first saved, each under its session's id. So two
// sessions that run at once can't erase each other's, and saving again after a failure can't count
// a round twice.
import io
import json { Json }
import ./scoring { Round }

// Rounds that one session saved with no other's in between.
pub data Stretch { session: Text, rounds: List<Round> }

pub type History { pub readonly stretches: List<Stretch> }

History is Json {
  is_saved = true
  version = 2

  fn upgrade(take old: HistoryV1) -> History {
    claim result.stretches.map(stretch => stretch.session) == old.sessions.keys()
    claim result.stretches.map(stretch => stretch.rounds) == old.sessions.values()

    History { stretches: old.sessions.map((session, rounds) => Stretch { session, rounds }) }
  }
}

// This had one list for each session, so it couldn't say how two sessions had taken turns.
data HistoryV1 { sessions: Map<Text, List<Round>> }

HistoryV1 is Json

// Another session holds the file only while it saves, so a longer wait means that it's suspended.
const max_wait = 2s

pub fn History.rounds(self) -> List<Round> {
  claim result == in_order(@stretches)

  // No session's round is left out or repeated.
  claim every round: Round {
    result.count(other => other == round)
      == @stretches.sum(stretch => stretch.rounds.count(other => other == round))
  }

  @stretches.flat_map(stretch => stretch.rounds)
}

// These say which rounds a history holds: all of them, and one session's.
spec fn in_order(stretches: [Stretch]) -> [Round] { stretches.flat_map(stretch => stretch.rounds) }

spec fn played_in(session: Str, stretches: [Stretch]) -> [Round] {
  in_order(stretches.filter(stretch => stretch.session == session))
}

fn History.rounds_of(self, session: Str) -> List<Round> {
  claim result == played_in(session, @stretches)

  @stretches.filter(stretch => stretch.session == session).flat_map(stretch => stretch.rounds)
}

fn History.put(edit self, session: Str, rounds: [Round]) {
  claim played_in(session, @stretches) == rounds
  claim every other: Text {
    if other != session {
      played_in(other, @stretches) == played_in(other, old @stretches)
    }
  }

  // The new rounds go last, and no other moves.
  claim every added: List<Round> {
    if rounds == played_in(session, old @stretches) + added {
      in_order(@stretches) == in_order(old @stretches) + added
    }
  }

  // If someone has edited this session's rounds in the file, it saves them afresh.
  if not rounds.starts_with(@rounds_of(session)) { @forget(session) }

  unsaved = rounds[@rounds_of(session).size..]
  if unsaved.is_empty() { return }
  if edit @stretches.last() is some(latest) and latest.session == session {
    latest.rounds.extend(unsaved)
  } else {
    @stretches.push(Stretch { session, rounds: unsaved })
  }
}

fn History.forget(edit self, session: Str) {
  claim played_in(session, @stretches).is_empty()
  claim every other: Text {
    if other != session {
      played_in(other, @stretches) == played_in(other, old @stretches)
    }
  }

  prove every other: Text {
    if other != session {
      played_in(other, without(session, @stretches)) == played_in(other, @stretches)
    }
  } by {
    others_are_kept(session, other, @stretches)
  }

  @stretches.retain(stretch => stretch.session != session)
}

spec fn without(session: Str, stretches: [Stretch]) -> [Stretch] {
  stretches.filter(stretch => stretch.session != session)
}

proof fn others_are_kept(session: Str, other: Str, stretches: [Stretch]) {
  claim if other != session {
    played_in(other, without(session, stretches)) == played_in(other, stretches)
  }

  if stretches.last() is some(latest) {
    before = stretches[..stretches.size - 1]
    others_are_kept(session, other, before)
  }
}

// Only a missing file is an empty history. One that can't be understood fails, and is left alone.
fn parse(contents: [u8]?) -> History {
  json.decode_saved<History>(contents else return History { stretches: [] })
}

pub fn load(path: Path) -> History {
  contents = io.read(path) catch io.Error { reason: :missing, .. } { return parse(none) }
  parse(contents)
}

// `rounds` is all that this session has played so far.
pub fn save(path: Path, session: Str, rounds: [Round]) {
  io.update(path, wait: max_wait, contents => {
    var history = parse(contents)
    history.put(session, rounds)
    json.encode(history).into_bytes()
  })
}
