// The file that keeps every round between sessions.
//
// Each session saves its own list of rounds under its own id. So two that run at once can't erase
// each other's, and saving again after a failure can't count a round twice.
import io
import json { Json }
import ./scoring { Round }

pub type History { pub readonly sessions: Map<Text, List<Round>> }

History is Json { is_saved = true }

// Another session holds the file only while it saves, so a longer wait means that it's suspended.
const max_wait = 2s

pub fn History.rounds(self) -> List<Round> {
  // No session's round is left out or repeated.
  claim every round: Round {
    result.count(other => other == round)
      == @sessions.values().sum(rounds => rounds.count(other => other == round))
  }

  @sessions.values().flat_map(rounds => rounds)
}

fn History.put(edit self, session: Str, rounds: [Round]) {
  claim @sessions.get(session) is some(saved) and saved == rounds
  claim every other: Text {
    if other != session { @sessions.get(other) == (old @sessions).get(other) }
  }

  @sessions[session] = rounds
}

// Only a missing file is an empty history. One that can't be understood fails, and is left alone.
fn parse(contents: [u8]?) -> History {
  json.decode_saved<History>(contents else return History { sessions: Map() })
}

pub fn load(path: Path) -> History {
  contents = io.read(path) catch io.Error { reason: :missing, .. } { return parse(none) }
  parse(contents)
}

// `rounds` is all that this session has played so far.
pub fn save(path: Path, session: Str, rounds: [Round]) {
  io.update(path, wait: max_wait, contents => {
    var history = parse(contents)
    history.put(session, rounds)
    json.encode(history).into_bytes()
  })
}
