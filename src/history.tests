import sim
import system { FakeDisk }
import ./scoring { Range }

with Fs, Disk, FileInfo, FileControl = FakeDisk.new()

const hit = Round { level: :ninety, range: Range { low: 40, high: 70 }, truth: 55 }
const miss = Round { level: :fifty, range: Range { low: 20, high: 25 }, truth: 31 }

test "there's no history at first" { expect load("history.json").rounds().is_empty() }

test "sessions that take turns keep each other's rounds, and a repeated save adds nothing" {
  save("history.json", "a", [hit])
  save("history.json", "b", [miss])
  save("history.json", "a", [hit, hit])
  save("history.json", "a", [hit, hit])
  expect load("history.json").rounds() == [hit, miss, hit]
}

// A session may play several rounds, or none, between two of its saves.
data Turn { session: u8, played: List<Round> }

test "however sessions take turns, rounds are in the order that they were first saved" (
  turns: List<Turn>,
) {
  run_as_written()
  var by_session = Map<Text, List<Round>>(), in_order = List<Round>()
  for turn in turns.first_items(12) {
    session = "session {turn.session % 3}"
    edit rounds = by_session.get_or_insert(session, [])
    rounds.extend(turn.played.first_items(3))
    in_order.extend(turn.played.first_items(3))
    save("history.json", session, rounds)
    expect load("history.json").rounds() == in_order
  }
}

test "a history of the earlier form comes first, as it stands" {
  Fs.files["history.json"] = concat([
    `{"sessions":{"b":[{"level":"ninety","range":{"low":40,"high":70},"truth":55}],"c":[],`,
    `"a":[{"level":"fifty","range":{"low":20,"high":25},"truth":31}]}}`,
  ])

  expect load("history.json").rounds() == [hit, miss]
  save("history.json", "0", [miss, hit])
  expect load("history.json").rounds() == [hit, miss, miss, hit]
}

test "a session whose rounds were changed in the file saves them afresh" {
  changed: List<Round> = each([miss], [hit, hit, hit])
  save("history.json", "a", changed)
  save("history.json", "b", [miss])
  save("history.json", "a", [hit, hit])
  expect load("history.json").rounds() == [miss, hit, hit]
}

test "any rounds read back as they were saved" (rounds: List<Round>) {
  run_as_written()
  save("history.json", "a", rounds)
  expect load("history.json").rounds() == rounds
}

test "the file is plain JSON" {
  save("history.json", "a", [hit])
  save("history.json", "a", [hit, miss])
  expect Fs.files["history.json"] == concat([
    `{"stet_version":2,"stretches":[{"session":"a","rounds":[`,
    `{"level":"ninety","range":{"low":40,"high":70},"truth":55},`,
    `{"level":"fifty","range":{"low":20,"high":25},"truth":31}]}]}`,
  ])
}

test "a file that isn't a valid history is refused and left alone" {
  contents = each(
    "",
    "shopping list",
    `{}`,
    `{"sessions":{},"added_later":1}`,
    `{"sessions":{"a":[{"level":"ninety","range":{"low":70,"high":40},"truth":55}]}}`,
    `{"sessions":{"a":[{"level":"ninety","range":{"low":40,"high":70},"truth":-1}]}}`,

    // Saving would drop a part of each of these.
    `{"sessions":{"a":[{"level":"ninety","range":{"low":40,"high":70},"truth":55,"note":1}]}}`,
    `{"sessions":{"a":[{"level":"ninety","range":{"low":40,"high":70},"truth":55}],"a":[]}}`,
    `{"stet_version":2,"stretches":[],"sessions":{}}`,
    `{"stet_version":2,"stretches":[{"session":"a","rounds":[],"note":1}]}`,
    `{"stet_version":3,"stretches":[]}`,
  )

  Fs.files["history.json"] = copy contents.bytes
  expect load("history.json") fails json.Error { .. }
  expect save("history.json", "b", [hit]) fails json.Error { .. }
  expect Fs.files["history.json"] == contents
}

test "whatever fails, a round that was saved is kept, and none is doubled" {
  save("history.json", "earlier", [miss])
  var saved = 0
  simulate(() => {
    for played in 1..=3 {
      save("history.json", "a", List.filled(played, hit)) catch _ { continue }
      saved = played
    }
  })

  Disk.restart(Sim.below(9))
  rounds = load("history.json").rounds()
  expect rounds[0] == miss and saved <= rounds.size - 1 <= 3
}
