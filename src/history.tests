import sim
import system { FakeDisk }
import ./scoring { Range }

with Fs, Disk, FileInfo, FileControl = FakeDisk.new()

const hit = Round { level: :ninety, range: Range { low: 40, high: 70 }, truth: 55 }
const miss = Round { level: :fifty, range: Range { low: 20, high: 25 }, truth: 31 }

test "there's no history at first" { expect load("history.json").rounds().is_empty() }

test "sessions that take turns keep each other's rounds, and a repeated save adds nothing" {
  save("history.json", "a", [hit])
  save("history.json", "b", [miss])
  save("history.json", "a", [hit, hit])
  save("history.json", "a", [hit, hit])
  expect load("history.json").rounds() == [hit, hit, miss]
}

test "any rounds read back as they were saved" (rounds: List<Round>) {
  run_as_written()
  save("history.json", "a", rounds)
  expect load("history.json").rounds() == rounds
}

test "the file is plain JSON" {
  save("history.json", "a", [hit])
  expect Fs.files["history.json"]
    == `{"sessions":{"a":[{"level":"ninety","range":{"low":40,"high":70},"truth":55}]}}`
}

test "a file that isn't a valid history is refused and left alone" {
  contents = each(
    "",
    "shopping list",
    `{}`,
    `{"sessions":{},"added_later":1}`,
    `{"sessions":{"a":[{"level":"ninety","range":{"low":70,"high":40},"truth":55}]}}`,
    `{"sessions":{"a":[{"level":"ninety","range":{"low":40,"high":70},"truth":-1}]}}`,

    // Saving would drop a part of each of these.
    `{"sessions":{"a":[{"level":"ninety","range":{"low":40,"high":70},"truth":55,"note":1}]}}`,
    `{"sessions":{"a":[{"level":"ninety","range":{"low":40,"high":70},"truth":55}],"a":[]}}`,
  )

  Fs.files["history.json"] = copy contents.bytes
  expect load("history.json") fails json.Error { .. }
  expect save("history.json", "b", [hit]) fails json.Error { .. }
  expect Fs.files["history.json"] == contents
}

test "whatever fails, a round that was saved is kept, and none is doubled" {
  save("history.json", "earlier", [miss])
  var saved = 0
  simulate(() => {
    for played in 1..=3 {
      save("history.json", "a", List.filled(played, hit)) catch _ { continue }
      saved = played
    }
  })

  Disk.restart(Sim.below(9))
  rounds = load("history.json").rounds()
  expect rounds[0] == miss and saved <= rounds.size - 1 <= 3
}
