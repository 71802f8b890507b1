// The real main keeps every round, or says that it hasn't.
import server/scenarios {
  HostProcess, main_host, power_loss, read_file, remove_file, set_disk_fault, start_command, wait,
  write_file,
}
import ./keystrokes { ctrl_c, enter, set_0_to_0, set_200_to_200, set_30_to_71 }
import ./main {
  frame, play_round, press, quit, saved_rounds, screen, start, usual_file, with_machine,
}
import ./scoring { Level }
import ./sight { aim_column, visible_dots }

test "a round is kept however the program ends, and the next session goes on from it"
    with scenarios {
  with_machine(() => {
    first = start()
    play_round(first)
    match each(0..4) {
      0 => expect quit(first) == 0
      1 => {
        first.type_text(ctrl_c)
        expect first.wait_for_exit(5s) == 130
      }
      2 => first.signal(:term)
      else => first.signal(:kill)
    }

    expect first.wait_for_exit(5s) is not none and saved_rounds() == 1
    second = start()
    play_round(second)
    expect screen(second).contains("Round 2") and quit(second) == 0 and saved_rounds() == 2
  })
}

test "a round that's left unanswered isn't kept" with scenarios {
  with_machine(() => {
    process = start()
    press(process, " ", "enter lock in")
    expect quit(process) == 0 and read_file(usual_file) is none
  })
}

test "--history keeps a separate record" with scenarios {
  with_machine(() => {
    process = start("--history bob.json")
    play_round(process)
    expect quit(process) == 0 and saved_rounds("bob.json") == 1 and saved_rounds() == 0
  })
}

test "the history is under XDG_DATA_HOME if that's set" with scenarios {
  with_machine(settings: ["XDG_DATA_HOME=/data"], () => {
    play_round(start())
    expect saved_rounds("/data/dots/history.json") == 1 and saved_rounds() == 0
  })
}

test "a session that's stopped while it saves doesn't hang another, and neither loses a round"
    with scenarios {
  with_machine(() => {
    (stopped, other) = (start(), start())
    press(stopped, " ", "enter lock in")
    set_disk_fault(:slow(200ms))
    stopped.type_text(enter)
    wait(100ms)
    stopped.signal(:stop)
    set_disk_fault(:ok)

    play_round(other)
    expect screen(other).contains("Not saved")
    stopped.signal(:cont)
    expect quit(stopped) == 0 and quit(other) == 0 and saved_rounds() == 2
  })
}

test "sessions that lock in at the same moment keep all of their rounds" with scenarios {
  with_machine(() => {
    processes = [start(), start(), start()]
    for _ in 0..2 {
      for process in processes { press(process, " ", "enter lock in") }
      for process in processes { process.type_text(enter) }
      for process in processes { press(process, "", "Points:") }
    }

    for process in processes { expect quit(process) == 0 }
    expect saved_rounds() == 6
  })
}

test "rounds go in the order that they were saved, even when sessions ran at the same time"
    with scenarios {
  set_time_limit(120s)
  with_machine(() => {
    (first, second) = (start(), start())
    turns = [(first, set_0_to_0, 1), (second, set_200_to_200, 1), (first, set_0_to_0, 50)]
    for (process, keys, times) in turns {
      // Watching the screen through so many rounds would be slow, so this just waits.
      for _ in 0..times {
        process.type_text(" ")
        wait(5s)
        process.type_text(keys + enter)
        wait(1s)
      }
    }

    expect quit(first) == 0 and quit(second) == 0
    third = start()
    press(third, "m", "Earlier")
    expect aim_column(screen(third), 0).words().list() is ["50", "0", _, "50", "0", _]
    expect aim_column(screen(third), 1).words().list() is ["2", "0", _, "1", "1", _]
  })
}

test "a full disk is reported, and the round is saved once there's room" with scenarios {
  with_machine(() => {
    process = start()
    main_host().edit_disk(disk => disk.free_bytes = 0)
    play_round(process)
    expect screen(process).contains("Not saved")

    main_host().edit_disk(disk => disk.free_bytes = 1_000_000)
    play_round(process)
    expect not screen(process).contains("Not saved") and saved_rounds() == 2
    expect quit(process) == 0
  })
}

test "the answer is shown only once its round would survive a power loss" with scenarios {
  with_machine(() => {
    process = start()
    press(process, " ", "enter lock in")
    set_disk_fault(:slow(200ms))
    process.type_text(enter)
    for _ in 0..1000 {
      if screen(process).contains("Points:") { break }
      wait(10ms)
    }

    expect screen(process).contains("Points:")
    power_loss()
    expect saved_rounds() == 1
  })
}

test "a round is kept if the key that ends the program comes right behind Enter" with scenarios {
  with_machine(() => {
    process = start()
    press(process, " ", "enter lock in")
    (keys, exit_code) = each((enter + "q", 0), (enter + ctrl_c, 130))
    process.type_text(keys)
    expect process.wait_for_exit(5s) == exit_code and saved_rounds() == 1
  })
}

test "the file holds the round as it was played" with scenarios {
  with_machine(() => {
    process = start()
    press(process, " ", "◉")
    seen = visible_dots(frame(process)).size
    press(process, "", "enter lock in")
    level = Level.all.first_where(level => screen(process).contains("Be {level.percent}% sure"))
      else panic("no level is named")
    press(process, set_30_to_71 + enter, "Points:")
    round = `[{"level":"` + level.name + `","range":{"low":30,"high":71},"truth":` + "{seen}" + `}]`
    expect (read_file(usual_file) else "").contains(round)
  })
}

test "a save that failed is tried again however the program ends" with scenarios {
  with_machine(() => {
    process = start()
    main_host().edit_disk(disk => disk.free_bytes = 0)
    play_round(process)
    expect screen(process).contains("Not saved") and saved_rounds() == 0

    main_host().edit_disk(disk => disk.free_bytes = 1_000_000)
    match each(0..4) {
      0 => process.type_text("q")
      1 => process.type_text(ctrl_c)
      2 => process.signal(:term)
      else => process.signal(:hup)
    }

    expect process.wait_for_exit(5s) is not none and saved_rounds() == 1
  })
}

test "a history that can't be read isn't taken for an empty one" with scenarios {
  with_machine(() => {
    write_file("old/rounds.json", `{"sessions":{}}`)
    process = start_command("--history old", has_terminal: true)
    expect process.wait_for_exit(5s) == 1
    expect process.terminal_output().contains("can't read the history")
  })
}

test "rounds that never get saved are reported at the end" with scenarios {
  with_machine(() => {
    process = start()
    play_round(process)
    main_host().edit_disk(disk => disk.free_bytes = 0)
    play_round(process)
    expect quit(process) == 1 and saved_rounds() == 1
    expect process.terminal_output().contains("couldn't save the last 1 of this session's rounds")
  })
}

test "a file that isn't a history is left alone" with scenarios {
  with_machine(() => {
    write_file("list.txt", "shopping list")
    process = start_command("--history list.txt", has_terminal: true)
    expect process.wait_for_exit(5s) == 1 and read_file("list.txt") == "shopping list"
    expect process.terminal_output().contains("can't read the history")
  })
}

fn expect_warning(process: HostProcess, columns: Int, warning: Str) {
  process.resize(columns, 24)
  wait(1s)
  expect screen(process).lines().has(warning)
}

test "a warning leaves out the file and then the reason, even if the file's name has a colon"
    with scenarios {
  with_machine(() => {
    write_file("a:b/other", "")
    remove_file("a:b/other")  // This leaves its folder.
    process = start("--history a:b/h.json")
    main_host().edit_disk(disk => disk.folders.retain((folder, _) => not folder.ends_with("a:b")))
    play_round(process)
    expect_warning(process, 80, `Not saved: "a:b/h.json": no such file or folder`)
    expect_warning(process, 40, "Not saved: no such file or folder")
    expect_warning(process, 30, "Not saved")
    expect quit(process) == 1
  })
}

test "a history that's spoiled during play gets a warning, and is left alone" with scenarios {
  with_machine(() => {
    process = start()
    write_file(usual_file, "oops")
    play_round(process)
    expect_warning(process, 80, "Not saved: must be JSON, but has a syntax error at byte 0")
    expect_warning(process, 50, "Not saved")
    expect quit(process) == 1 and read_file(usual_file) == "oops"
  })
}

test "a warning leaves out the place in a spoiled history before the reason" with scenarios {
  with_machine(() => {
    process = start()
    write_file(usual_file, `{}`)
    play_round(process)
    expect_warning(process, 80, `Not saved: "sessions": is needed`)
    expect_warning(process, 30, "Not saved: is needed")
  })
}
