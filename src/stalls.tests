// The real main scores only dots that were seen, through resizes, stops and stalls.
import random { Rng }
import server/scenarios { HostProcess, becomes_true, wait }
import ./connection {
  Connection, Flow, Valve, Writes, clears_screen, leaves_screen, status_reply, status_request,
}
import ./keystrokes { ctrl_l, ctrl_z, enter }
import ./main {
  frame, play_round, press, quit, saved_rounds, screen, start, with_blockable_machine, with_machine,
}
import ./sight { visible_dots }

with Writes = Valve {}

test "a resize during the flash keeps nothing" with scenarios {
  with_machine(() => {
    process = start()
    press(process, " ", "◉")
    process.resize(80, 20)
    press(process, "", "doesn't count")
    expect quit(process) == 0 and saved_rounds() == 0
  })
}

// The simulated machine resumes from Ctrl-Z by itself, so test/suspend.py has the real thing.
test "Ctrl-Z at any moment of a round leaves its count as it was seen" with scenarios {
  with_machine(() => {
    process = start()
    process.type_text(" ")
    ticks_before = each(0, 5, 6, 7, 13, 14)
    var counts = List<Int>()
    for ticks in 0..40 {
      if ticks == ticks_before { process.type_text(ctrl_z) }
      wait(100ms)
      seen = visible_dots(frame(process)).size
      if seen > 0 { counts.push(seen) }
    }

    press(process, enter, "Points:")
    expect counts.size == 8 and counts.all(seen => screen(process).contains(" {seen} dots."))
  })
}

// The flash's timer and the resize are both waiting when it wakes.
test "a resize while the program is stopped in a flash keeps nothing" with scenarios {
  with_machine(() => {
    process = start()
    press(process, " ", "◉")
    process.signal(:stop)
    wait(3s)
    (columns, rows) = each((80, 23), (79, 24))
    process.resize(columns, rows)
    process.signal(:cont)
    press(process, enter, "doesn't count")
    expect quit(process) == 0 and saved_rounds() == 0
  })
}

test "a terminal that stops reporting its size gets no flash until it has one again"
    with scenarios {
  with_machine(() => {
    process = start()
    process.resize(each(0, 80), 0)
    press(process, " ", "Too small")
    expect not process.terminal_output().contains("◉")

    process.resize(80, 24)
    play_round(process)
    expect quit(process) == 0 and saved_rounds() == 1
  })
}

test "a stop before the flash doesn't use up its time" with scenarios {
  with_machine(() => {
    process = start()
    press(process, " ", "Get ready")
    process.signal(:stop)
    wait(3s)
    process.signal(:cont)
    expect becomes_true(5s, () => screen(process).contains("◉"))
    seen = visible_dots(frame(process)).size
    wait(300ms)
    expect visible_dots(frame(process)).size == seen
    press(process, "", "enter lock in")
    press(process, enter, " {seen} dots.")
  })
}

// The line flows for `after` tenths of a second, and then stalls for `lasting` tenths.
data Stall { after: Tenths, lasting: Tenths }

type Tenths = Int where 0 <= it <= 30
type Stalls = List<Stall> where it.size <= 4

// Nobody could notice output that's held back on the way to a terminal that never replies.
fn expect_whole_flashes(stalls: Stalls) {
  (stalled, does_reply) =
    each((Flow.writes_wait, true), (Flow.writes_wait, false), (Flow.held_back, true))
  with_blockable_machine(() => {
    var line = Connection.new(does_reply)
    line.play_by_sight(100ms, :free)
    for stall in stalls {
      line.play_by_sight(100ms * stall.after, :free)
      line.play_by_sight(100ms * stall.lasting, stalled)
    }

    // This is time for a whole round.
    line.play_by_sight(3s, :free)
    expect not line.scored.is_empty()
  })
}

test "wherever in a round the terminal stalls, the count is of dots that I saw for a whole flash"
    with scenarios {
  expect_whole_flashes([
    Stall { after: each(0, 1, 2, 5, 6, 7, 8, 14, 15, 16), lasting: each(3, 10, 25) },
  ])
}

test "however often the terminal stalls, each count is of dots that I saw for a whole flash" (
  stalls: Stalls,
) with scenarios {
  expect_whole_flashes(stalls)
}

// A Connection fails the test if the round is scored on less than a whole flash.
fn Connection.expect_scored_or_called_off(edit self) {
  @flow(2s)
  is_called_off = @shows("that round doesn't count")
  expect not @shows("resized")
  @lock_in()
  expect @scored.size == if is_called_off { 0 } else { 1 }
}

test "a stall from the very start doesn't get me scored on dots that I never saw" with scenarios {
  with_machine(() => {
    var line = Connection.new()
    line.stall(each(0s, 300ms))
    line.press(" ")
    line.stall(2.5s)
    line.expect_scored_or_called_off()
  })
}

test "a first confirmation leaves a round that I've locked in, and gives a flash its whole time"
    with scenarios {
  with_machine(() => {
    var line = Connection.new()
    line.press(" ")
    line.stall(2s)
    line.lock_in()
    line.press(" ")
    line.stall(1.2s)
    line.flow_until("enter lock in")
    line.lock_in()
    expect line.scored.size == 2
  })
}

test "Enter right behind the terminal's first confirmation is too late" with scenarios {
  with_machine(() => {
    process = start()
    press(process, " ", "enter lock in")
    press(process, status_reply + enter, "didn't confirm the flash in time")
    expect quit(process) == 0 and saved_rounds() == 0
  })
}

test "a round is called off even if the shell took the terminal's first confirmations"
    with scenarios {
  with_machine(() => {
    var line = Connection.new()
    line.press(" ")
    line.stall(2s)
    line.suspend_and_lose_replies()
    line.flow_until("didn't confirm the flash in time")
    line.lock_in()
    expect line.scored.is_empty()
  })
}

test "the reply for a round that was called off isn't taken for the next one's" with scenarios {
  with_machine(() => {
    var line = Connection.new()
    line.flow_until("space flash")
    line.press(" ")
    line.stall(1s)
    line.resize(90, 24)
    line.stall(300ms)
    line.press(" ")
    line.stall(1s)
    if each(true, false) {
      for _ in 0..2 { line.let_through("Get ready") }
      line.stall(2s)
    } else {
      line.flow(30s, bytes_a_second: 960)
    }

    line.expect_scored_or_called_off()
  })
}

test "a stall on returning from Ctrl-Z doesn't cost me the rest of the flash" with scenarios {
  with_machine(() => {
    var line = Connection.new()
    line.flow_until("space flash")
    line.press(" ")
    line.flow_until("◉")
    line.flow(150ms)
    line.press(ctrl_z)
    line.let_through(leaves_screen)
    line.stall(2s)
    line.expect_scored_or_called_off()
  })
}

test "with no stall, a flash takes 0.8 s, whether or not the terminal confirms it or I press Ctrl-Z"
    with scenarios {
  with_machine(() => {
    var line = Connection.new(does_reply: each(true, false))
    keys = each("", ctrl_z)
    for _ in 0..3 {
      line.flow_until("space flash")
      line.press(" ")
      line.flow_until("◉")
      line.flow(150ms)
      line.press(keys)
      line.flow_until("enter lock in")
      line.lock_in()
    }

    expect line.scored.size == 3 and line.scored.all(time_shown => 800ms <= time_shown <= 830ms)
  })
}

// A few ways that can matter for a stall to end partway through the output.
const stopping_points: List<Text> = [status_request, clears_screen, "◉", leaves_screen]

fn Connection.act_at_random(edit self, edit rng: Rng) {
  match rng.below(8) {
    0..=2 => @press(" ")
    3 => @press(ctrl_z)
    4 => @suspend_and_lose_replies()
    5 => @press(ctrl_l)
    6 => @resize(78 + rng.below(3), 24)
    else => {}
  }

  time = 100ms * rng.below(10)
  match rng.below(6) {
    0 => @flow(time)
    1 => @flow(time, bytes_a_second: 960 << rng.below(4))
    2 => @stall(time)
    else => {
      @let_through(stopping_points[rng.below(stopping_points.size)])
      @stall(time)
    }
  }

  if rng.below(3) == 0 { @lock_in() }
}

// The Connection checks each round that's saved. The keys are pressed blind.
test "however stalls, resizes and Ctrl-Z are mixed, I'm scored only on a cloud that was up for 0.8 s" (
  seed: u64,
) with scenarios {
  set_time_limit(120s)
  with_machine(() => {
    var line = Connection.new(), rng = random.new(seed)
    if rng.below(2) == 0 { line.flow_until("space flash") }
    for _ in 0..40 { line.act_at_random(edit rng) }

    // Once the line is well again, the game is too.
    line.stall_until_resumed()
    line.flow(2s)
    line.lock_in()
    line.flow_until("space flash")
    rounds_before = line.scored.size
    line.press(" ")
    line.flow_until("enter lock in")
    line.lock_in()
    expect line.scored.size == rounds_before + 1

    // Each reply that was lost may add a round trip.
    expect line.scored[rounds_before] <= 830ms + connection.tick * line.lost_replies
  })
}

fn requests_from(process: HostProcess) -> Int { process.terminal_output().count(status_request) }

test "a reply that the shell took is asked for again" with scenarios {
  with_machine(() => {
    process = start()
    expect requests_from(process) == 1
    process.type_text(status_reply)
    press(process, " ", "◉")
    expect requests_from(process) == 2
    wait(3s)
    expect screen(process).contains("◉")

    if each(true, false) {
      process.type_text(ctrl_z)
    } else {
      process.signal(:stop)
      wait(1s)
      process.signal(:cont)
    }

    expect becomes_true(5s, () => requests_from(process) == 3)
    process.type_text(status_reply)

    // That could have been the first reply, only late.
    expect becomes_true(5s, () => requests_from(process) == 4)
    press(process, status_reply, "enter lock in")
  })
}

test "after a lost confirmation, Ctrl-L gives the same dots a whole flash, and they're scored"
    with scenarios {
  with_machine(() => {
    var line = Connection.new()
    line.flow_until("space flash")
    line.does_reply = false
    line.press(" ")
    line.flow_until("◉")
    shown = copy line.dots
    line.flow(2s)
    expect line.dots == shown

    line.does_reply = true
    line.press(ctrl_l)
    line.flow(800ms)
    expect line.dots == shown
    line.flow(30ms)
    expect line.shows("enter lock in")
    line.lock_in()
    line.flow_until("{shown.size} dots.")
    expect line.scored.size == 1 and line.scored[0] >= 2.8s
  })
}

test "I can quit while a lost confirmation keeps the dots up" with scenarios {
  with_machine(() => {
    process = start()
    process.type_text(status_reply)
    press(process, " ", "◉")
    wait(10s)
    expect screen(process).contains("◉") and quit(process) == 0 and saved_rounds() == 0
  })
}
