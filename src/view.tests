import extra/tui
import ./keystrokes { enter }
import ./player { Player, flash_time, get_ready_time }
import ./samples { record_at }
import ./scoring { Level }
import ./sight { prose, visible_dots }
import ./warning { Warning }

test "the dots show for a moment, and vanish before the level is named" {
  var player = Player.new(80, 24)
  expect player.screen().contains("space flash")
  expect player.press(" ").trim() == "Get ready"
  expect player.wait(599ms).trim() == "Get ready"
  flash = player.wait(1ms)
  expect flash.count(dot) >= 20 and flash.replace(dot, "").is_blank()
  expect player.press(" {enter}af") == flash and player.wait(799ms) == flash

  question = player.wait(1ms)
  expect question.count(dot) == 0 and question.contains("% sure: 40 to 70 dots")
}

test "in any window, the count is the number of dots on the screen" (
  columns: u8,
  rows: u8,
  seed: u64,
) {
  var player = Player.new(Int(columns) + 30, rows / 4 + 10, seed)
  seen = player.watch()
  expect player.press(enter).contains("{seen} dots.")
  expect player.app.game.rounds.map(round => round.truth) == [seen]
}

test "every dot can be seen in its place, and nothing else shares the screen" (
  columns: u8,
  rows: u8,
  seed: u64,
  warning: Warning?,
  was_on_curve: Bool,
) {
  var player =
    Player.new(Int(columns) + 30, rows / 4 + 10, seed, record_at(:fifty, clear_hits: 4, misses: 6))
  player.app.warning = warning
  _ = player.press(if was_on_curve { "c " } else { " " })
  flash = player.wait(get_ready_time)
  :flash(shown) = copy player.app.game.phase else panic("there's no flash")
  expect visible_dots(player.frame()) == Set.of(shown.dots.map(spot => (2 * spot.x, spot.y)))
  expect flash.count(dot) == shown.dots.size and flash.replace(dot, "").is_blank()
  expect player.frame().cursor is none
}

test "a dot can be seen in every spot, up to the edges and the corners" {
  (columns, rows) = each((30, 10), (31, 10))
  var full = Cloud.new(Window { columns, rows }), session = ui.Session.new((columns, rows))
  for x in 0..columns {
    for y in 0..rows { full.offer(cloud.Spot { x, y }) }
  }

  frame = session.render((edit provider) => with ui.View = edit provider { show_cloud(full) })
  expect full.count() == 150 and visible_dots(frame).size == 150
}

test "a window that's too small shows no dots, and scores nothing" {
  var player = Player.new(each(0, 1, 2, 29, 80), each(0, 1, 2, 9))
  expect player.watch() == 0
  _ = player.press(enter)
  expect player.app.game.rounds.is_empty()
  expect player.resize(80, 24).contains("at least 30 by 10")
}

test "a resize during the flash is explained" {
  var player = Player.new(80, 24)
  _ = player.press(" ")
  _ = player.wait(get_ready_time)
  expect player.resize(80, 23).contains("that round doesn't count")
}

test "a question is withdrawn, with its reason, if its cloud's time is taken back" {
  (columns, rows) = each((80, 24), (30, 10))
  var player = Player.new(columns, rows)
  _ = player.watch()
  player.time_shown = 0s
  expect prose(player.press(enter))
    .contains("The terminal didn't confirm the flash in time, so that round doesn't count.")
  expect player.app.game.rounds.is_empty()

  seen = player.watch()
  expect player.press(enter).contains("{seen} dots.")
}

test "a cloud fits the terminal, even before the library has heard of a resize" {
  var player = Player.new(80, 24)
  (columns, rows) = each((30, 10), (200, 60))
  player.window = Window { columns, rows }
  _ = player.press(" ")
  _ = player.wait(get_ready_time)
  seen = visible_dots(player.frame()).keys()
  expect seen.all(((column, row)) => column < columns and row < rows)

  _ = player.wait(flash_time)
  expect player.press(enter).contains("{seen.size} dots.")
}

type Step = press_space | press_enter | wait(ms: u8) | finish_timer | resize(columns: u8, rows: u8)

// This goes by the screen alone, and knows nothing of the game's phases.
test "whatever happens, a round's count is what every frame of its flash showed" (
  steps: List<Step>,
) {
  var player = Player.new(80, 24), flash_counts = List<Int>(), was_flashing = false
  for step in steps.first_items(60) {
    rounds_before = player.app.game.rounds.size
    screen = match step {
      :press_space => player.press(" ")
      :press_enter => player.press(enter)
      :wait(ms) => player.wait(Duration.from_ms(ms))
      :finish_timer => player.wait(1s)
      :resize(columns, rows) => player.resize(columns / 2 + 20, rows / 8 + 8)
    }

    seen = player.dots_seen()
    expect seen == screen.count(dot)
    if seen > 0 and not was_flashing { flash_counts.clear() }
    if seen > 0 { flash_counts.push(seen) }
    was_flashing = seen > 0
    if player.app.game.rounds.get(rounds_before) is some(round) {
      expect not flash_counts.is_empty() and flash_counts.all(count => count == round.truth)
      flash_counts.clear()
    }
  }
}

test "two clouds of different counts are followed by the same screen" {
  var screens = Map<Text, Set<Int>>()
  for seed in 0..40 {
    var player = Player.new(80, 24, u64(seed))
    seen = player.watch()
    screens.get_or_insert(player.press("vc"), Set()).add(seen)
  }

  // There's one for each level.
  expect screens.size == 5 and screens.all((_, counts) => counts.size > 1)
}

// Seeds that are followed by the same level, after a small cloud and after a large one.
fn seeds_of_unlike_clouds(columns: Int, rows: Int) -> (u64, u64) {
  var small_by_level = Map<Level, u64>()
  for seed in 0..1000 {
    var game = Game.new(Record.new(), u64(seed))
    game.resize(Window { columns, rows })
    game.start_round()
    game.start_flash()
    :flash(shown) = copy game.phase else panic("there's no flash")
    game.end_flash()
    :guess(question) = game.phase else panic("there's no question")
    if shown.count() < 30 { small_by_level[question.level] = u64(seed) }
    if shown.count() > 45 and small_by_level.get(question.level) is some(small) {
      return (small, u64(seed))
    }
  }

  panic("no two clouds were unlike")
}

type Probe = key(Int) | pause(ms: u16) | resize(columns: u8, rows: u8)
type Probes = List<Probe> where it.size <= 24

// This compares colors too. The keys are any that the screen listens for, apart from Enter.
test "until the range is locked in, nothing tells one cloud from another" (probes: Probes) {
  (columns, rows) = each((80, 24), (30, 10))
  (small_seed, large_seed) = seeds_of_unlike_clouds(columns, rows)
  var small = Player.new(columns, rows, small_seed), large = Player.new(columns, rows, large_seed)
  expect small.watch() < large.watch()
  expect small.frame().runs() == large.frame().runs()

  for probe in probes {
    events = small.session.active_events()
    expect events == large.session.active_events()
    keys = events.filter(event => event is not :key(:enter, _))
    small.try_out(probe, keys)
    large.try_out(probe, keys)
    expect small.frame().runs() == large.frame().runs()
  }
}

fn Player.try_out(edit self, probe: Probe, keys: [tui.Event]) {
  match probe {
    :key(choice) => @session.send_event(keys[choice.floor_mod(keys.size)])
    :pause(ms) => _ = @wait(Duration.from_ms(ms))
    :resize(columns, rows) => _ = @resize(columns / 2, rows / 4)
  }
}
