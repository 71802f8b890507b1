// What each key does, and the list of keys at the bottom of the screen.
//
// Space starts a round and Enter ends one, so holding down either can't play rounds unseen.
import extra/term_ui as ui
import extra/tui
import ./app { App }
import ./game { Game }

// The keys that move the bounds. Each hand has a bound, and its outer keys take the big steps.
data Nudge { key: tui.Key, low: i8 = 0, high: i8 = 0 }

const nudges = [
  Nudge { key: :char('a'), low: -10 },
  Nudge { key: :char('s'), low: -1 },
  Nudge { key: :char('d'), low: 1 },
  Nudge { key: :char('f'), low: 10 },
  Nudge { key: :char('h'), high: -10 },
  Nudge { key: :char('j'), high: -1 },
  Nudge { key: :char('k'), high: 1 },
  Nudge { key: :char('l'), high: 10 },
  Nudge { key: :left, low: -1, high: -1 },
  Nudge { key: :right, low: 1, high: 1 },
  Nudge { key: :up, low: -1, high: 1 },
  Nudge { key: :down, low: 1, high: -1 },
]

pub fn handle_question(edit game: Game) {
  for nudge in nudges {
    if ui.is_pressed(nudge.key) { game.nudge(nudge.low, nudge.high) }
  }

  if ui.is_pressed(:enter, help: "lock in") { game.lock_in() }
}

// The keys between rounds, in the order that they're listed. A key that has changed what's shown is
// listed with its `help_back`.
table Shortcut | key: Char | label: Str | help: Str   | help_back: Str {
  flash        | ' '       | "space"    | "flash"     | ""
  curve        | 'c'       | "c"        | "curve"     | "back"
  span         | 'r'       | "r"        | "recent"    | "all"
  aim          | 'm'       | "m"        | "aim"       | "back"
  dots         | 'v'       | "v"        | "view dots" | ""
  quit         | 'q'       | "q"        | "quit"      | ""
}

fn Shortcut.works_in(self, app: App) -> Bool {
  match self {
    :span => app.can_switch_span()
    :dots => app.can_view_dots()
    :flash | :curve | :aim | :quit => true
  }
}

fn Shortcut.help_in(self, app: App) -> Str {
  goes_back = match self {
    :curve => app.page is :curve
    :span => app.span is :last_50
    :aim => app.page is :aim
    :flash | :dots | :quit => false
  }

  if goes_back { @help_back } else { @help }
}

// Asking this is also what puts a key in the list.
fn is_pressed(shortcut: Shortcut, app: App) -> Bool {
  shortcut.works_in(app) and ui.is_pressed(:char(shortcut.key), help: shortcut.help_in(app))
}

pub fn handle_between_rounds(edit app: App) {
  if is_pressed(:flash, app) {
    app.page = :round
    app.game.start_round()
  }

  if is_pressed(:curve, app) { app.toggle(:curve) }
  if is_pressed(:span, app) { app.switch_span() }
  if is_pressed(:aim, app) { app.toggle(:aim) }
  if is_pressed(:dots, app) { app.toggle(:dots) }
  if ui.is_pressed(:escape) { app.page = :round }
}

// This one works during a round too.
pub fn handle_quit(app: App) {
  if is_pressed(:quit, app) { ui.quit() }
}

pub fn show_list(app: App) { ui.column(width: list_width(app), () => ui.key_help()) }

// The library would wrap the list at any word, so this ends its first row after the third key.
fn list_width(app: App) -> ui.Length {
  listed = Shortcut.all.filter(shortcut => shortcut.works_in(app))
  if app.game.window.columns >= row_width(listed) { return :auto }

  // In a row with room for "r recent", the `m` would fit after "r all". In one for "m back", it
  // won't.
  shows_recent = app.can_switch_span() and app.span is :all_rounds
  :fixed(row_width([:flash, :curve, if shows_recent { :span } else { :aim }]))
}

// The library lists keys as in "space flash  c curve". This allows for each key's longer help, so
// that a change of help doesn't add a row and resize the panel.
fn row_width(shortcuts: [Shortcut]) -> Size {
  phrases = shortcuts.sum(shortcut => {
    shortcut.label.size + " ".size + max(shortcut.help.size, shortcut.help_back.size)
  })

  phrases + "  ".size * (shortcuts.size - 1)
}
