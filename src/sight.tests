// What a player can make out on a screen. Other tests use this to count dots and read figures.
import extra/tui { Frame, Style }

pub const dot = "◉"

// Any named color is the background of somebody's theme, and dim text can be too faint to see. Only
// the terminal's own pair of colors is sure to stand out.
fn stands_out(style: Style) -> Bool {
  style.color is :usual and style.background is :usual and not style.dim
}

// Returns the column and row of each dot that can be seen, and isn't under the cursor.
pub fn visible_dots(frame: Frame) -> Set<(Int, Int)> {
  var found = Set<(Int, Int)>()
  for row, runs in frame.runs() {
    var column = 0
    for run in runs {
      for char in run.text.chars {
        if char == '◉' and stands_out(run.style) and frame.cursor != (column, row) {
          found.add((column, row))
        }

        column += tui.display_width("{char}")
      }
    }
  }

  found
}

// Joins up a screen's rows, so that a sentence can be found wherever it was wrapped.
pub fn prose(screen: Str) -> Text { screen.replace("│", " ").words().list().join(" ") }

// Reads down a column of the aim's table: the rounds, the hits, the hits expected, the misses too
// low and too high, and any mean. Column 0 is for the last 50, and 1 for the earlier rounds.
pub fn aim_column(screen: Str, column: Size) -> Text {
  var figures = List<Text>()
  for name in ["rounds", "hits", "hits expected", "too low", "too high", "mean points"] {
    if screen.cut_text("│ {name}  ").1 is some(rest) {
      figures.push(rest.words().get(column) else panic("{name} has no figure"))
    }
  }

  figures.join(" ")
}

// Reads the last 50's misses too low and too high, from the table or the row that stands for it.
pub fn recent_misses(screen: Str) -> (Int?, Int?) {
  if aim_column(screen, 0).words().list() is [_, _, _, too_low, too_high, ..] {
    return (too_low.to_int(), too_high.to_int())
  }

  (before, after) = screen.cut_text(" too low, ")
  (before.words().last()?.to_int(), after?.cut_text(" too high").0.to_int())
}

// The library ends whatever it cuts in an ellipsis, but a row with no room at all just vanishes. So
// this also looks for what must be there, each phrase on one row.
pub fn expect_whole(screen: Str, phrases: [Str]) {
  expect not screen.contains("…")
  for phrase in phrases { expect screen.contains(phrase) }
}

fn word_after(screen: Str, before: Str) -> Text {
  rest = screen.cut_text(before).1 else panic("there's no {before} in {screen}")
  word = rest.words().first() else panic("nothing follows {before}")
  word.trim_chars(ascii_set("%,"))
}

pub fn number_after(screen: Str, before: Str) -> Int {
  word_after(screen, before).to_int() else panic("no number follows {before} in {screen}")
}

pub fn columns_of(mark: Char, screen: Str) -> List<Int> {
  var found = List<Int>()
  for line in screen.lines() {
    for column, char in line.char_list() {
      if char == mark { found.push(column) }
    }
  }

  found
}

pub const headlines: List<Text> = [
  "You're overconfident",
  "You're underconfident",
  "Over- and underconfident",
  "Can't tell yet",
]

// What the screen says was found. The levels are in percent.
pub data Reading { headline: Text, over: List<Int> = [], under: List<Int> = [] }

// Reads the marks from the table if there is one, and otherwise from the row above the curve.
pub fn read_findings(screen: Str) -> Reading {
  [headline] = headlines.filter(words => screen.contains(words))
    else panic("there isn't one headline in {screen}")
  var reading = Reading { headline }
  for line in screen.lines() {
    words = line.replace("│", " ").replace("%", "").replace(",", "").words().map(word => "{word}")
    if words is ["over" | "under", ..] {
      var way = ""
      for word in words {
        if word.to_int() is some(percent) { reading.note(way, percent) } else { way = word }
      }
    } else if words.last() is some(way) and (way == "over" or way == "under") {
      reading.note(way, words[words.size - 4].to_int() else panic("{line} has no level"))
    }
  }

  reading
}

fn Reading.note(edit self, way: Str, percent: Int) {
  match way {
    "over" => @over.push(percent)
    "under" => @under.push(percent)
    else => panic("{way} isn't a mark")
  }
}

// Joins up the rows between the headline and the table, in a window of 80 columns.
pub fn read_explanation(screen: Str) -> Text {
  beside_curve = screen.lines()
    .map(line => line.char_list())
    .filter(chars => chars.size == 80)
    .map(chars => chars[46..78].map(char => "{char}").join("").trim().text())
  first = beside_curve.find_where(row => headlines.has(row)) else panic("there's no headline")
  end = beside_curve.find_where(row => row.starts_with("said ")) else panic("there's no table")
  beside_curve[first + 1..end].join(" ").trim()
}

test "a dot isn't counted if it could blend in, or the cursor is on it" {
  var frame = Frame.new((12, 2))
  frame.put(0, 0, "◉", Style { color: :black, background: :black })
  frame.put(2, 0, "◉", Style { color: :white })
  frame.put(4, 0, "◉", Style { background: :white })
  frame.put(6, 0, "◉", Style { dim: true })
  frame.put(8, 0, "◉", Style {})
  frame.put(4, 1, "◉", Style { bold: true })
  frame.cursor = (8, 0)
  expect visible_dots(frame).keys() == [(4, 1)]
}
