// The page that shows which way a player misses, and what moving their ranges would have earned.
import extra/term_ui as ui
import extra/tui { Style }
import ./aim { Aim }
import ./aim_chart
import ./record { Record }
import ./styles { finding_style, muted, strong }
import ./summary { Summary }
import ./wording

// The finding, the shift's sentence at its tallest, and the table between two gaps.
const rows_with_table = 1 + 4 + 1 + 7 + 1
const min_table_columns = 32

pub fn show(record: Record) {
  claim before Aim.of(judged) { judged.rounds == record.rounds }
  claim before aim_chart.show(drawn) { drawn == record.recent }

  found = Aim.of(record)
  recent = Summary.of(record.recent)
  lines = table_lines(recent, record.earlier())
  table_width = max(lines[0].size, min_table_columns)
  ui.panel("Aim", height: :fill, padding: (1, 0), () => ui.with_size((columns, rows) => {
    ui.label(found.words(), style: if found is :cannot_tell { strong } else { finding_style })

    wordings = shift_wordings(found, recent.rounds)
    if columns >= table_width and rows >= rows_with_table {
      if wordings.first() is some(sentence) { ui.text(sentence) }
      ui.label("")
      ui.row(height: :fill, gap: 2, () => {
        ui.column(width: :fixed(table_width), () => show_table(lines))
        if columns >= table_width + 2 + aim_chart.min_columns {
          ui.column(width: :fill, () => aim_chart.show(record.recent))
        }
      })
    } else {
      ui.label("{heading(recent)}:", style: muted)
      ui.label("{recent.too_low} too low, {recent.too_high} too high")
      if not wordings.is_empty() { wording.show_longest(wordings) }
    }
  }))
}

// They go from the longest down. There are none unless the aim is found to be off.
fn shift_wordings(found: Aim, rounds: Size) -> List<Text> {
  (moving, offer) = match found {
    :too_low(offer) => ("Raising", offer)
    :too_high(offer) => ("Lowering", offer)
    :cannot_tell => return []
  }

  share = "by {offer.shift.abs()}%"
  gain = "would have lifted your mean from {offer.mean} to {offer.shifted_mean}."
  [
    "{moving} your last {rounds} ranges {share} {gain}",
    "{moving} {share} {gain}",
    "{moving} {share} would have earned more.",
  ]
}

fn heading(recent: Summary) -> Text {
  if recent.rounds < record.recent_rounds { "So far" } else { "Last {recent.rounds}" }
}

// All the lines are of one width. There's a column for the earlier rounds only if there are any.
fn table_lines(recent: Summary, earlier: Summary) -> List<Text> {
  var names: List<Text> = ["", "rounds", "hits", "hits expected", "too low", "too high"]
  if recent.rounds > 0 { names.push("mean points") }
  var lines = names.map(name => name.pad_end("hits expected".size))
  add_column(edit lines, heading(recent), recent)
  if earlier.rounds > 0 { add_column(edit lines, "Earlier", earlier) }
  lines
}

fn add_column(edit lines: List<Text>, title: Str, summary: Summary) {
  var cells: List<Text> = [
    title,
    "{summary.rounds}",
    "{summary.hits}",
    summary.expected_hits().to_fixed(1),
    "{summary.too_low}",
    "{summary.too_high}",
  ]

  if summary.average_points() is some(mean) { cells.push("{mean}") }
  width = cells.map(cell => cell.size).max() else panic("there's a title")
  for at, cell in cells { lines[at].add(cell.pad_start(2 + width)) }
}

fn show_table(lines: [Text]) {
  for at, line in lines {
    ui.label(line, style: if at == 0 { muted } else { Style {} })
  }

  ui.label("")
  wording.show_longest(["A miss is too low if the count was above your range.", ""], muted)
}
