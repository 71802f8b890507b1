// Chooses words to suit the room, where the library would cut them off.
import extra/term_ui as ui
import extra/tui { Run, Style }

// Shows the first wording that fits, or else the last. So list them from the longest down.
pub fn show_longest(wordings: [Text], style: Style = Style {}, height: ui.Length = :fill) {
  show_longest_styled(wordings.map(text => [Run { text, style }]), height)
}

// This is for wordings that mix styles.
pub fn show_longest_styled(wordings: [List<Run>], height: ui.Length = :fill) {
  require not wordings.is_empty()

  ui.with_size(height: height, (columns, rows) => {
    chosen =
      wordings.find_where(runs => tui.wrap(runs, columns).size <= rows) else wordings.size - 1
    ui.styled_text(wordings[chosen])
  })
}
