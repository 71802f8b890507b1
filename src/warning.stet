// The row that says that a round wasn't saved.
import extra/term_ui as ui
import ./wording

// `problem` is the whole of a failure's message, which may say in which file or where in it.
// `reason` is just why.
pub data Warning { problem: Text, reason: Text }

pub fn Warning.show(self) {
  wordings: List<Text> = ["Not saved: {@problem}", "Not saved: {@reason}", "Not saved"]
  wording.show_longest(wordings, ui.theme().error, height: :fixed(1))
}
