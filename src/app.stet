// All that the screen is drawn from: the game, and what the player has chosen to look at.
import ./game { Game }
import ./report { Span }
import ./warning { Warning }

// From this height, a window has room for the calibration panel below the round's.
const tall_rows = 20

// What the player has chosen to look at between rounds.
pub type Page = round | curve | aim | dots

pub data App { game: Game, page: Page = :round, span: Span = :all_rounds, warning: Warning? = none }

pub fn App.is_tall(self) -> Bool { @game.window.rows >= tall_rows }

pub fn App.can_view_dots(self) -> Bool {
  @game.phase is :answer(_, cloud) and cloud.window == @game.window
}

pub fn App.is_viewing_dots(self) -> Bool { @page is :dots and @can_view_dots() }

// This is true between rounds, wherever the calibration panel is on the screen.
pub fn App.can_switch_span(self) -> Bool {
  @game.is_between_rounds() and match @page {
    :curve => true
    :aim => false
    :round | :dots => @is_tall() and not @is_viewing_dots()
  }
}

pub fn App.switch_span(edit self) {
  // Nothing else changes. There are two spans, so a second switch undoes the first.
  claim @span != old @span
  claim identical(self, App { ..old self, span: @span })

  @span = if @span is :last_50 { :all_rounds } else { :last_50 }
}

pub fn App.toggle(edit self, page: Page) {
  @page = if @page == page { :round } else { page }
}
