// The styles of text that more than one part of the screen uses.
import extra/tui { Style }

pub const strong = Style { bold: true }
pub const muted = Style { dim: true }

// This is for what has been found about the player: a headline, a mark or their aim.
pub const finding_style = Style { color: :magenta, bold: true }
