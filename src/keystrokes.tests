// Names for what tests type.

pub const enter = "\r"
pub const ctrl_c = "\x03"
pub const ctrl_l = "\x0c"
pub const ctrl_z = "\x1a"

pub const up = "\x1b[A"
pub const down = "\x1b[B"
pub const right = "\x1b[C"
pub const left = "\x1b[D"

// Each of these moves a new question's range, which is 40 to 70, to the one in its name. No cloud
// has fewer than 20 dots or more than 150, so 0 to 0 is sure to miss, and 0 to 200 to hit.
pub const set_0_to_0 = "h".repeat(7)
pub const set_0_to_200 = "a".repeat(4) + "l".repeat(14)
pub const set_30_to_30 = "h".repeat(4)
pub const set_30_to_71 = "ak"
pub const set_190_to_200 = "f".repeat(16) + "a"
pub const set_200_to_200 = "f".repeat(16)

// Turns generated numbers into presses of the letters that move a bound.
pub fn nudges_from(choices: [u8]) -> Text {
  choices.map(choice => "{Char("asdfhjkl"[choice % 8])}").join("")
}
