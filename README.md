# Dot Count Calibration Trainer

How often is the truth inside a range that you were 90% sure of? A cloud of dots flashes in your terminal. You're named a level of confidence (30, 50, 70, 80 or 90%), you give a range, and the count is revealed. Your hit rates make a curve beside the diagonal of perfect calibration.

    stet build
    tmp/main                       # saves in ~/.local/share/dots/history.json, or under $XDG_DATA_HOME
    tmp/main --history fresh.json  # keeps a separate record

It needs a UTF-8 terminal of at least 30 by 10. From 80 by 24, everything fits on one screen.

| Keys | What they do |
|-|-|
| Space | Flash a cloud |
| `a` `s` `d` `f` | Move the low bound by -10, -1, +1, +10 |
| `h` `j` `k` `l` | Move the high bound by -10, -1, +1, +10 |
| ← → and ↑ ↓ | Slide the range, and widen or narrow it |
| Enter | Lock in the range |
| `v` | See the dots again after the answer, or go back |
| `c` | Give the curve the whole window between rounds, or go back |
| `q` | Quit |

**Points.** A round is worth 200, less 20 for each dot that you miss by, and less a price for each dot of your range's width: 7 at 30%, 5 at 50%, 3 at 70%, 2 at 80% and 1 at 90%. You do best with an honest range, which leaves half of your doubt on each side.

**The verdict.** It says "Can't tell yet" until luck is an unlikely explanation. The test allows for your looking after every round: at most 1 calibrated player in 20 is ever wrongly called over- or underconfident.

## What's proved
- Whatever you believe about the count, an honest range has a higher expected score than any range that isn't honest. A range that covers the whole scale scores 0 at best.
- Every dot of a cloud is inside the window, and no two are in the same place.
- A cloud is flashed only at the window size that it was made for, and a resize during the flash calls the round off.
- Ending the flash, moving the bounds and locking in all keep the same cloud, and the answer is its number of dots. Locking in adds exactly one round, with your range, and then the bounds can't move.
- Putting a session's rounds in the history leaves every other session's as they were.

## What's only tested
- Drawing the dots, and noticing the window's size. Tests count the dots on generated screens, and on emulated terminals with the built program.
- That the screen gives nothing away before you answer.
- The verdict. Its limit of 1 in 20 comes from Ville's inequality, and a test works out the exact chance over 2,000 rounds.
- Reading and writing the history, with kills, full and failing disks, several sessions at once, and 200,000 rounds. Each saved round's numbers are checked as they're read.
- The curve, the keys and the rest of the screen.
