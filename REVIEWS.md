# Reviews

## 2027-01-06, at 9989354
One bug was found, and it takes a stall at the very start.

### Bug: a stall before the first screen gets me scored on dots that I never saw
- **Input.** Use an 80 by 24 terminal that answers `ESC [5n` with `ESC [0n`. Hold back the program's output from the moment that it starts, as a frozen connection would, but let keys through. Press Space, at once or 0.3 s in. After 2.5 s, let the output through and answer its requests. Press Enter. (That's `connection_is_frozen` in test/stall.py, without first waiting for the welcome.)
- **Right answer.** The dots show for a whole flash once the stall ends, or else the round is called off. Rule 1 in NOTES.md holds even if "the terminal stalls". README.md's limit excuses only a terminal that can't confirm a flash, and this one can.
- **What it did.** The cloud and the question that wipes it arrived together, within 0.01 s. It then said "102 dots. Missed by 32.", and saved that round. This happened in 4 runs of 4. With the same stall begun after the welcome, the dots showed for 0.8 s.

### For the owner to decide
These follow the rules as they're written, but could hurt a player.
1. **The two views can give opposite advice for a level.** Take 500 rounds in which every ten at 30, 50, 70, 80 and 90% have 9, 1, 2, 2 and 5 clear hits. All rounds say "Try narrower ranges at 30%, and wider at the rest". The last 50 have the very same hit rates, and say "try wider ranges" with no exception, since ten rounds don't bear out the mark at 30%.
2. **Old misses can keep "You aim too high" up when ranges are only too wide.** Take 30 counts of 30 against 40 to 60, and then 497 of 70 and 3 of 101 against 20 to 100, all at 50%. Every count in the last 500 is above the middle of its range, and the last 50 have "3 too low, 0 too high". The page still says "You aim too high", and offers lowering by 30%, which does earn more.
3. **A new bias is named late** (the open question in NOTES.md). After 2,000 calibrated rounds and 50 misses, the last 50 say "Can't tell yet" of 0 hits against 32.0. It took about 110 misses in a row to get a finding, or about 470 after 20,000 rounds.
4. **A terminal that never confirms a flash can lose all of it** (README.md's last limit). After a stall of 2.5 s, the dots never showed, and the round was scored with no warning.
5. **If a confirmation is lost, the flash doesn't end.** With one reply withheld, the dots were still up after 7 s, free to be counted. Pressing `x` didn't help, though `q` worked. I know of no ordinary way to lose one.

### What was tried, with nothing else found
All of it was on the built program, under a small terminal emulator, and once under tmux.
- **The count:** 120 rounds with random keys and sizes, comparing the dots, the level and the range with what was saved. Windows of 1500 by 400, 5000 by 12 and 30 by 3000. Other values of `TERM` and `LANG`. Resizing and back during a flash or a stall, keys pressed during a stall, SIGSTOP, and Ctrl-Z.
- **The panel:** 200 generated histories of up to 60,000 rounds, each at 14 sizes from 30 by 10 and in both views, against a separate model of the findings, the table and the mean. Also `r` twice, cut-off text there and on the aim's page, and windows that are too small.
- **The history:** empty, cut short, doubled, another program's, a newer version's, with a repeated session, and with a byte-order mark. Links, odd names, a missing folder, and an empty `XDG_DATA_HOME`. Replacing or spoiling it during play, two sessions taking turns, and kills during a save. A failed save is tried again on `q`, Ctrl-C, SIGTERM and closing the terminal. With 1,000,000 rounds, starting took 0.3 s and saving 0.4 s.
