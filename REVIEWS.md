# Reviews

## 2027-01-06, at c4358c7
This looked where the review below didn't. Two more bugs were found, and each takes a stall and something else. The code is the same as it was then, so that review's bug and questions still stand.

Both use an 80 by 24 terminal that answers `ESC [5n` with `ESC [0n` as it reads it, and begin after the welcome has appeared. In a stall, the program's writes succeed and are held back, in order, while keys and resizes get through (`connection_is_frozen` in test/stall.py).

### Bug 1: after a round is called off in a stall, I can be scored on dots that I never saw
- **Input.** Stall the output, and press Space. After 1 s, resize to 90 by 24. After 0.3 s, press Space again. After 1 s, let the output through as far as the second "Get ready", and answer the request that's in it. Stall for 2 s more, and then let the rest through. Press Enter.
- **Right answer.** The second cloud shows for 0.8 s once it arrives, or else its round is called off. Rule 1 in NOTES.md holds "even if I resize it or the terminal stalls".
- **What it did.** The second cloud and the question that wipes it arrived together. The round was scored and saved with a count of 73, with no warning. This happened in 4 runs of 4. With two stalls but no called-off round, the dots showed for 0.8 s.
- **A slow line can stand in for the second stall.** When all that was held back came through at 960 bytes a second, the whole second cloud was up for only 0.4 s, in 2 runs of 2. With no called-off round, it was 0.9 s.

### Bug 2: a stall on returning from Ctrl-Z loses the rest of the flash
- **Input.** Start the program from bash, and press Space. Press Ctrl-Z 0.15 s after the dots appear. Stall the output, type `fg` and Enter, and let the output through after 2 s. Press Enter.
- **Right answer.** The dots show for the other 0.65 s, or else the round is called off. NOTES.md says that "the rest of a flash is shown on return", and README.md that the dots show for a whole flash "even if the terminal stalls once the welcome has appeared".
- **What it did.** The cloud and the question arrived together, so the whole flash was 0.15 s. The round was scored and saved, with no warning. This happened in 4 runs of 4. With no stall, or one that makes the program's writes wait, the other 0.65 s were shown.

### For the owner to decide
1. **A terminal that reports too large a size loses dots, with no warning.** A serial console can be left like that after a resize. In a window of 80 by 24, run `stty rows 50 cols 160`, and play. The dots beyond the edges pile up on them, so I saw 21, 34 and 14, and was scored against 114, 128 and 69. The fault is the terminal's, but SPEC.md says "whatever the window size", and README.md's limits don't mention it.
2. **Putting a history back during play can lose rounds, with no warning.** Play a round, move the file away, play two more, move it back over the new one, and press `q`. It exits with 0, and those two rounds are gone. Had I played one more before quitting, all would have been saved again. They were overwritten by hand, but rule 5 says that I'm told.
3. **A round of the running session can't be deleted from the file.** If I remove one that I locked in by mistake, the next save puts it back. Changes to earlier sessions' rounds are kept.

### What was tried, with nothing else found
All of it was on the built program, under a small terminal emulator or tmux.
- **The count:** Ctrl-Z under bash before and during a stall, several times in one flash, and with `bg`. Starting in the background. Ctrl-L, pastes, held keys and floods of keys during a flash. A confirmation that comes a byte at a time, or just after Esc. `COLUMNS`, `LINES`, `NO_COLOR` and odd `stty` modes. 40 rounds under tmux with resizes around the flash, and 240 with keys typed ahead. `v` gives the very screen that was flashed.
- **The aim's page:** 300 histories of simulated players, with biases that change, against a separate model of the finding, the shift, both means, the table and every mark on the chart. Of 100 simulated players who mended a low aim, 29 were told "You aim too low" again, but in under 1% of all their looks.
- **The layout:** 26,460 screens, of 7 histories at 315 sizes, on the question, the answer, the curve and the aim, in both views, with and without a failed save's warning. None had cut-off text, or lost its headline, its mean or "Last 50".
- **The history:** unknown and repeated names, both forms in one file, and bad numbers, which are all refused and left alone. Spoiling it during play and then mending it. Removing or restoring its folder, or pointing its link elsewhere, during play. A linked folder, dangling links, names that aren't UTF-8 or have escapes, and a limit on file size. Eight sessions at once on 200,000 rounds. The version at 241e67c running alongside, which warns and exits with 1 once this one has saved.
- **Starting:** piping the program into itself, redirected or closed input and output, and bad arguments.

## 2027-01-06, at 9989354
One bug was found, and it takes a stall at the very start.

### Bug: a stall before the first screen gets me scored on dots that I never saw
- **Input.** Use an 80 by 24 terminal that answers `ESC [5n` with `ESC [0n`. Hold back the program's output from the moment that it starts, as a frozen connection would, but let keys through. Press Space, at once or 0.3 s in. After 2.5 s, let the output through and answer its requests. Press Enter. (That's `connection_is_frozen` in test/stall.py, without first waiting for the welcome.)
- **Right answer.** The dots show for a whole flash once the stall ends, or else the round is called off. Rule 1 in NOTES.md holds even if "the terminal stalls". README.md's limit excuses only a terminal that can't confirm a flash, and this one can.
- **What it did.** The cloud and the question that wipes it arrived together, within 0.01 s. It then said "102 dots. Missed by 32.", and saved that round. This happened in 4 runs of 4. With the same stall begun after the welcome, the dots showed for 0.8 s.

### For the owner to decide
These follow the rules as they're written, but could hurt a player.
1. **The two views can give opposite advice for a level.** Take 500 rounds in which every ten at 30, 50, 70, 80 and 90% have 9, 1, 2, 2 and 5 clear hits. All rounds say "Try narrower ranges at 30%, and wider at the rest". The last 50 have the very same hit rates, and say "try wider ranges" with no exception, since ten rounds don't bear out the mark at 30%.
2. **Old misses can keep "You aim too high" up when ranges are only too wide.** Take 30 counts of 30 against 40 to 60, and then 497 of 70 and 3 of 101 against 20 to 100, all at 50%. Every count in the last 500 is above the middle of its range, and the last 50 have "3 too low, 0 too high". The page still says "You aim too high", and offers lowering by 30%, which does earn more.
3. **A new bias is named late** (the open question in NOTES.md). After 2,000 calibrated rounds and 50 misses, the last 50 say "Can't tell yet" of 0 hits against 32.0. It took about 110 misses in a row to get a finding, or about 470 after 20,000 rounds.
4. **A terminal that never confirms a flash can lose all of it** (README.md's last limit). After a stall of 2.5 s, the dots never showed, and the round was scored with no warning.
5. **If a confirmation is lost, the flash doesn't end.** With one reply withheld, the dots were still up after 7 s, free to be counted. Pressing `x` didn't help, though `q` worked. I know of no ordinary way to lose one.

### What was tried, with nothing else found
All of it was on the built program, under a small terminal emulator, and once under tmux.
- **The count:** 120 rounds with random keys and sizes, comparing the dots, the level and the range with what was saved. Windows of 1500 by 400, 5000 by 12 and 30 by 3000. Other values of `TERM` and `LANG`. Resizing and back during a flash or a stall, keys pressed during a stall, SIGSTOP, and Ctrl-Z.
- **The panel:** 200 generated histories of up to 60,000 rounds, each at 14 sizes from 30 by 10 and in both views, against a separate model of the findings, the table and the mean. Also `r` twice, cut-off text there and on the aim's page, and windows that are too small.
- **The history:** empty, cut short, doubled, another program's, a newer version's, with a repeated session, and with a byte-order mark. Links, odd names, a missing folder, and an empty `XDG_DATA_HOME`. Replacing or spoiling it during play, two sessions taking turns, and kills during a save. A failed save is tried again on `q`, Ctrl-C, SIGTERM and closing the terminal. With 1,000,000 rounds, starting took 0.3 s and saving 0.4 s.
