# Notes
README.md explains the words that are used here.

## Rules that must always hold
1. The count I'm scored against is exactly the number of dots that I was shown, whatever the window's size, and even if I resize it or the terminal stalls. Once my terminal has confirmed anything, I'm never scored on a cloud that wasn't up for a whole flash, however stalls, resizes and Ctrl-Z are mixed.
2. I'm called overconfident or underconfident only when luck is an unlikely explanation. If I'm calibrated at every level, the chance that any headline or mark, in either view, ever calls me so is at most 1 in 20, however often I look. If nothing is found, I'm told that it can't tell yet.
3. My honest range earns the most points in the long run. An absurdly wide one can't win, and nor can a boastfully narrow one.
4. Nothing gives the count away before I lock in my range, and I can't change the range afterward.
5. Every round that I finish is in my history exactly once, or I'm told that it isn't saved. Nothing that's already there is lost.
6. The headline, the marks and the advice agree with each other, and what's found doesn't depend on my window's size. The two views never give opposite advice for a level whose last 50 still lean the way that it's marked.
7. If my ranges leave as much doubt above as below, the chance that I'm ever told my aim is off is at most 1 in 20, however often I look, even if they're far too wide or narrow. This 1 in 20 is apart from rule 2's.
8. A finding on my aim goes the way that my last 50 rounds' misses lean. Its shift points the way that it calls for, and would really have earned the mean that's shown.
9. The view of my last 50 has the figures of exactly those rounds, the same ones as on the aim's page. Switching views changes nothing in my record or my round, and switching twice gives the screen that I had.

## Other rules that a player would notice
**A round**
- The dots' time runs only while the terminal is known to have them. So it stops at Ctrl-Z or a redraw until the next confirmation, and each confirmation that's lost, as to the shell during Ctrl-Z, adds a round trip to the session's later flashes. Until the terminal has confirmed anything, it runs from when they're sent. A first confirmation during the flash then gives it its whole time again. One during the question calls the round off with "The terminal didn't confirm the flash in time", and its level is dealt again.
- Ctrl-Z pauses a round, and the rest of a flash is shown on return. If the window has another size by then, the round is called off.
- If I quit while the terminal is stalled, its late confirmations may appear at the shell's prompt, as `^[[0n`.
- A cloud has 20 to 150 dots, and each doubling is equally likely. A small window gets fewer, down to 20 to 50 at 30 by 10.
- Each level comes up once in every five rounds of a session, in a shuffled order, and is named only after the dots vanish.
- A range's bounds stay within 0 to 200, and one that runs into the other pushes it along.
- A round that's left unanswered isn't scored or saved.
- `v` works only while the window has the size that the cloud was made for.

**The findings**
- Of the 1 in 20, the whole record gets 1 in 50 each way, and each level 1 in 1,000 each way. Any finding can be withdrawn as the record changes.
- A count on a bound is a hit wherever hits are shown. But it's taken as a miss in the test for underconfidence, since whole numbers can force an honest range to hold more than its level. So with more hits than expected, or a level that only those hits keep from being marked, "Can't tell yet" says how many were on a bound.
- The total of hits is called unlikely only if the whole record is found to be off and no level points the other way. If one does, the advice names it, and the whole record's advice goes for "the rest". "That could be luck" appears only under "Can't tell yet".
- The last 50's advice leaves out a level that all rounds mark the other way, if its hit rate in the last 50 is still strictly on that mark's side of its level. It then ends as in ", except at 30% and 50%." A level with no rounds there isn't named.
- The last 50 are said to "look off" when they get "Can't tell yet", but would have had a finding alone.
- `r` is listed just where it works. Each session starts on all rounds, and my choice lasts until I switch again or quit.

**My aim**
- Each way gets 1 in 40. The evidence is any run of rounds up to the latest, so old misses on one side can't hide a strong new lean to the other.
- In the test for too low, a count on my low bound is taken as a miss on the other side, and likewise for too high.
- The best shift is a multiple of 5%, from -50% to +100%. It changes both bounds by that share, to the nearest dot (halves up), and stops at 200. A tie goes to the smaller shift, and then to raising.
- From the aim's page, `m` or Esc goes back to the welcome or the answer, even if I came from the curve or the dots.

**Where room is short**
- The welcome may leave out its sentences on points, the question what a hit would score, and the answer how its points add up. The question always shows every key that moves my range.
- Without the table of levels, a row above the curve gives the marks, as in "over 80% 90%, under 30%", and there's no advice. In the shortest windows, the headline then moves into the panel's border.
- "Last 50" is in the panel's border. If the headline is there, it goes before the mean instead, and the session's mean gives way if the row is too short.
- Below 80 by 24, the aim's page may leave out its chart, and then its table and the shift's means. It always keeps the finding, any shift's percentage, and the last 50's two counts of misses.
- A failed save's warning leaves out the file, and then the reason. In the smallest windows, it takes the place of the number line, and of the curve.

**The history**
- The usual history file can't be a link to another folder. Link its folder, or use `--history`.
- Sessions can run at the same time. Each sees the others' rounds the next time that it starts.
- Rounds go in the order that they were first saved, even when sessions ran at the same time. Those in a history of the earlier form come first, as they stand there.
- If a save fails, the game says so and goes on, and tries again after the next round and at the end. It exits with 1 if rounds are still unsaved then.
- It exits with 1, and changes nothing, if the history can't be understood or the terminal doesn't report its size at the start. One that ceases to later on is treated as too small.
