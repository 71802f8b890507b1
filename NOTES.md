# Notes

## Open questions
None.

## Rules that must always hold
1. The count I'm scored against is exactly the number of dots that I was shown, whatever the window's size, and even if I resize it or the terminal stalls. Once my terminal has confirmed anything, I'm never scored on a cloud that wasn't up for a whole flash, however stalls, resizes and Ctrl-Z are mixed.
2. I'm called overconfident or underconfident only when luck is an unlikely explanation. If I'm calibrated at every level, the chance that any headline or mark, in either view, ever calls me so is at most 1 in 20, however often I look. If nothing is found, I'm told that it can't tell yet.
3. My honest range earns the most points in the long run. An absurdly wide one can't win, and nor can a boastfully narrow one.
4. Nothing gives the count away before I lock in my range, and I can't change the range afterward.
5. Every round that I finish is in my history exactly once, or I'm told that it isn't saved. Nothing that's already there is lost.
6. The headline, the marks and the advice agree with each other, and what's found doesn't depend on my window's size.
7. If my ranges leave as much doubt above as below, the chance that I'm ever told my aim is off is at most 1 in 20, however often I look, even if they're far too wide or narrow. This 1 in 20 is apart from rule 2's.
8. A shift that I'm offered points the way that the finding calls for, and would really have earned the mean that's shown.
9. The figures in the view of my last 50 are those of exactly my last 50 rounds, the same ones as on the aim's page.
10. Switching views changes nothing in my record or my round, and switching twice gives the screen that I had.
11. I'm never told that my aim is off in a way that my last 50 rounds' misses don't lean.
12. The two views never give opposite advice for a level whose last 50 still lean the way that it's marked.

## Other rules that a player would notice
- "Get ready" shows for 0.6 s, and the dots for 0.8 s from when the terminal confirms that it has them, so a slow connection lengthens the flash. The level is named only after they vanish.
- The dots' time stops at Ctrl-Z or a redraw, until the terminal confirms that it has them again. Each confirmation that's lost, as to the shell during Ctrl-Z, adds a round trip to the session's later flashes.
- Until the terminal has confirmed anything, the dots are timed from when they're sent. If its first confirmation comes during a flash, the flash gets its whole time again. If it comes during the question, the round is called off with "The terminal didn't confirm the flash in time", and its level is dealt again. A round that I've locked in stands.
- If I quit while the terminal is stalled, its late confirmations may appear at the shell's prompt, as `^[[0n`.
- A cloud has 20 to 150 dots, and each doubling is equally likely. A small window gets fewer, down to 20 to 50 at 30 by 10.
- Each level comes up once in every five rounds of a session, in a shuffled order.
- Every range starts at 40 to 70. Its bounds stay within 0 to 200, and one that runs into the other pushes it along.
- Ctrl-Z pauses a round, and the rest of a flash is shown on return. If the window has another size by then, the round is called off.
- A round that's left unanswered isn't scored or saved.
- A count exactly on a bound is a hit, in the points and on the curve. But it's taken as a miss in the test for underconfidence, since whole numbers can force an honest range to hold more than its level. So with more hits than expected, or a level that only those hits keep from being marked, "Can't tell yet" says how many were on a bound.
- Of the 1 in 20, the whole record gets 1 in 50 each way, and each level 1 in 1,000 each way. So a level needs stronger evidence than the whole record does.
- The total of hits is called unlikely only if the whole record is found to be off and no level points the other way. If one does, the advice names it, and the whole record's advice goes for "the rest". "That could be luck" appears only under "Can't tell yet".
- Where there's no room for the table, a row above the curve gives the marks, as in "over 80% 90%, under 30%", and there's no advice. In the shortest windows, the headline then moves into the panel's border.
- Between rounds, wherever the calibration panel is on the screen, `r` is listed, and switches it between all my rounds and my last 50 (all, if I have fewer). Each session starts on all rounds, and my choice lasts until I switch again or quit. The session's mean and the line on my aim are the same in both views.
- The view of my last 50 has a finding, on the total or on a level, only if all my rounds have that finding and the last 50 alone pass the same test. If that leaves "Can't tell yet" where the last 50 alone would have had a finding, it says "These 50 look off, but your whole record doesn't confirm it."
- The last 50's advice leaves out a level that all rounds mark the other way, if its hit rate in the last 50 is still strictly on that mark's side of its level. It then ends as in ", except at 30% and 50%." A level with no rounds there isn't named.
- "Last 50" is in the panel's border. If the headline is there, it goes before the mean instead, and the session's mean gives way if the row is too short.
- Between rounds, `m` gives the whole window to my aim: the finding, a table for my last 50 rounds and for any earlier ones, a chart of the last 50, and the best shift if my aim is off. `m` or Esc goes back to the welcome or the answer, even if I came from the curve or the dots.
- The best shift is the multiple of 5%, from -50% to +100%, that would have earned the most in my last 50 rounds. It changes both bounds by that share, to the nearest dot (halves up), and stops at 200. A tie goes to the smaller shift, and then to raising.
- I aim too low when luck is an unlikely explanation for how my misses have split, my last 50 rounds' table has at least 5 more misses too low than too high, and the best shift is +10% or more. Too high is the mirror image. Each way gets 1 in 40.
- The evidence on my aim is any run of rounds up to the latest, so old misses on one side can't hide a strong new lean to the other. The later that a run starts, the longer it has to be.
- A count on a bound is a hit in the aim's table. In the test for too low, one on my low bound is taken as a miss on the other side, and likewise for too high.
- Wherever the calibration panel has its table, it says above the curve if I aim too low or too high.
- Below 80 by 24, the aim's page may leave out its chart, and then its table and the shift's means. It always keeps the finding, any shift's percentage, and the last 50's two counts of misses.
- Any finding can be withdrawn as the record changes.
- `v` works only while the window has the size that the cloud was made for.
- At every size from 30 by 10, the welcome, the question and the answer show whole phrases, and the question shows every key that moves my range. Where room is short, they leave out the welcome's sentences on points, what a hit would score, and how the points add up.
- A failed save's warning leaves out the file, and then the reason, if its row is too short. In the smallest windows, it takes the place of the number line, and of the curve.
- The usual history file can't be a link to another folder. Link its folder, or use `--history`.
- Sessions can run at the same time. Each sees the others' rounds the next time that it starts.
- Rounds go in the order that they were first saved, even when sessions ran at the same time. Those in a history of the earlier form come first, as they stand there. The next save rewrites it in a form that earlier versions refuse and leave alone.
- If a save fails, the game says so and goes on, and tries again after the next round and at the end. It exits with 1 if rounds are still unsaved then.
- It exits with 1, and changes nothing, if the history can't be understood or the terminal doesn't report its size at the start. One that ceases to later on is treated as too small.
