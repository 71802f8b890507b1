# Dot Count Calibration Trainer

How often is the truth inside a range that you were 90% sure of? If it's nine times in ten, you're *calibrated*. If it's less often you're overconfident, and if it's more often you're underconfident. This terminal game lets you find out and practice. It flashes a cloud of dots, asks for a range for their number, and keeps your record from one session to the next.

## Play a first round
You need a UTF-8 terminal of at least 30 by 10. From 80 by 24, everything fits on one screen.

    stet build
    tmp/main

1. Press Space. "Get ready" shows for 0.6 s, and then the dots for 0.8 s.
2. The game names a *level* of confidence, which is 30, 50, 70, 80 or 90%. Move the range until you're just that sure that it holds the count. It starts at 40 to 70, so `a` and then `k` make it 30 to 71.
3. Press Enter to lock it in. You're shown the count and your points.
4. Press Space for another round, or `q` to quit.

| Keys | What they do |
|-|-|
| `a` `s` `d` `f` | Move the low bound by -10, -1, +1 or +10 |
| `h` `j` `k` `l` | Move the high bound by -10, -1, +1 or +10 |
| ← → and ↑ ↓ | Slide the range, and widen or narrow it |
| `v` | See the dots again after the answer, or go back |
| `c` | Give the panel with your results the whole window between rounds, or go back |
| `r` | Switch that panel between all your rounds and your last 50, wherever it shows between rounds |
| `m` | Give your aim the whole window between rounds, or go back |

A round is a *hit* if the count is in your range, and a *clear hit* if it isn't on a bound either. It's worth 200 points, less 20 for each dot that you miss by, and less a price for each dot of your range's width: 7 at 30%, 5 at 50%, 3 at 70%, 2 at 80% and 1 at 90%. So if you were 90% sure of 30 to 71 and there were 75 dots, you get 200 - 80 - 41 = 79. You do best with an *honest* range, which leaves half of your doubt on each side.

Each round is saved in your *history*, which is ~/.local/share/dots/history.json, or dots/history.json under `$XDG_DATA_HOME` if that's set. `--history FILE` keeps a separate one.

## Read the result
This opens a history of three rounds, and leaves yours alone.

    echo '{"stet_version": 2, "stretches": [{"session": "example", "rounds": [
      {"level": "ninety", "range": {"low": 40, "high": 70}, "truth": 55},
      {"level": "ninety", "range": {"low": 40, "high": 70}, "truth": 75},
      {"level": "fifty", "range": {"low": 50, "high": 60}, "truth": 52}]}]}' > tmp/example.json
    tmp/main --history tmp/example.json

At 80 by 24, the calibration panel is below the welcome.

    ╭ Calibration ─────────────────────────────────────────────────────────────────╮
    │ 100%┤ too cautious     ◆⣀               ⢀⡠  Can't tell yet                   │
    │ hit │                    ⠑⠤⡀         ⡠⠔⠊⠁   2 hits against 2.3 expected.     │
    │     │                      ⠈⠑⢄⡀  ⣀⠤⠒⠉       That could be luck.              │
    │     │                        ⢀⠈⠒⢄                                            │
    │     │                     ⣀⠤⠊⠁   ⠉⠢⢄        said    hit   rounds             │
    │  50%┤                 ⢀⡠⠒⠉          ⠑◆       30%      -        0             │
    │     │              ⡠⠔⠊⠁                      50%   100%        1             │
    │     │          ⣀⠤⠒⠉                          70%      -        0             │
    │     │      ⢀⡠⠔⠊                              80%      -        0             │
    │     │   ⣀⠤⠊⠁                                 90%    50%        2             │
    │   0%┤⠠⠒⠉                          too sure                                   │
    │ said            30     50     70  80 90     Mean points 130                  │
    ╰──────────────────────────────────────────────────────────────────────────────╯

**The curve** has a ◆ for how often you hit at each level. A calibrated player's are on the diagonal. This player hit only half the time at 90%, but two rounds prove nothing.

**The findings.** Your whole record is judged, and so is each level on its own rounds. Any of these six gives a *finding* when luck is an unlikely explanation for its hits. A level with a finding gets a *mark* in the table, "over" or "under". The *headline* takes in all six, and is "You're overconfident", "You're underconfident", "Over- and underconfident" or "Can't tell yet". The *advice* below it says where to try wider or narrower ranges.

**Your last 50.** The panel has two *views*, and starts on the one of all your rounds. After `r`, the curve, the table, the hits and the mean points are for your last 50 rounds, or all of them if you have fewer. A finding shows there only if all your rounds have it and the last 50 alone pass the same test, so it goes once you've mended your ranges.

**Your aim.** Most people undercount, and then moving their ranges earns more than widening them. `m` shows a table of your last 50 rounds beside any earlier ones, and a chart of those 50 counts against the middles of your ranges. It says "You aim too low" when three things hold:
- Luck is an unlikely explanation for how your misses have split.
- Your last 50 have at least 5 more misses too low than too high.
- Raising those 50 ranges by 10% or more would have earned the most.

It then gives that *shift*, and the mean that it would have earned. "You aim too high" is the mirror image. Either also shows above the curve, in both views, wherever the table of levels does.

## Limits
These are about what you're told.
- Over a lifetime of play, and though you look after every round, at most 1 calibrated player in 20 is ever called over- or underconfident by any headline or mark, in either view.
- Apart from that, at most 1 player in 20 whose ranges leave as much doubt above as below is ever told that their aim is off.
- A bias of a point or two may never be found, and old rounds don't fade from the view of all rounds.
- The longer your record, the more misses it takes to find that your aim has newly gone off: about 10 in a row at the start, and about 35 after 200,000 rounds.
- To keep to the 1 in 20, the last 50 never get a finding that all your rounds don't have. So after a long record, a new bias shows in their curve well before it's in their headline. Until then, a gross one gets "These 50 look off, but your whole record doesn't confirm it."
- Fifty rounds are only about ten at each level, so they bear out only a strong bias. "Can't tell yet" there doesn't mean that you're calibrated.
- Every size of window shares one record, but small windows are easier, so compare mean points only at the same size.

These are about your terminal. A slow or frozen connection can hold the dots back, which is called a *stall*. So the game sends a request behind them, and starts their 0.8 s when the terminal *confirms* that it has them by replying.
- A terminal that never confirms a flash is still allowed, so a stall there can lose one. So can a stall beyond whatever confirms it, such as mosh's server. A round that you lock in before any confirmation at all is scored.
- If a confirmation is lost, the dots may stay up. Ctrl-L asks for it again, and you can still quit.
- A terminal that reports a larger size than it has loses dots.
- Nothing checks that your font has the dot, `◉`.

These are about your history.
- Once this version has saved a round, earlier versions refuse the history, and leave it alone.
- Replacing the history during play can lose rounds, and a round of the running session that's deleted from it comes back at the next save. So quit before you change it.

## What's proved, and what's only tested
The compiler proves some rules for every input, and `stet prove --list-claims` lists them exactly. `stet test --scripts` tries the rest on examples and on generated input.

**The count.** It's proved that a cloud's dots are all inside the window and in different places, that the answer is their number, and that a resize during the flash calls the round off. No question is asked or scored unless the game takes its cloud to have been up for 0.8 s. Locking in adds exactly one round, with your range, and nothing changes it afterward. Drawing the dots, noticing the window's size, timing the flash through stalls and Ctrl-Z, and giving nothing away before you answer are only tested.

**The points.** It's proved that they're as given above. Whatever you believe about the count, there's an honest range, and it has a higher expected score than any that isn't honest. If your belief is right, it's a hit at least as often as its level says, and a clear hit at most as often.

**The findings.** It's proved that the record has each round once, and that its hits, misses and points are added up correctly: in all, at each level, and for the last 50. The headline and the advice follow from the six judgments, whose allowances for error add up to no more than 1 in 20. The view of your last 50 is given exactly those rounds, and never calls you anything that the other view doesn't. The two give opposite advice only for a marked level that no longer leans that way, or has no rounds in the last 50. The judgments themselves are only tested, by adding up their exact chances of error over 2,000 rounds.

**Your aim.** It's proved that a finding follows the three conditions above, and that its shift is the best one, points the right way and would have earned the mean that's given. Whether your misses are beyond luck is only tested, on simulated players.

Both limits of 1 in 20 rest on a theorem, Ville's inequality, and not on the compiler. They follow one growing record, and leave out that sessions running at the same time each see a slightly different one.

**Saving.** It's proved that a save is given all of this session's rounds, that it keeps every other session's, and that a new round which isn't saved sets a warning. The compiler checks that nothing else writes a file. The file itself, and saving before the answer is drawn, are only tested, with kills, power loss, failing disks, several sessions at once and 200,000 rounds. Each saved round's numbers are checked as they're read.

**The screen** is only tested. That covers the keys, the charts, the hit rates, that each figure is in its right place, and that every size from 30 by 10 shows whole phrases and the same findings. Counts, bounds, indexes and arithmetic are checked as the program runs, wherever the compiler can't rule out a fault.
