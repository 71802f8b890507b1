# Dot Count Calibration Trainer

How often is the truth inside a range that you were 90% sure of? A cloud of dots flashes in your terminal. You're named a level of confidence (30, 50, 70, 80 or 90%), you give a range, and the count is revealed. Your hit rates make a curve beside the diagonal of perfect calibration.

    stet build
    tmp/main                       # saves in ~/.local/share/dots/history.json, or under $XDG_DATA_HOME
    tmp/main --history fresh.json  # keeps a separate record

It needs a UTF-8 terminal of at least 30 by 10. From 80 by 24, everything fits on one screen.

| Keys | What they do |
|-|-|
| Space | Flash a cloud |
| `a` `s` `d` `f` | Move the low bound by -10, -1, +1, +10 |
| `h` `j` `k` `l` | Move the high bound by -10, -1, +1, +10 |
| ← → and ↑ ↓ | Slide the range, and widen or narrow it |
| Enter | Lock in the range |
| `v` | See the dots again after the answer, or go back |
| `c` | Give the curve the whole window between rounds, or go back |
| `r` | Switch the calibration panel between all your rounds and your last 50, wherever it shows between rounds |
| `m` | Give your aim the whole window between rounds, or go back |
| `q` | Quit |

**Points.** A round is worth 200, less 20 for each dot that you miss by, and less a price for each dot of your range's width: 7 at 30%, 5 at 50%, 3 at 70%, 2 at 80% and 1 at 90%. You do best with an honest range, which leaves half of your doubt on each side.

**The findings.** Your whole record is judged, and so is each level on its own rounds. A level is marked "over" or "under" when luck is an unlikely explanation for it. The headline takes in all six findings: "You're overconfident", "You're underconfident", "Over- and underconfident", or "Can't tell yet" if nothing is found. The advice says where to try wider or narrower ranges.

**Your last 50.** `r` shows how you're doing now. The curve, the table, the hits and the mean points are then for your last 50 rounds. A finding shows there if all your rounds have it and the last 50 alone bear it out, so it goes once you've mended your ranges. The advice there makes an exception of a level that all your rounds mark the other way, while its last 50 still lean that way.

**Your aim.** Most people undercount, and then moving their ranges earns more than widening them. `m` shows a table of your last 50 rounds beside any earlier ones, and a chart of those 50 counts against the middles of your ranges. It says "You aim too low" when luck is an unlikely explanation for how your misses have split, the last 50 have at least 5 more misses too low than too high, and raising the last 50 ranges by 10% or more would have earned the most. It then gives that shift, and the mean that it would have earned. "You aim too high" is the mirror image. Either shows above the curve too, wherever the table of levels does.

## Limits
- Over a lifetime of play, and though you look after every round, at most 1 calibrated player in 20 is ever called over- or underconfident by any headline or mark, in either view.
- Apart from that, at most 1 player in 20 whose ranges leave as much doubt above as below is ever told that their aim is off.
- The longer your record, the more misses a new lean needs: about 10 in a row at the start, and about 35 after 200,000 rounds.
- A bias of a point or two may never be found.
- Old rounds don't fade from the view of all rounds.
- To keep to the 1 in 20, the last 50 never get a finding that all your rounds don't have. So after a long record, a new bias shows in their curve well before it's in their headline. Until then, a gross one gets "These 50 look off, but your whole record doesn't confirm it."
- Fifty rounds are only about ten at each level, so they bear out only a strong bias. "Can't tell yet" there doesn't mean that you're calibrated.
- Every size of window shares one record, but small windows are easier, so compare mean points only at the same size.
- Once this version has saved a round, earlier versions refuse the history, and leave it alone.
- A terminal that never confirms a flash is still allowed, so a stall there can lose one. So can a stall beyond whatever confirms it (such as mosh's server). A round that you lock in before any confirmation at all is scored.
- If a confirmation is lost, the dots may stay up. Ctrl-L asks for it again, and you can still quit.
- A terminal that reports a larger size than it has loses dots.
- Replacing the history during play can lose rounds, and a round of the running session that's deleted from it comes back at the next save. So quit before you change it.

## What's proved
**The count**
- Every dot of a cloud is inside the window, and no two are in the same place.
- A cloud is flashed only at the window size that it was made for, and a resize that the game hears of during the flash calls the round off.
- The question is about the cloud that was just flashed, and the answer is its number of dots.
- No question is asked, and no round is scored, unless its cloud is taken to have been up for 0.8 s.
- Only locking in gives an answer. Nothing else ends a question, unless its cloud is no longer taken to have been up for that long. Locking in adds exactly one round, with your range, and nothing changes that round or takes it back.

These proofs stop at the cloud's list of dots. Drawing them, noticing the window's size, and working out from the terminal's confirmations how long a cloud has been up are only tested.

**The points**
- A round's points are as given above.
- Whatever you believe about the count, there's an honest range, and it has a higher expected score than any range that isn't honest. A range of 0 to 200 scores 0 at best.

**The record that's judged**
- A game's record is the rounds that were read from the history at the start, and then this session's, each once.
- Its rounds, hits and clear hits (those that aren't on a bound) are counted correctly, at each level and in all. Its total of points is right, and so is their mean, to the nearest point.
- In the view of all rounds, the findings and the curve are given that whole record, and not just this session's part. Each level is judged on its own hits and clear hits.
- If your belief is right, an honest range is a hit at least as often as its level says, and a clear hit at most as often. The verdict's test assumes that.

These proofs stop at the figures that go in. Working out the hit rates, the hits expected and the six verdicts (one on the whole record, and one on each level) is only tested. So is showing each figure in its right place.

**The findings**
- The chances of error that the six verdicts are allowed add up to no more than 1 in 20.
- The headline names a way exactly when one of the six verdicts points that way.
- The advice for a level follows its own verdict, or the whole record's if it has none, apart from the last 50's exceptions below. It never points a way that the headline doesn't name.

These proofs stop at the choice of headline and advice. Their words and the marks on the screen are only tested, and so is that each verdict keeps to its allowance.

**Your last 50**
- In this view, the curve, the table and the mean are given exactly the record's last 50 rounds (all, if there are fewer), which are those on the aim's page. The line on your aim is still given the whole record.
- It has a finding exactly when all your rounds have that finding, and the last 50 alone have it too. So it never calls you anything that the view of all rounds doesn't.
- A level that loses its mark here gets the advice for the last 50 as a whole, unless that's the opposite of its mark and its hit rate here is still strictly on the mark's side. It then gets none. So the two views give opposite advice only for a marked level that no longer leans that way, or has no rounds here.
- The switch changes which view is chosen, and nothing else.

These proofs stop at the rounds, the findings and the advice that the panel works from. Showing them, where `r` works, and that pressing it twice gives the same screen are only tested.

**Your aim**
- The last 50 rounds are the record's last 50, and every other round is among the earlier ones. The rounds, hits, misses each way and points that are added up for each part are those of its rounds.
- The evidence for each way has weighed every round of the record, once and in order. For "too low", a count on your low bound is classed as a miss on the other side, and likewise for "too high".
- The best shift would have earned the most in your last 50 rounds, of all the multiples of 5% from -50% to +100%, with bounds rounded to the nearest dot (halves up) and stopped at 200. A tie goes to the smaller shift, and then to raising.
- Your aim is found to be off exactly when the evidence for one way is taken to be beyond luck, your last 50 have at least 5 more misses that way than the other, and the best shift is 10% or more that way.
- A shift that's offered points the way that the finding calls for. It would have earned more than your ranges did, and both of its means are right to the nearest point.

These proofs stop at the finding and its figures. The weight that each miss is given, that the evidence keeps to its 1 in 20, how soon it finds a lean, and the page's words, table and chart are only tested.

**Saving**
- A save is given all of this session's rounds, and they count as saved only if it succeeds. If the save of a new round fails, a warning is set.
- Putting a session's rounds in the history leaves every other session's as they were.
- Its new rounds go last, and no other round moves, unless someone has changed that session's rounds in the file. A history of the earlier form keeps its order.
- The compiler checks that only that save writes a file.

These proofs stop at the history in memory. The file, and that a save is tried before the answer is drawn, are only tested.

## What's checked at run time
- Each saved round's numbers, as they're read.
- That a count or a bound is from 0 to 200, and that a range's low bound isn't above its high one. Indexes and arithmetic keep a check wherever the compiler can't rule out a fault.

## What's only tested
- That the dots can be seen: each is in its place, in the terminal's own colors, with nothing else on the screen. Tests count them on generated screens, and on emulated terminals with the built program.
- That once the terminal has confirmed anything, you're scored only on dots that showed for a whole flash. Tests time them on an emulated terminal, under generated mixes of stalls, slow lines, resizes, Ctrl-Z and lost confirmations.
- Noticing the window's size, also after Ctrl-Z or another stop, and if the terminal ceases to report it.
- That the screen gives nothing away before you answer, in its text or its colors, whatever else you press.
- The six verdicts. The limit of 1 in 20 comes from Ville's inequality, and a test adds up their exact chances over 2,000 rounds. Both follow one growing record, and leave out that sessions running at the same time each see a slightly different one.
- The evidence on your aim. Its 1 in 20 comes from Ville's inequality too, and also follows one growing record. Tests check that each of its bets is fair, count the simulated players who are wrongly told, and check that those who guess a fifth low usually hear within 40 rounds.
- That the aim's page keeps its finding, shift and misses in whole phrases at every size from 30 by 10.
- That the view of your last 50 is named, and keeps its findings and its mean whole, from 30 by 10.
- That the headline, the marks and the advice agree on the screen, and that every size of window shows the same findings.
- That the welcome, the question and the answer show whole phrases at every size from 30 by 10.
- The figures on the screen, which are compared with a player's own notes over generated sessions.
- Reading and writing the history, with kills, power loss, full and failing disks, several sessions at once, and 200,000 rounds.
- The curve, the aim's chart, the keys and the rest of the screen.

Nothing checks that your font has `◉`.
