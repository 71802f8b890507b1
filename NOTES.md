# Notes

## Open questions
- **How unlikely must luck be?** The spec doesn't say. The player sees the verdict after every round, so the limit is on a whole lifetime of play: at most 1 well-calibrated player in 20 is ever called overconfident or underconfident.
- **Should old rounds fade?** The spec says "my record", so the curve and the verdict cover every saved round. A player who has improved has to outweigh the old rounds, or begin another history file.

## Rules that must always hold
1. The count I'm scored against is exactly the number of dots that I was shown, whatever the window's size, and even if I resize it.
2. I'm called overconfident or underconfident only when luck is an unlikely explanation, however often I look. Otherwise I'm told that it can't tell yet.
3. My honest range earns the most points in the long run. An absurdly wide one can't win, and nor can a boastfully narrow one.
4. Nothing gives the count away before I lock in my range, and I can't change the range afterward.
5. Every round that I finish is in my history exactly once, or I'm told that it isn't saved. Nothing that's already there is lost.
