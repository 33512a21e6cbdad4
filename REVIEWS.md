# Reviews

## 2027-01-06, at ef8ad3a
**No bug found.**

### What I tried
- 1,500 random games on the built program, half of them hard, with seeds up to 2^64 - 1, against a
  separate model of the divider and the rules. Verdicts, error rows, listed suspects and their steps,
  tips, the board, the log, probes, jigs, revealed divisions and the profit all agreed. They had 2,797
  granted uses of `fix` alone, and 823 that were refused for want of a probe. The model took the
  numbers of refunded customers from the game.
- Each of those games again with all its moves sent at once, and 5,000 searches with random patterns,
  one at a time, at once and on one core. The output was the same, and the slowest search took 12 ms.
- A search and a trace for each of the 2,048 cells. No reply there or in the games passed 80 columns.
- 200 million random divisions, and as many with long runs of equal bits, on a separate divider. The
  most visited suspect, B8+29, is crossed by one random division in 2,125. None got beyond the
  suspects in half a column, and nor did 10,080 searches that were aimed there.
- The twelve given games, the searches in the ordinary game's help, and the Pentium's division.
- Odd input: a byte-order mark, CR LF, tabs, NUL, bad UTF-8, numbers at and past each limit, no last
  newline, bad options, Ctrl-D in the middle of a line on a terminal, and the game's own output as
  moves. A 100 MB line, 20 million words and a million lines each took under a second. Unreadable
  input and a full disk exit with 1.

### For the owner to decide
README.md or NOTES.md names each of these, so they aren't counted as bugs.
1. **In a hard game, `fix` alone is refused without saying that a probe would help.** With
   `--seed 7 --hard`, `test B43FE4 EFFFC5` fails with three suspects, and `fix` then says "Name one
   cell, as in: fix B8+30". That invites a guess at $100,000 a try, where the probe costs $75,000.
   The ticket asks for `fix` alone "in both kinds of game", and names no such refusal, but granting
   it would give the probe away. This is the open question in NOTES.md.
2. **For five suspects, the search fails under most jigs.** Under each of the 128 jigs, I searched
   for each suspect once plainly, and once at the top of its column. Both missed 88+23 under 66 jigs,
   B8+31 under 66, E8+39 under 75, D0+35 under 85 and A0+27 under 89. The other 45 were always
   reached. The advice after a miss is to try the top of the column, and doesn't mention the jig.
3. **The seed gives the blanks away.** The opening prints it, and a second run with that `--seed`
   and no moves shows all five, each with a division that exposes it. That matters only if players
   compare scores.
