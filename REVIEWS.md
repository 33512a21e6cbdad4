# Reviews

## 2027-01-06, at ef8ad3a
**No bug found.**

### What I tried
- 1,500 random games on the built program, half of them hard, with seeds up to 2^64 - 1, against a
  separate model of the divider and the rules. Verdicts, error rows, listed suspects and their steps,
  tips, the board, the log, probes, jigs, revealed divisions and the profit all agreed. They had 2,797
  granted uses of `fix` alone, and 823 that were refused for want of a probe. The model took the
  numbers of refunded customers from the game.
- Each of those games again with all its moves sent at once, and 5,000 searches with random patterns,
  one at a time, at once and on one core. The output was the same, and the slowest search took 12 ms.
- A search and a trace for each of the 2,048 cells. No reply there or in the games passed 80 columns.
- 200 million random divisions, and as many with long runs of equal bits, on a separate divider. The
  most visited suspect, B8+29, is crossed by one random division in 2,125. None got beyond the
  suspects in half a column, and nor did 10,080 searches that were aimed there.
- The twelve given games, the searches in the ordinary game's help, and the Pentium's division.
- Odd input: a byte-order mark, CR LF, tabs, NUL, bad UTF-8, numbers at and past each limit, no last
  newline, bad options, Ctrl-D in the middle of a line on a terminal, and the game's own output as
  moves. A 100 MB line, 20 million words and a million lines each took under a second. Unreadable
  input and a full disk exit with 1.

### For the owner to decide
README.md or NOTES.md names each of these, so they aren't counted as bugs.
1. **In a hard game, `fix` alone is refused without saying that a probe would help.** With
   `--seed 7 --hard`, `test B43FE4 EFFFC5` fails with three suspects, and `fix` then says "Name one
   cell, as in: fix B8+30". That invites a guess at $100,000 a try, where the probe costs $75,000.
   The ticket asks for `fix` alone "in both kinds of game", and names no such refusal, but granting
   it would give the probe away. This is the open question in NOTES.md.
2. **For five suspects, the search fails under most jigs.** Under each of the 128 jigs, I searched
   for each suspect once plainly, and once at the top of its column. Both missed 88+23 under 66 jigs,
   B8+31 under 66, E8+39 under 75, D0+35 under 85 and A0+27 under 89. The other 45 were always
   reached. The advice after a miss is to try the top of the column, and doesn't mention the jig.
3. **The seed gives the blanks away.** The opening prints it, and a second run with that `--seed`
   and no moves shows all five, each with a division that exposes it. That matters only if players
   compare scores.

## 2027-01-07, at 18509da
**No bug found.** I looked where the review above didn't, and its three points still stand.

### What I tried
- The recall, recounted on a separate model of the customers and the divider, for 300 games, half of
  them hard. Between them they shipped each of the 50 suspects blank. Every count of wrong answers
  and refunds agreed, as did every forecast on the board. No forecast was more than $401,000 from
  what the recall would charge for that cell alone.
- Every line of 12,021 traces, including the drawing of the column, and every cell of the map.
- The map's legend. I followed all the states that the registers' top twelve bits can reach, with
  the lower bits free to be anything. None gets beyond the suspects in half a column that has any.
- 4,000 searches with up to four free digits, against trying every operand that fits. Each found the
  nearest approach that there is. Under 500 seeds, a search at the top of the column reached all 50
  suspects, though `search B8+31 ? BFFF` missed 5 times in 5,000 repeats. I also ran the searches in
  the hard game's help under 100 seeds.
- 400 games by a program that sees only the replies. It fixed all five blanks in 181 of 200 ordinary
  games, and in 144 of 200 hard ones with no `unjig`.
- The blanks and tips of 20,000 seeds. Each suspect was blank in 9% to 11.5% of them, and no tip
  named a column twice.
- The same bytes came out with only AVX2, with moves sent a byte at a time, when stopped and
  resumed, and on non-blocking pipes with a slow reader.
- Pasted moves, Ctrl-C and Ctrl-D on a terminal, a wait of 150 s between moves, odd spellings of
  moves and options, and 5,000 searches in one game, which took 6 s.

### For the owner to decide
NOTES.md names the rule behind this, so it isn't counted as a bug.
1. **A column that several tips name looks the likeliest, and is almost never blank.** The fab
   prefers a blank that it hasn't tipped yet, so it's the decoys that repeat. With `--seed 7`, `next`
   four times and `board`, the tip days are 145 for D0, and two each for B0, C8, F0 and F8. All five
   are sound, and each real blank's column has one. In 20,000 games with no fixes, none of the 91,229
   columns that were named more than once had a blank. In the 400 played games, 20 of 1,536 did.
   Every tip is true, but neither `help` nor README.md says that a repeat counts against a column,
   so a player who follows the board may waste tests.
