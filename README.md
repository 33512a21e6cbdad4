# Divider Recall

A terminal game. You're the last tester of a chip whose radix-four SRT divider has five blank cells
in its quotient table. You have five days, with three bench tests a day, to craft divisions that
expose them. Any that you miss become a recall, priced by four million customers' divisions.

    stet build
    tmp/main              # a new chip
    tmp/main --seed 7     # the same seed and moves replay the same game

Moves are lines of standard input, so a file of them replays a game:

    printf 'search 88-25\ntest 1\nfix 88-25\n' | tmp/main --seed 7

## Playing
| Move | What it does |
|-|-|
| `board`, `map` | Show the 50 suspect cells, what each could cost, and the fab's tips |
| `search B8+31 ? BFFF` | Has the reference model look for divisions that approach a cell. The two patterns are optional, and fix hex digits of the dividend and the divisor |
| `trace 1`, `trace 800BF6 BFFFFC` | Follows a search result, or your own division, across the intact table |
| `test 1`, `test 800BF6 BFFFFC` | Uses one bench test, on the real chip. A pass clears every suspect on its path |
| `fix B8+31` | Rewrites a cell that a failed test crossed, for $100,000, whether or not it was blank |
| `next`, `ship`, `help` | End the day, end the game, or explain how to craft a division |

Fifteen tests won't cover fifty suspects one at a time, so craft divisions that cross several. Your
score is the profit: $10 million in sales and $200,000 for each day early, less the fixes, $500,000
for each blank that ships, and a refund for each customer who gets a wrong answer. The ending shows
a division that each blank spoils.

## The divider
Operands are 24-bit significands, written in hex. Sixteen steps each pick a digit from -2 to 2, by
four bits of the divisor and a seven-bit estimate of the carry-save remainder, to give the quotient
and remainder of dividend × 2^30 / divisor. A blank cell reads as 0. With B8+31 blank, 800BF6 /
BFFFFC is the Pentium's 4195835 / 3145727, and gives the same wrong digits, 1.333739, halved.

## Speed
On four cores with AVX-512, a search of a million divisions takes about 1 ms, and the recall under
2 ms. The ten whole games that test/load.sh writes take about 0.3 s in all, or 0.5 s with only AVX2,
and each needs 2.5 MB.

- A search runs sixteen climbs in a vector (src/climbing.stet). The quotient's own bits rule out
  nine tries in ten (src/sieve.stet), and the divider measures the rest.
- The recall draws all four million divisions, sixteen customers to a vector. Those in a column
  with a blank are followed on a vector divider, and those that get as far out as the blank are
  divided on the chip and compared with long division (src/screening.stet). The forecast is
  screened in the same way.
- Moves that arrive together, as from a file, have their searches run together.

## What's proved
- In any column of the table without a blank, and so everywhere in an intact one, the divider's
  quotient and remainder are exactly long division's, for all operands.
- The answer that the reference model works out for a trace is right. Its listed steps are only
  tested.
- A bench test passes whenever the divisor's column has no blank left.
- A bench test is refused exactly when the day's three are used, and no move gives one back or
  goes beyond day five.
- A fix is accepted exactly when the notebook has that cell as crossed by a failed test. Keeping
  the notebook is only tested.

## What's only tested
- Every blank can be exposed. For each of the 50 suspects, the stored division goes wrong when that
  cell is blank, and the search reaches the cell. That a chip's blanks are in different columns, so
  that none hides another, is tested on generated seeds.
- A blank spoils every division that crosses it, so a cell that's called clear isn't blank.
- The fab's tips are true, the search reports its results truthfully, and neither a search nor a
  trace gives a blank away.
- The search, the recall and the forecast run as vector code. Each is compared with a plain version
  that runs every division on the proved divider. The refunds and the score are tested too.
- The same seed and moves replay the same game, whether they arrive together or one at a time, and
  a search or a recall takes seconds at most.

Arithmetic and indexes that the compiler couldn't prove safe are checked as the program runs.
