# Divider Recall

Divider Recall is a terminal game about hunting a bug like the Pentium's. You're the last tester of
a chip that divides by looking up each digit of the quotient in a table, and five of that table's
cells have been left blank. Ordinary divisions seldom read them, so you have to craft ones that do.
Any blank that you miss becomes a recall, which is priced by four million customers' divisions.

Build the game, and start it in one of these ways:

    stet build
    tmp/main              # a new chip
    tmp/main --seed 7     # the same seed and moves replay the same game
    tmp/main --hard       # a harder game, with a jig and a probe

Each move is a line of standard input, so you can type your moves or send them from a file.

## A short game
Run `tmp/main --seed 7`, and type what follows each `>`. After its greeting, the game goes like
this:

```
Day 1. The fab sees a blank in exactly one of these columns: 88 B0 D0 F8

day 1, 3 tests left> search 88+22
    division         nearest to 88+22  open suspects @step
 1  A7AF99 / 8FC84D  hit at step 5     88+22@5

day 1, 3 tests left> test 1
PASS  A7AF99 / 8FC84D = 1.1662477413
Cleared: 88+22@5

day 1, 2 tests left> search 88-25
    division         nearest to 88-25  open suspects @step
 1  C00000 / 8FFFFF  hit at step 3     88-25@3
 2  8E8801 / 8DC7FE  1 off at step 5   none

day 1, 2 tests left> test 1
FAIL  C00000 / 8FFFFF
               quotient       in base four, a digit for each step   remainder
long division  1.3333334746   1 1 1 1 1 1 1 1 1 1 1 1 3 2 3 1          349677
the chip       1.5000001583   1 2 0 0 0 0 0 0 0 0 0 0 2 2 2 2         6291626
error                         0 0 2 2 2 2 2 2 2 2 2 2 2 3 3 1
step                          1       5       9       13
One of these is blank. Fix the one that was read where the error starts:
  88-25@3

day 1, 1 test left> fix 88-25
88-25 was blank, and is fixed. That clears the rest of its column.
4 to go.
```

The fab, which makes the chip, said that column 88 might have a blank. `search` found a division
that reads one of that column's cells, and `test 1` ran the first division in the list on the real
chip. It passed, so that cell is sound. The second test failed, and `fix` mended its blank. Type
`next` to go on to day two, or `ship` to see your score.

**How to read `88-25@3`.** A cell is named by its column and its row. Column `88` is for the
divisors from 880000 to 8FFFFF, in hex, and row `-25` is for remainders near -25/8. A division stays
in one column, and reads one cell at each of its sixteen steps. `@3` says that it first reads this
cell at step 3.

**How to read the error row.** It's the difference between the chip's quotient and the right one, in
base four, with a digit for each step. Count from the left to the first digit that isn't 0. Here
that's the third, so the blank was read at step 3. When a failure lists several cells, fix the one
that has that number after its `@`.

## How to play
The blanks are among 50 *suspects*, and no column has two. You have five days, with three bench
tests a day, and unused tests are lost. Fifteen tests won't cover the suspects one at a time, so
craft divisions that cross several. A suspect is *open* until it's cleared or fixed.

| Move | What it does |
|-|-|
| `board` | Lists the suspects, what each could cost in refunds, and the fab's tips. |
| `map` | Draws the whole table. |
| `search B8+31 ? BFFF` | Looks for divisions that approach a cell. The two patterns are optional. They give the first hex digits of the dividend and the divisor, with `?` for any digit. |
| `trace 1`, `trace 800BF6 BFFFFC` | Follows a search result, or your own division, across a table that has no blanks. |
| `test 1`, `test 800BF6 BFFFFC` | Uses one bench test, on the real chip. A pass clears every suspect on its path. |
| `fix B8+31` | Rewrites an open suspect that a failed test crossed, for $100,000, whether or not it was blank. Finding a blank clears the rest of its column. |
| `fix` | Counts the steps for you, and fixes the blank behind your newest failed test whose column isn't mended. With no such test, it's refused for free. |
| `log` | Lists the tests that you've run, numbered from 1, each with the suspects that it listed at the time. |
| `next`, `ship` | End the day, or end the game. |
| `help` | Lists the moves, and explains how to craft a division. |

Each morning the fab names up to four columns, exactly one of which has a blank. The fab tips a new
blank when it can, so a column named twice is seldom blank.

Your score is the profit. You earn $10 million in sales, and $200,000 for each day that you ship
early. You pay for your fixes, $500,000 for each blank that ships, and a refund for each customer
who gets a wrong answer. The ending shows every blank, with a division that it spoils.

## The hard game
`--hard` gives you the same chip, tips and customers for a seed, but adds two obstacles.

The first is a *jig*, which limits the bench to dividends that begin with two hex digits that change
each day. `trace` still takes any division. A search keeps to the jig's digits if you leave out its
dividend pattern or give a lone `?`, and it may then miss a few of the suspects. A pattern of `??`
searches every dividend, but what it finds seldom fits the jig, so testing that usually takes
`unjig`.

The second is that a failed test lists its suspects, but hides the chip's answer and the error row
until you *probe* it.

| Move | What it does |
|-|-|
| `unjig` | Takes the jig off until morning, for $150,000. |
| `probe 2` | Shows the full report of test 2 in the log. It costs $75,000 the first time for each test. |

You can name a cell to fix without a probe, but `fix` alone is no way around one. Unless the
column's failures have just one open suspect in common, it's refused for free until you probe one of
them, and it tells you which test to probe.

## The divider
The chip has a radix-four SRT divider, whose operands are 24-bit significands. Each of sixteen steps
picks a digit from -2 to 2, by four bits of the divisor and a seven-bit estimate of the carry-save
remainder. Together they give the quotient and remainder of dividend × 2^30 / divisor. A blank cell
reads as 0. With B8+31 blank, 800BF6 / BFFFFC is the Pentium's 4195835 / 3145727, and gives the same
wrong digits, 1.333739, halved.

## What's proved
`stet prove` proves these for every seed and every series of moves.

- **The divider is right.** With no blanks, it always matches long division. A chip gets a division
  wrong exactly when it crosses a blank, and the error starts at a step that reads that blank.
- **Every blank can be exposed.** The ending has a division that each one spoils. While you have a
  test left, you can take any jig off, see that division fail, and fix its blank.
- **The game doesn't mislead you.** A cell that's called clear isn't blank, and exactly one column
  in each morning's tip has a blank. A trace is what an intact chip does. A search's results fit
  your patterns, and come as near as it says.
- **The blanks are secret.** Refused moves, `board`, `map`, `log`, `search`, `trace` and `help` tell
  you nothing new about the chip. In a hard game, neither does `fix` alone, and a test that you
  haven't probed tells you only whether it passed.
- **The limits and the bills are fair.** You get three tests a day, and each fits the jig unless you
  paid to take it off. Each fix, probed test and jig removal is billed once. `fix` alone only bills
  you for a blank, and the probe that it asks for is enough.
- **The recall is fair.** It counts just the blanks that shipped, and refunds just the customers who
  got a wrong answer.
- **The fast code agrees with plain versions** of the search's climbs and of the customers'
  divisions.

The proofs have limits. They begin after a move is parsed, and stop before its reply is put into
words. They're about calls that return, and arithmetic that wasn't proved safe is checked as the
game runs. The secrecy proofs swap the chip but keep the random numbers that the free tools use.
They don't show that a new game draws those without looking at its chip, or that the time a reply
takes gives nothing away. The seed is no secret: the game always prints it, and replaying it shows
you the blanks.

## What's only tested
`stet test --scripts` tests the rest. It plays generated games against separate models of the hard
game and of `fix` alone, and replays whole games byte for byte, including the one above.

- The game reads your moves correctly, and runs the division that you meant. Its printed replies are
  true and fit 80 columns, and its exit codes are right.
- The search can reach every suspect, gets no further out than the map says, ranks its results, and
  points to the jig after the right misses.
- The suspects are seldom visited. A tip prefers a new blank, and names no column twice.
- The customers' kinds of division, the forecast's totals, the prices and the sum of the profit are
  as intended.
- The same seed and moves replay the same game, and a hard game has the ordinary one's chip, tips
  and customers.
- A search or a recall takes seconds at most.

## Speed
On four cores with AVX-512, a search of a million divisions takes about 1 ms, and the recall takes
under 2 ms. The ten whole games that test/load.sh writes take about 0.3 s in all, or 0.5 s with only
AVX2, and each needs 2.5 MB.

A search runs sixteen climbs in a vector (src/climbing.stet), and a sieve rules out nine tries in
ten before the divider measures them (src/sieve.stet). Moves that arrive together have their
searches run together. The recall draws all four million divisions, sixteen customers to a vector,
and runs on the chip only those that get as far out as a blank (src/screening.stet).

The build says that `tried` is slow to work out. It's trying every float significand for the sieve's
proof (src/proofs/rounding.stet), which takes a second or two. The game itself never does that.

## Finding your way in the code
src/session.stet turns each line into a reply, and src/refusals.stet lists every refusal. The rules
are in src/game.stet and its parts, the tips are in src/fab.stet, and the free tools are in
src/desk.stet. The longer proofs are in src/proofs/, and the tests that play through a session are
in src/playtests/. NOTES.md has the rules that must always hold, and the finer points.
