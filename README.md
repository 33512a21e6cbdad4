# Divider Recall

A terminal game. You're the last tester of a chip whose radix-four SRT divider has five blank cells
in its quotient table. You have five days, with three bench tests a day, to craft divisions that
expose them. Any that you miss become a recall, priced by four million customers' divisions.

    stet build
    tmp/main              # a new chip
    tmp/main --seed 7     # the same seed and moves replay the same game
    tmp/main --hard       # with a jig and a probe

Moves are lines of standard input, so a file of them replays a game:

    printf 'search 88-25\ntest 1\nfix 88-25\n' | tmp/main --seed 7

## Playing
| Move | What it does |
|-|-|
| `board`, `map` | Show the 50 suspect cells, what each could cost, and the fab's tips |
| `search B8+31 ? BFFF` | Has the reference model look for divisions that approach a cell. The two patterns are optional, and fix hex digits of the dividend and the divisor |
| `trace 1`, `trace 800BF6 BFFFFC` | Follows a search result, or your own division, across the intact table |
| `test 1`, `test 800BF6 BFFFFC` | Uses one bench test, on the real chip. A pass clears every suspect on its path |
| `fix B8+31` | Rewrites a cell that a failed test crossed, for $100,000, whether or not it was blank |
| `fix` | Counts the steps for you. It takes your newest failed test whose column isn't mended, and fixes the suspect that was read where its error starts. With no such test, it's refused for free |
| `log` | Lists your bench tests so far, each with the suspects that it listed at the time |
| `next`, `ship`, `help` | End the day, end the game, or explain how to craft a division |

Each morning the fab names up to four columns, exactly one of which has a blank. The fab tips a new
blank when it can, so a column named twice is seldom blank.

Fifteen tests won't cover fifty suspects one at a time, so craft divisions that cross several. Your
score is the profit: $10 million in sales and $200,000 for each day early, less the fixes, $500,000
for each blank that ships, and a refund for each customer who gets a wrong answer. The ending shows
a division that each blank spoils.

## The hard game
`--hard` gives the seed's same chip, tips and customers, but divisions that you saved from other
games are seldom any use. Each day a jig limits the bench to dividends that begin with two given hex
digits. Searches keep to those digits unless you give a dividend pattern other than `?`, so `??`
searches every dividend. A search that keeps to them and misses a suspect reminds you of that. A
failed test lists its suspects, but hides the chip's answer.

| Move | What it does |
|-|-|
| `unjig` | Takes the jig off until morning, for $150,000. Under some jigs, the search can't reach a few of the suspects |
| `probe 2` | Shows the chip's answer to test 2 in the log, and where its error starts. It costs $75,000 the first time for each test |

Both come out of the profit.

`fix` alone is no way around a probe. It's refused for free until you probe a failure in that test's
column, unless just one open suspect is listed by all of that column's failures. The refusal
says which test to probe.

## The divider
Operands are 24-bit significands, written in hex. Sixteen steps each pick a digit from -2 to 2, by
four bits of the divisor and a seven-bit estimate of the carry-save remainder, to give the quotient
and remainder of dividend × 2^30 / divisor. A blank cell reads as 0. With B8+31 blank, 800BF6 /
BFFFFC is the Pentium's 4195835 / 3145727, and gives the same wrong digits, 1.333739, halved.

## Speed
On four cores with AVX-512, a search of a million divisions takes about 1 ms, and the recall under
2 ms. The ten whole games that test/load.sh writes take about 0.3 s in all, or 0.5 s with only AVX2,
and each needs 2.5 MB.

- A search runs sixteen climbs in a vector (src/climbing.stet). The quotient's own bits rule out
  nine tries in ten (src/sieve.stet), and the divider measures the rest.
- The recall draws all four million divisions, sixteen customers to a vector. Those in a column
  with a blank are followed on a vector divider, and those that get as far out as the blank are
  divided on the chip and compared with long division (src/screening.stet). The forecast is
  screened in the same way.
- Moves that arrive together, as from a file, have their searches run together.

## What's proved
`stet prove` proves these for all inputs, and leaves no claim to tests. The longer proofs are in
src/proofs/. A suspect is *open* until it's cleared or fixed, and then it's *settled*, as is a column
with no open suspect. An open suspect is *implicated* once a failed test has crossed it.

**The divider**
- In any column of the table without a blank, and so everywhere in an intact one, the quotient and
  remainder are exactly long division's.
- A chip gets a division wrong exactly when the division's path on the intact table crosses a blank.
- The error's first base-four digit that isn't 0 is at a step that reads that blank.
- A trace has that path's sixteen cells and remainders, and the right answer.

**Every blank can be exposed**
- Every chip is made with five blanks, in five columns. Each has a stored division that goes wrong
  until that very cell is fixed, and is right afterward. The build runs all 50 stored divisions, and
  stops if one misses its cell.
- The ending has all five, fixed or not, each with the answer that the chip gave before any fix,
  whose quotient isn't long division's.
- Whenever you have a test left, you can take any jig off, see any blank's division fail, and fix
  that blank with no probe.

**The game doesn't mislead you**
- A bench test gives the chip's answer and long division's, and fails exactly when it crosses a
  blank. A pass clears just the open suspects on its path, and a failure implicates just those.
- At every point in a game, a cell that's called clear isn't blank, and the cells that are called
  fixed are just the blanks that you fixed.
- `fix CELL` is accepted exactly when its cell is implicated. It says truly whether that was blank,
  and mends no other. It settles that cell, the rest of its column if it was blank, and no more.
- Each morning has one tip unless every blank is fixed. Its columns are in order, none is settled,
  and exactly one has a blank. There are four, unless the decoys have run out. That no decoy is
  named twice, and that a new blank comes first, is only tested.
- A bench test of a division is refused exactly when the day's three are used, or a jig is on that
  it doesn't fit. A line that's granted a test uses one, and a line that's granted a fix is billed
  for one. Only `next` brings more tests, and never beyond day five.
- Each granted test goes at the end of the log, with its day, verdict and suspects, and its entry
  never changes.
- A search is refused only if no divisor in the cell's column fits your pattern. Otherwise it lists
  at least one division. Each fits your patterns and is in that column, and it comes as near as the
  search says, first at the step that it says. That holds for searches that are run ahead too.

**`fix` alone**
- It's only ever billed for a cell that was blank. That's the cell read where the error starts, in
  the newest failed test whose column still has its blank.
- When it's granted, the reply and the whole game are just as if you had typed that cell. Otherwise
  nothing changes.
- It's refused when there's no such test. A hard game also refuses it while you've probed none of
  that column's failures and they have two or more open suspects in common. Otherwise it's granted.
- When it's refused and there is such a test, it tells you to probe that test, which you haven't
  probed. That probe is granted, and `fix` alone then mends a blank.

**The blanks are kept secret**
- A game begins with one tip, and with every suspect untested.
- The free moves tell you nothing new about the chip: with any other chip that fits what you've been
  shown, you'd get the same reply and prompt. They are `board`, `map`, `log`, `search`, `trace`,
  `help`, a repeated probe and any move that's refused. None of them changes the chip, the day, your
  tests or your bill.
- In a hard game, `unjig` and `fix` alone tell you nothing new either, and a test tells you only
  whether it passed. No later free move gives away more.

These proofs swap the chip, but keep the random numbers that the search and the forecast use. That a
new game draws those without looking at its chip isn't proved, and nor is anything about how long a
reply takes. The seed is no secret: replaying it shows you the blanks.

**The hard game**
- Each day's jig follows the formula in NOTES.md, for every seed. Every division that the bench has
  run fits its day's jig, unless you're billed for taking it off that day.
- A probe is granted for just the failed tests, and gives the result that the test had when it ran.
- The first probe of a test, and a granted `unjig`, each go on the bill once. No other line puts
  either there or takes one off, and no test or day is there twice. The profit is $75,000 less for
  each probe, and $150,000 less for each removal.

**The recall**
- The customers who are refunded are just those for whom the shipped chip gets a division wrong, and
  a mask is counted for just the blanks that shipped. With every blank fixed, there's neither.

**The command**
- It only writes to standard output in a way that reports failure, and exits with 1 if a write fails.

**The vector code**
- The search's climbs, the recall's count and the suspects that the forecast finds for each customer
  are the same as those of plain versions that run every division on the proved divider.
- That includes the sieve's float error bounds. The prover doesn't know what number a float's bits
  stand for, so the build tries all 2^23 significands at each exponent that's read, and the proof
  uses the result (src/proofs/rounding.stet). That's why `stet` says that `tried` is slow to work
  out. It takes a second or two, and the game never does it.

## What's only tested
- The text, apart from the request for a probe. The proofs stop at the values that the reports are
  given, and begin after a move is parsed. Generated games check that the printed tips, verdicts,
  fixes and ending agree with the blanks, and that every reply fits 80 columns. Generated hard games
  are compared with a model of the hard rules, and test/transcripts/ has whole games that are
  replayed byte for byte.
- That an operand is refused unless it's six hex digits, and the other exit codes.
- That `test` and `trace` run the very division that you typed, or that the search listed under that
  number. What's proved is the result for the division that they do run.
- That a search takes the jig's digits, and points to the jig after just the misses that kept to
  them. That a hard game has the ordinary one's chip, tips and customers.
- That no search gets beyond the suspects in half a column, as the map's legend says.
- The search reaches every suspect, ranks its results and lists one for each set of open suspects.
  Searches that are run ahead give the same replies as those that aren't.
- That counting along the printed error row, to the suspect listed at that step, gives the cell that
  `fix` alone picks.
- The suspects are seldom visited.
- What each market's divisions look like, the forecast's totals, the other prices and the rest of
  the profit.
- The same seed and moves replay the same game, whether they arrive together or one at a time. The
  compiler does check that a session reads no clock, file or other port.
- A search or a recall takes seconds at most.

The proofs are about calls that return. Arithmetic and indexes that the compiler couldn't prove safe
are checked as the program runs.
