DIVIDER RECALL, seed 7, hard

The chip ships in 5 days, and 5 cells of its divider's quotient table are
blank. They're among 50 suspects that ordinary divisions seldom visit. You
have 3 bench tests a day to expose them. Any that you miss mean a recall.

Type help to see how, and board to see the suspects.

Day 1. The fab sees a blank in exactly one of these columns: 88 B0 D0 F8
Today's jig takes only dividends that begin B4.

day 1, 3 tests left, jig B4> fix
Name one cell, as in: fix B8+30

day 1, 3 tests left, jig B4> test B43FE4 EFFFC5
FAIL  B43FE4 / EFFFC5
One of these is blank. To see where the error starts, type probe 1:
  E8-40@10 E8-41@11 E8+38@15

day 1, 2 tests left, jig B4> fix
Test 1 isn't probed. Type probe 1 first, or name one cell.

day 1, 2 tests left, jig B4> fix E8-40
E8-40 wasn't blank. The fab sends its bill anyway.

day 1, 2 tests left, jig B4> f
Test 1 isn't probed. Type probe 1 first, or name one cell.

day 1, 2 tests left, jig B4> probe 1
FAIL  B43FE4 / EFFFC5
               quotient       in base four, a digit for each step   remainder
long division  0.7510427032   0 3 0 0 0 1 0 1 0 1 1 1 1 2 2 2         9432942
the chip       0.7510447381   0 3 0 0 0 1 0 1 0 1 3 1 3 3 0 3         2221825
error                         0 0 0 0 0 0 0 0 0 0 2 0 2 0 2 1
step                          1       5       9       13
One of these is blank. Fix the one that was read where the error starts:
  E8-40@10 E8-41@11 E8+38@15

day 1, 2 tests left, jig B4> fix
E8-41 was blank, and is fixed. That clears the rest of its column.
4 to go.

day 1, 2 tests left, jig B4> fix
Name one cell, as in: fix B8+30

day 1, 2 tests left, jig B4> b
column  tip days   each suspect's row, and the refunds forecast if it's blank
  80               +20 $180k   +19 $2.9M   -22 $2.4M
  88    1          +23 $12k    +22 $2.3M   -25 $760k
  90               +22 $54k    +21 $1.6M
  98               +22 $165k
  A0               +27 $6k     +26 $1.1M   +25 $1.8M   -29 $479k
  A8               +26 $227k
  B0    1          +28 $168k   +27 $2.3M   -30 $2.1M
  B8               +31 $12k    +30 $3.0M   +29 $4.3M   -32 $3.8M   -33 $1.3M
  C0               +30 $126k   +29 $938k   -32 $674k
  C8               +30 $297k   +29 $2.6M   -32 $2.1M
  D0    1          +35 $12k    +34 $914k   +33 $1.2M   -36 $1.2M   -37 $72k
  D8               +34 $244k   +33 $3.1M   -36 $2.3M
  E0               +36 $93k    +35 $1.5M   -38 $1.1M
  E8               +39 ok      +38 ok      +37 ok      -40 ok      -41 FIXED
  F0               +38 $77k    +37 $946k   -40 $556k
  F8    1          +38 $169k   +37 $2.3M   -40 $3.5M
Blanks fixed: 1. A ! marks a suspect that a failed test crossed.
The fab tips a new blank when it can, so a column named twice is seldom blank.

day 1, 2 tests left, jig B4> ship
The chip ships.

blank          a division that it spoils   gave          and not
80+19  MISSED  EA7812 / 87FB4D             1.6875000065  1.7242696751
88-25  MISSED  C00000 / 8FFFFF             1.5000001583  1.3333334746
90+21  MISSED  F7FD43 / 9701E9             1.4998550480  1.6422321191
C0+29  MISSED  843811 / C78CE8             0.6224943670  0.6625844864
E8-41  fixed   F4C000 / EFBFFF             1.0291971453  1.0208551222

customers         divisions    wrong  refunded         cost
laboratories      1,000,000      794       553   $1,106,000
shops             1,000,000    1,478       782     $391,000
drafting offices  1,000,000    1,664       814   $2,442,000
number theorists  1,000,000      623       470     $470,000

Sales                    $10,000,000
4 days early                $800,000
2 fixes                    -$200,000
1 probe                     -$75,000
0 jig removals                    $0
Recall: 4 new masks      -$2,000,000
Recall: refunds          -$4,409,000
Profit                    $4,116,000

The recall makes the evening news, and the jokes write themselves.
To try this chip again, start with --seed 7 --hard
