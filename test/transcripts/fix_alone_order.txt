DIVIDER RECALL, seed 7

The chip ships in 5 days, and 5 cells of its divider's quotient table are
blank. They're among 50 suspects that ordinary divisions seldom visit. You
have 3 bench tests a day to expose them. Any that you miss mean a recall.

Type help to see how, and board to see the suspects.

Day 1. The fab sees a blank in exactly one of these columns: 88 B0 D0 F8

day 1, 3 tests left> test B4D1BB 87FFA8
FAIL  B4D1BB / 87FFA8
               quotient       in base four, a digit for each step   remainder
long division  1.3295665067   1 1 1 1 0 1 1 3 2 1 3 2 0 1 3 2         3037776
the chip       1.3295665039   1 1 1 1 0 1 1 3 2 1 3 2 0 1 2 3        -3778232
error                         0 0 0 0 0 0 0 0 0 0 0 0 0 0 0 3
step                          1       5       9       13
One of these is blank. Fix the one that was read where the error starts:
  80-22@6 80+20@9 80+19@16

day 1, 2 tests left> test C02FF7 8FFFFE
FAIL  C02FF7 / 8FFFFE
               quotient       in base four, a digit for each step   remainder
long division  1.3346347455   1 1 1 1 1 2 2 2 2 2 1 3 3 1 2 2         3493812
the chip       1.5013014469   1 2 0 0 0 1 1 1 1 1 0 2 2 2 2 2         9086292
error                         0 0 2 2 2 2 2 2 2 2 2 2 3 1 0 0
step                          1       5       9       13
One of these is blank. Fix the one that was read where the error starts:
  88-25@3 88+22@8 88+23@9

day 1, 1 test left> test E10000 800000
PASS  E10000 / 800000 = 1.7578125000
It crossed no open suspect.

day 1, 0 tests left> next
Day 2. The fab sees a blank in exactly one of these columns: 90 C8 D8 F0

day 2, 3 tests left> f
88-25 was blank, and is fixed. That clears the rest of its column.
4 to go.

day 2, 3 tests left> FIX   # the older one
80+19 was blank, and is fixed. That clears the rest of its column.
3 to go.

day 2, 3 tests left> fix
Name one cell, as in: fix B8+30

day 2, 3 tests left> ship
The chip ships.

blank          a division that it spoils   gave          and not
80+19  fixed   EA7812 / 87FB4D             1.6875000065  1.7242696751
88-25  fixed   C00000 / 8FFFFF             1.5000001583  1.3333334746
90+21  MISSED  F7FD43 / 9701E9             1.4998550480  1.6422321191
C0+29  MISSED  843811 / C78CE8             0.6224943670  0.6625844864
E8-41  MISSED  F4C000 / EFBFFF             1.0291971453  1.0208551222

customers         divisions    wrong  refunded         cost
laboratories      1,000,000      322       267     $534,000
shops             1,000,000      526       417     $208,500
drafting offices  1,000,000      648       490   $1,470,000
number theorists  1,000,000      282       261     $261,000

Sales                    $10,000,000
3 days early                $600,000
2 fixes                    -$200,000
Recall: 3 new masks      -$1,500,000
Recall: refunds          -$2,473,500
Profit                    $6,426,500

The recall makes the evening news, and the jokes write themselves.
To try this chip again, start with --seed 7
