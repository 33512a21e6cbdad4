DIVIDER RECALL, seed 7

The chip ships in 5 days, and 5 cells of its divider's quotient table are
blank. They're among 50 suspects that ordinary divisions seldom visit. You
have 3 bench tests a day to expose them. Any that you miss mean a recall.

Type help to see how, and board to see the suspects.

Day 1. The fab sees a blank in exactly one of these columns: 88 B0 D0 F8

day 1, 3 tests left> test 0C00000 8FFFFF
An operand is six hex digits, from 800000 to FFFFFF.

day 1, 3 tests left> test C00000 / 008FFFFF
An operand is six hex digits, from 800000 to FFFFFF.

day 1, 3 tests left> trace 0800BF6 BFFFFC
An operand is six hex digits, from 800000 to FFFFFF.

day 1, 3 tests left> log
No tests yet.

day 1, 3 tests left> test c00000 / 8fffff
FAIL  C00000 / 8FFFFF
               quotient       in base four, a digit for each step   remainder
long division  1.3333334746   1 1 1 1 1 1 1 1 1 1 1 1 3 2 3 1          349677
the chip       1.5000001583   1 2 0 0 0 0 0 0 0 0 0 0 2 2 2 2         6291626
error                         0 0 2 2 2 2 2 2 2 2 2 2 2 3 3 1
step                          1       5       9       13
One of these is blank. Fix the one that was read where the error starts:
  88-25@3

day 1, 2 tests left> search B8+31 B4
    division         nearest to B8+31  open suspects @step
 1  B423A7 / BEF8E4  1 off at step 8   B8+30@8
 2  B47B82 / BFF812  1 off at step 9   B8+30@9 B8+29@10
 3  B4CEED / BFFDC9  1 off at step 13  B8-32@7 B8+30@13 B8+29@14
Nothing reached it. Try other patterns: the remainder climbs highest when the
divisor is at the very top of its column.

day 1, 2 tests left> test 01
PASS  B423A7 / BEF8E4 = 0.9432746731
Cleared: B8+30@8

day 1, 1 test left> ship
The chip ships.

blank          a division that it spoils   gave          and not
80+19  MISSED  EA7812 / 87FB4D             1.6875000065  1.7242696751
88-25  MISSED  C00000 / 8FFFFF             1.5000001583  1.3333334746
90+21  MISSED  F7FD43 / 9701E9             1.4998550480  1.6422321191
C0+29  MISSED  843811 / C78CE8             0.6224943670  0.6625844864
E8-41  MISSED  F4C000 / EFBFFF             1.0291971453  1.0208551222

customers         divisions    wrong  refunded         cost
laboratories      1,000,000      794       553   $1,106,000
shops             1,000,000    1,478       782     $391,000
drafting offices  1,000,000    1,746       827   $2,481,000
number theorists  1,000,000      623       470     $470,000

Sales                    $10,000,000
4 days early                $800,000
0 fixes                           $0
Recall: 5 new masks      -$2,500,000
Recall: refunds          -$4,448,000
Profit                    $3,852,000

The recall makes the evening news, and the jokes write themselves.
To try this chip again, start with --seed 7
