DIVIDER RECALL, seed 7

The chip ships in 5 days, and 5 cells of its divider's quotient table are
blank. They're among 50 suspects that ordinary divisions seldom visit. You
have 3 bench tests a day to expose them. Any that you miss mean a recall.

Type help to see how, and board to see the suspects.

Day 1. The fab sees a blank in exactly one of these columns: 88 B0 D0 F8

day 1, 3 tests left> search D0+35 EA046C D7FFEE
    division         nearest to D0+35  open suspects @step
 1  EA046C / D7FFEE  hit at step 11    D0-36@4 D0-37@5 D0+34@10 D0+35@11
                                       D0+33@12

day 1, 3 tests left> test 1
PASS  EA046C / D7FFEE = 1.0834146775
Cleared: D0-36@4 D0-37@5 D0+34@10 D0+35@11 D0+33@12

day 1, 2 tests left> search D0+35 EA046C D7FFEE
    division         nearest to D0+35  open suspects @step
 1  EA046C / D7FFEE  hit at step 11    none

day 1, 2 tests left> log
 1  day 1  PASS  EA046C / D7FFEE  D0-36@4 D0-37@5 D0+34@10 D0+35@11 D0+33@12

day 1, 2 tests left> ship
The chip ships.

blank          a division that it spoils   gave          and not
80+19  MISSED  EA7812 / 87FB4D             1.6875000065  1.7242696751
88-25  MISSED  C00000 / 8FFFFF             1.5000001583  1.3333334746
90+21  MISSED  F7FD43 / 9701E9             1.4998550480  1.6422321191
C0+29  MISSED  843811 / C78CE8             0.6224943670  0.6625844864
E8-41  MISSED  F4C000 / EFBFFF             1.0291971453  1.0208551222

customers         divisions    wrong  refunded         cost
laboratories      1,000,000      794       553   $1,106,000
shops             1,000,000    1,478       782     $391,000
drafting offices  1,000,000    1,746       827   $2,481,000
number theorists  1,000,000      623       470     $470,000

Sales                    $10,000,000
4 days early                $800,000
0 fixes                           $0
Recall: 5 new masks      -$2,500,000
Recall: refunds          -$4,448,000
Profit                    $3,852,000

The recall makes the evening news, and the jokes write themselves.
To try this chip again, start with --seed 7
