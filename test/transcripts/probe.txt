DIVIDER RECALL, seed 7, hard

The chip ships in 5 days, and 5 cells of its divider's quotient table are
blank. They're among 50 suspects that ordinary divisions seldom visit. You
have 3 bench tests a day to expose them. Any that you miss mean a recall.

Type help to see how, and board to see the suspects.

Day 1. The fab sees a blank in exactly one of these columns: 88 B0 D0 F8
Today's jig takes only dividends that begin B4.

day 1, 3 tests left, jig B4> unjig now
That command takes nothing after it.

day 1, 3 tests left, jig B4> unjig
The jig is off for the rest of the day.

day 1, 3 tests left> unjig
The jig is already off.

day 1, 3 tests left> test C00000 8FFFFF
FAIL  C00000 / 8FFFFF
One of these is blank. To see where the error starts, type probe 1:
  88-25@3

day 1, 2 tests left> fix 88-25
88-25 was blank, and is fixed. That clears the rest of its column.
4 to go.

day 1, 2 tests left> test C00000 8FFFFF
PASS  C00000 / 8FFFFF = 1.3333334746
It crossed no open suspect.

day 1, 1 test left> test EA7812 87FB4D
FAIL  EA7812 / 87FB4D
One of these is blank. To see where the error starts, type probe 3:
  80+19@4

day 1, 0 tests left> unjig
The bench is booked for the rest of the day.

day 1, 0 tests left> probe 3
FAIL  EA7812 / 87FB4D
               quotient       in base four, a digit for each step   remainder
long division  1.7242696751   1 2 3 2 1 1 2 2 1 2 3 3 0 3 0 2         6850550
the chip       1.6875000065   1 2 3 0 0 0 0 0 0 0 0 0 0 0 1 3         4727013
error                         0 0 0 2 1 1 2 2 1 2 3 3 0 2 2 3
step                          1       5       9       13
One of these is blank. Fix the one that was read where the error starts:
  80+19@4

day 1, 0 tests left> next
Day 2. The fab sees a blank in exactly one of these columns: 90 C8 D8 F0
Today's jig takes only dividends that begin E1.

day 2, 3 tests left, jig E1> test EA7812 87FB4D
That dividend doesn't fit the jig.

day 2, 3 tests left, jig E1> probe 1
FAIL  C00000 / 8FFFFF
               quotient       in base four, a digit for each step   remainder
long division  1.3333334746   1 1 1 1 1 1 1 1 1 1 1 1 3 2 3 1          349677
the chip       1.5000001583   1 2 0 0 0 0 0 0 0 0 0 0 2 2 2 2         6291626
error                         0 0 2 2 2 2 2 2 2 2 2 2 2 3 3 1
step                          1       5       9       13
One of these is blank. Fix the one that was read where the error starts:
  88-25@3

day 2, 3 tests left, jig E1> PROBE 1
FAIL  C00000 / 8FFFFF
               quotient       in base four, a digit for each step   remainder
long division  1.3333334746   1 1 1 1 1 1 1 1 1 1 1 1 3 2 3 1          349677
the chip       1.5000001583   1 2 0 0 0 0 0 0 0 0 0 0 2 2 2 2         6291626
error                         0 0 2 2 2 2 2 2 2 2 2 2 2 3 3 1
step                          1       5       9       13
One of these is blank. Fix the one that was read where the error starts:
  88-25@3

day 2, 3 tests left, jig E1> probe 2
The log has no failed test with that number.

day 2, 3 tests left, jig E1> probe 0
The log has no failed test with that number.

day 2, 3 tests left, jig E1> probe 4
The log has no failed test with that number.

day 2, 3 tests left, jig E1> probe
The log has no failed test with that number.

day 2, 3 tests left, jig E1> probe 1 3
The log has no failed test with that number.

day 2, 3 tests left, jig E1> p 1
That isn't a command. Type help for the list.

day 2, 3 tests left, jig E1> unjig
The jig is off for the rest of the day.

day 2, 3 tests left> log
 1  day 1  FAIL  C00000 / 8FFFFF  88-25@3
 2  day 1  PASS  C00000 / 8FFFFF  none
 3  day 1  FAIL  EA7812 / 87FB4D  80+19@4

day 2, 3 tests left> ship
The chip ships.

blank          a division that it spoils   gave          and not
80+19  MISSED  EA7812 / 87FB4D             1.6875000065  1.7242696751
88-25  fixed   C00000 / 8FFFFF             1.5000001583  1.3333334746
90+21  MISSED  F7FD43 / 9701E9             1.4998550480  1.6422321191
C0+29  MISSED  843811 / C78CE8             0.6224943670  0.6625844864
E8-41  MISSED  F4C000 / EFBFFF             1.0291971453  1.0208551222

customers         divisions    wrong  refunded         cost
laboratories      1,000,000      791       552   $1,104,000
shops             1,000,000    1,471       780     $390,000
drafting offices  1,000,000    1,383       768   $2,304,000
number theorists  1,000,000      623       470     $470,000

Sales                    $10,000,000
3 days early                $600,000
1 fix                      -$100,000
2 probes                   -$150,000
2 jig removals             -$300,000
Recall: 4 new masks      -$2,000,000
Recall: refunds          -$4,268,000
Profit                    $3,782,000

The recall makes the evening news, and the jokes write themselves.
To try this chip again, start with --seed 7 --hard
