DIVIDER RECALL, seed 7, hard

The chip ships in 5 days, and 5 cells of its divider's quotient table are
blank. They're among 50 suspects that ordinary divisions seldom visit. You
have 3 bench tests a day to expose them. Any that you miss mean a recall.

Type help to see how, and board to see the suspects.

Day 1. The fab sees a blank in exactly one of these columns: 88 B0 D0 F8
Today's jig takes only dividends that begin B4.

day 1, 3 tests left, jig B4> search 80+19 ? 87F
    division         nearest to 80+19  open suspects @step
 1  B40498 / 87FBEA  hit at step 7     80+19@7

day 1, 3 tests left, jig B4> test 1
FAIL  B40498 / 87FBEA
One of these is blank. To see where the error starts, type probe 1:
  80+19@7

day 1, 2 tests left, jig B4> fix 80+19
80+19 was blank, and is fixed. That clears the rest of its column.
4 to go.

day 1, 2 tests left, jig B4> search 88-25 ? 8FF
    division         nearest to 88-25  open suspects @step
 1  B4C000 / 8FFFFF  hit at step 6     88-25@6

day 1, 2 tests left, jig B4> test 1
FAIL  B4C000 / 8FFFFF
One of these is blank. To see where the error starts, type probe 2:
  88-25@6

day 1, 1 test left, jig B4> fix 88-25
88-25 was blank, and is fixed. That clears the rest of its column.
3 to go.

day 1, 1 test left, jig B4> search 90+21 ? 97F
    division         nearest to 90+21  open suspects @step
 1  B44613 / 97FA95  hit at step 8     90+21@8

day 1, 1 test left, jig B4> test 1
FAIL  B44613 / 97FA95
One of these is blank. To see where the error starts, type probe 3:
  90+21@8

day 1, 0 tests left, jig B4> fix 90+21
90+21 was blank, and is fixed. That clears the rest of its column.
2 to go.

day 1, 0 tests left, jig B4> next
Day 2. The fab sees a blank in exactly one of these columns: C0 C8 D8 F0
Today's jig takes only dividends that begin E1.

day 2, 3 tests left, jig E1> search C0+29 ? C7F
    division         nearest to C0+29  open suspects @step
 1  E174FC / C7F23D  hit at step 8     C0+29@8

day 2, 3 tests left, jig E1> test 1
FAIL  E174FC / C7F23D
One of these is blank. To see where the error starts, type probe 4:
  C0+29@8

day 2, 2 tests left, jig E1> fix C0+29
C0+29 was blank, and is fixed. That clears the rest of its column.
1 to go.

day 2, 2 tests left, jig E1> search E8-41 ? EFF
    division         nearest to E8-41  open suspects @step
 1  E148A0 / EFF81F  hit at step 8     E8-40@7 E8-41@8
 2  E10BC4 / EFF733  hit at step 9     E8-40@8 E8-41@9 E8+37@13

day 2, 2 tests left, jig E1> test 1
FAIL  E148A0 / EFF81F
One of these is blank. To see where the error starts, type probe 5:
  E8-40@7 E8-41@8

day 2, 1 test left, jig E1> probe 5
FAIL  E148A0 / EFF81F
               quotient       in base four, a digit for each step   remainder
long division  0.9388024369   0 3 3 0 0 1 1 1 1 1 1 2 3 1 0 1         3212465
the chip       0.9389326619   0 3 3 0 0 1 1 3 1 3 2 1 0 0 1 1         4227173
error                         0 0 0 0 0 0 0 2 0 2 0 2 0 3 1 0
step                          1       5       9       13
One of these is blank. Fix the one that was read where the error starts:
  E8-40@7 E8-41@8

day 2, 1 test left, jig E1> fix E8-41
E8-41 was blank, and is fixed. That clears the rest of its column.
That was the last: ship it!

day 2, 1 test left, jig E1> next
Day 3. The fab sees no more blanks.
Today's jig takes only dividends that begin 8E.

day 3, 3 tests left, jig 8E> log
 1  day 1  FAIL  B40498 / 87FBEA  80+19@7
 2  day 1  FAIL  B4C000 / 8FFFFF  88-25@6
 3  day 1  FAIL  B44613 / 97FA95  90+21@8
 4  day 2  FAIL  E174FC / C7F23D  C0+29@8
 5  day 2  FAIL  E148A0 / EFF81F  E8-40@7 E8-41@8

day 3, 3 tests left, jig 8E> ship
The chip ships.

blank          a division that it spoils   gave          and not
80+19  fixed   EA7812 / 87FB4D             1.6875000065  1.7242696751
88-25  fixed   C00000 / 8FFFFF             1.5000001583  1.3333334746
90+21  fixed   F7FD43 / 9701E9             1.4998550480  1.6422321191
C0+29  fixed   843811 / C78CE8             0.6224943670  0.6625844864
E8-41  fixed   F4C000 / EFBFFF             1.0291971453  1.0208551222

customers         divisions    wrong  refunded         cost
laboratories      1,000,000        0         0           $0
shops             1,000,000        0         0           $0
drafting offices  1,000,000        0         0           $0
number theorists  1,000,000        0         0           $0

Sales                    $10,000,000
2 days early                $400,000
5 fixes                    -$500,000
1 probe                     -$75,000
0 jig removals                    $0
Recall: 0 new masks               $0
Recall: refunds                   $0
Profit                    $9,825,000

No recall. Nobody will ever know your name, which is a tester's highest honor.
To try this chip again, start with --seed 7 --hard
