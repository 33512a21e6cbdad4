DIVIDER RECALL, seed 18446744073709551615, hard

The chip ships in 5 days, and 5 cells of its divider's quotient table are
blank. They're among 50 suspects that ordinary divisions seldom visit. You
have 3 bench tests a day to expose them. Any that you miss mean a recall.

Type help to see how, and board to see the suspects.

Day 1. The fab sees a blank in exactly one of these columns: C8 D8 E0 F0
Today's jig takes only dividends that begin AC.

day 1, 3 tests left, jig AC> test ACFFF2 BFFFF1
FAIL  ACFFF2 / BFFFF1
One of these is blank. To see where the error starts, type probe 1:
  B8+30@10 B8+31@11 B8+29@12

day 1, 2 tests left, jig AC> unjig
The jig is off for the rest of the day.

day 1, 2 tests left> test EFFFF3 8FFFFC
FAIL  EFFFF3 / 8FFFFC
One of these is blank. To see where the error starts, type probe 2:
  88+22@8 88+23@9

day 1, 1 test left> test 800000 800000
PASS  800000 / 800000 = 1.0000000000
It crossed no open suspect.

day 1, 0 tests left> fix
Test 2 isn't probed. Type probe 2 first, or name one cell.

day 1, 0 tests left> probe 2
FAIL  EFFFF3 / 8FFFFC
               quotient       in base four, a digit for each step   remainder
long division  1.6666659955   1 2 2 2 2 2 2 2 2 2 1 3 3 1 2 2          696168
the chip       1.6666253051   1 2 2 2 2 2 2 1 3 3 3 1 0 2 3 3         3667132
error                         0 0 0 0 0 0 0 0 2 2 2 2 2 2 2 3
step                          1       5       9       13
One of these is blank. Fix the one that was read where the error starts:
  88+22@8 88+23@9

day 1, 0 tests left> fix
88+23 was blank, and is fixed. That clears the rest of its column.
4 to go.

day 1, 0 tests left> fix
Test 1 isn't probed. Type probe 1 first, or name one cell.

day 1, 0 tests left> next
Day 2. The fab sees a blank in exactly one of these columns: 98 A0 B0 C8
Today's jig takes only dividends that begin D9.

day 2, 3 tests left, jig D9> fix
Test 1 isn't probed. Type probe 1 first, or name one cell.

day 2, 3 tests left, jig D9> probe 1
FAIL  ACFFF2 / BFFFF1
               quotient       in base four, a digit for each step   remainder
long division  0.9010416279   0 3 2 1 2 2 2 2 2 2 2 2 2 0 0 1         4193679
the chip       0.9010409918   0 3 2 1 2 2 2 2 2 2 1 3 3 1 1 2         8377738
error                         0 0 0 0 0 0 0 0 0 0 0 2 2 2 2 3
step                          1       5       9       13
One of these is blank. Fix the one that was read where the error starts:
  B8+30@10 B8+31@11 B8+29@12

day 2, 3 tests left, jig D9> fix
B8+29 was blank, and is fixed. That clears the rest of its column.
3 to go.

day 2, 3 tests left, jig D9> fix
Name one cell, as in: fix B8+30

day 2, 3 tests left, jig D9> log
 1  day 1  FAIL  ACFFF2 / BFFFF1  B8+30@10 B8+31@11 B8+29@12
 2  day 1  FAIL  EFFFF3 / 8FFFFC  88+22@8 88+23@9
 3  day 1  PASS  800000 / 800000  none

day 2, 3 tests left, jig D9> ship
The chip ships.

blank          a division that it spoils   gave          and not
80+19  MISSED  EA7812 / 87FB4D             1.6875000065  1.7242696751
88+23  fixed   C2FFDF / 8FFFEE             1.3541250620  1.3541657524
98+22  MISSED  BA27F7 / 9FC1B3             1.1558587821  1.1652480634
B8+29  fixed   8B33B0 / BF9100             0.6848899387  0.7266509142
F0+38  MISSED  C41D72 / F7C500             0.7895039376  0.7915219422

customers         divisions    wrong  refunded         cost
laboratories      1,000,000      505       391     $782,000
shops             1,000,000      927       601     $300,500
drafting offices  1,000,000      826       564   $1,692,000
number theorists  1,000,000      388       332     $332,000

Sales                    $10,000,000
3 days early                $600,000
2 fixes                    -$200,000
2 probes                   -$150,000
1 jig removal              -$150,000
Recall: 3 new masks      -$1,500,000
Recall: refunds          -$3,106,500
Profit                    $5,493,500

The recall makes the evening news, and the jokes write themselves.
To try this chip again, start with --seed 18446744073709551615 --hard
