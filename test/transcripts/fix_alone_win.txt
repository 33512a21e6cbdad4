DIVIDER RECALL, seed 18446744073709551615

The chip ships in 5 days, and 5 cells of its divider's quotient table are
blank. They're among 50 suspects that ordinary divisions seldom visit. You
have 3 bench tests a day to expose them. Any that you miss mean a recall.

Type help to see how, and board to see the suspects.

Day 1. The fab sees a blank in exactly one of these columns: C8 D8 E0 F0

day 1, 3 tests left> test AD2282 87FF9D
FAIL  AD2282 / 87FF9D
               quotient       in base four, a digit for each step   remainder
long division  1.2730641114   1 1 0 1 1 3 2 1 3 2 0 1 3 2 1 1         8018831
the chip       1.2730640769   1 1 0 1 1 3 2 1 3 2 0 1 3 0 0 0         2248000
error                         0 0 0 0 0 0 0 0 0 0 0 0 0 2 1 1
step                          1       5       9       13
One of these is blank. Fix the one that was read where the error starts:
  80-22@4 80+20@7 80+19@14

day 1, 2 tests left> fix
80+19 was blank, and is fixed. That clears the rest of its column.
4 to go.

day 1, 2 tests left> test C02FF7 8FFFFE
FAIL  C02FF7 / 8FFFFE
               quotient       in base four, a digit for each step   remainder
long division  1.3346347455   1 1 1 1 1 2 2 2 2 2 1 3 3 1 2 2         3493812
the chip       1.3345940551   1 1 1 1 1 2 2 1 3 3 3 1 0 2 3 3         6552158
error                         0 0 0 0 0 0 0 0 2 2 2 2 2 2 2 3
step                          1       5       9       13
One of these is blank. Fix the one that was read where the error starts:
  88-25@3 88+22@8 88+23@9

day 1, 1 test left> fix
88+23 was blank, and is fixed. That clears the rest of its column.
3 to go.

day 1, 1 test left> test C13AEB 9E004C
FAIL  C13AEB / 9E004C
               quotient       in base four, a digit for each step   remainder
long division  1.2229666458   1 0 3 2 1 0 1 1 0 1 1 1 3 2 1 1         2588676
the chip       1.1849922407   1 0 2 3 3 1 1 2 3 2 2 1 2 3 0 2         5676840
error                         0 0 0 2 1 2 3 2 0 2 3 0 0 3 0 3
step                          1       5       9       13
One of these is blank. Fix the one that was read where the error starts:
  98+22@4

day 1, 0 tests left> fix
98+22 was blank, and is fixed. That clears the rest of its column.
2 to go.

day 1, 0 tests left> next
Day 2. The fab sees a blank in exactly one of these columns: A0 B0 B8 C8

day 2, 3 tests left> test D0054E BFFE76
FAIL  D0054E / BFFE76
               quotient       in base four, a digit for each step   remainder
long division  1.0834751828   1 0 1 1 1 1 1 3 2 2 2 0 1 0 2 3        11076462
the chip       1.0834650099   1 0 1 1 1 1 1 3 1 3 3 1 2 2 0 0        10967104
error                         0 0 0 0 0 0 0 0 0 2 2 2 2 2 2 3
step                          1       5       9       13
One of these is blank. Fix the one that was read where the error starts:
  B8-32@3 B8-33@4 B8+30@9 B8+29@10

day 2, 2 tests left> test DEAAC6 F7238C
FAIL  DEAAC6 / F7238C
               quotient       in base four, a digit for each step   remainder
long division  0.9009796688   0 3 2 1 2 2 2 1 2 2 1 2 2 2 0 1         1694964
the chip       0.9009795450   0 3 2 1 2 2 2 1 2 2 1 2 0 1 3 0         8344752
error                         0 0 0 0 0 0 0 0 0 0 0 0 2 0 1 1
step                          1       5       9       13
One of these is blank. Fix the one that was read where the error starts:
  F0+37@7 F0+38@13

day 2, 1 test left> test 8BF90E BFFFFD
FAIL  8BF90E / BFFFFD
               quotient       in base four, a digit for each step   remainder
long division  0.7290255371   0 2 3 2 2 2 2 0 1 1 2 2 2 3 2 2         7933998
the chip       0.7264213702   0 2 3 2 1 3 3 1 2 3 0 0 0 0 3 3         3739693
error                         0 0 0 0 0 2 2 2 2 2 2 2 2 2 2 3
step                          1       5       9       13
One of these is blank. Fix the one that was read where the error starts:
  B8+29@6 B8-32@9 B8+30@15 B8+31@16

day 2, 0 tests left> fix
B8+29 was blank, and is fixed. That clears the rest of its column.
1 to go.

day 2, 0 tests left> fix
F0+38 was blank, and is fixed. That clears the rest of its column.
That was the last: ship it!

day 2, 0 tests left> fix
Name one cell, as in: fix B8+30

day 2, 0 tests left> ship
The chip ships.

blank          a division that it spoils   gave          and not
80+19  fixed   EA7812 / 87FB4D             1.6875000065  1.7242696751
88+23  fixed   C2FFDF / 8FFFEE             1.3541250620  1.3541657524
98+22  fixed   BA27F7 / 9FC1B3             1.1558587821  1.1652480634
B8+29  fixed   8B33B0 / BF9100             0.6848899387  0.7266509142
F0+38  fixed   C41D72 / F7C500             0.7895039376  0.7915219422

customers         divisions    wrong  refunded         cost
laboratories      1,000,000        0         0           $0
shops             1,000,000        0         0           $0
drafting offices  1,000,000        0         0           $0
number theorists  1,000,000        0         0           $0

Sales                    $10,000,000
3 days early                $600,000
5 fixes                    -$500,000
Recall: 0 new masks               $0
Recall: refunds                   $0
Profit                   $10,100,000

No recall. Nobody will ever know your name, which is a tester's highest honor.
To try this chip again, start with --seed 18446744073709551615
