DIVIDER RECALL, seed 7

The chip ships in 5 days, and 5 cells of its divider's quotient table are
blank. They're among 50 suspects that ordinary divisions seldom visit. You
have 3 bench tests a day to expose them. Any that you miss mean a recall.

Type help to see how, and board to see the suspects.

Day 1. The fab sees a blank in exactly one of these columns: 88 B0 D0 F8

day 1, 3 tests left> test D74BB5 97FFCB
FAIL  D74BB5 / 97FFCB
               quotient       in base four, a digit for each step   remainder
long division  1.4164268160   1 1 2 2 2 2 1 2 2 3 3 0 2 2 2 1         2952957
the chip       1.4164268067   1 1 2 2 2 2 1 2 2 3 3 0 2 1 3 3         1903851
error                         0 0 0 0 0 0 0 0 0 0 0 0 0 0 2 2
step                          1       5       9       13
One of these is blank. Fix the one that was read where the error starts:
  90+22@6 90+21@15

day 1, 2 tests left> test B43300 EFD8FF
FAIL  B43300 / EFD8FF
               quotient       in base four, a digit for each step   remainder
long division  0.7513070293   0 3 0 0 0 1 1 1 1 2 2 2 0 1 1 0         8287764
the chip       0.7518281937   0 3 0 0 0 1 3 1 3 3 1 0 0 0 0 0         4846592
error                         0 0 0 0 0 0 2 0 2 0 2 1 3 2 3 0
step                          1       5       9       13
One of these is blank. Fix the one that was read where the error starts:
  E8-40@6 E8-41@7 E8+37@11

day 1, 1 test left> test F4C000 EFBFFF
FAIL  F4C000 / EFBFFF
               quotient       in base four, a digit for each step   remainder
long division  1.0208551222   1 0 0 1 1 1 1 1 2 3 0 0 2 3 2 1         1306809
the chip       1.0291971453   1 0 0 1 3 1 3 2 1 1 3 1 2 3 1 0         9133492
error                         0 0 0 0 2 0 2 0 2 2 3 0 3 3 2 3
step                          1       5       9       13
One of these is blank. Fix the one that was read where the error starts:
  E8-40@4 E8-41@5

day 1, 0 tests left> fix E8-40
E8-40 wasn't blank. The fab sends its bill anyway.

day 1, 0 tests left> fix
E8-41 was blank, and is fixed. That clears the rest of its column.
4 to go.

day 1, 0 tests left> fix
90+21 was blank, and is fixed. That clears the rest of its column.
3 to go.

day 1, 0 tests left> fix
Name one cell, as in: fix B8+30

day 1, 0 tests left> next
Day 2. The fab sees a blank in exactly one of these columns: 80 C8 D8 F0

day 2, 3 tests left> test 852E17 C7FD17
FAIL  852E17 / C7FD17
               quotient       in base four, a digit for each step   remainder
long division  0.6659380430   0 2 2 2 2 1 3 2 2 3 2 2 2 1 2 1         6620993
the chip       0.6659378903   0 2 2 2 2 1 3 2 2 3 2 1 3 3 1 1         8595965
error                         0 0 0 0 0 0 0 0 0 0 0 0 2 2 1 0
step                          1       5       9       13
One of these is blank. Fix the one that was read where the error starts:
  C0+30@5 C0+29@13

day 2, 2 tests left> test 8913A8 85FD38
FAIL  8913A8 / 85FD38
               quotient       in base four, a digit for each step   remainder
long division  1.0230440060   1 0 0 1 1 3 2 1 2 0 3 1 2 1 0 1         2865992
the chip       1.0224609366   1 0 0 1 1 2 3 3 3 3 3 3 3 3 3 3          392504
error                         0 0 0 0 0 0 2 1 2 0 3 1 2 1 0 2
step                          1       5       9       13
One of these is blank. Fix the one that was read where the error starts:
  80-22@4 80+19@7

day 2, 1 test left> fix 80+19
80+19 was blank, and is fixed. That clears the rest of its column.
2 to go.

day 2, 1 test left> fix
C0+29 was blank, and is fixed. That clears the rest of its column.
1 to go.

day 2, 1 test left> fix
Name one cell, as in: fix B8+30

day 2, 1 test left> ship
The chip ships.

blank          a division that it spoils   gave          and not
80+19  fixed   EA7812 / 87FB4D             1.6875000065  1.7242696751
88-25  MISSED  C00000 / 8FFFFF             1.5000001583  1.3333334746
90+21  fixed   F7FD43 / 9701E9             1.4998550480  1.6422321191
C0+29  fixed   843811 / C78CE8             0.6224943670  0.6625844864
E8-41  fixed   F4C000 / EFBFFF             1.0291971453  1.0208551222

customers         divisions    wrong  refunded         cost
laboratories      1,000,000        3         3       $6,000
shops             1,000,000        7         6       $3,000
drafting offices  1,000,000      363       301     $903,000
number theorists  1,000,000        0         0           $0

Sales                    $10,000,000
3 days early                $600,000
5 fixes                    -$500,000
Recall: 1 new mask         -$500,000
Recall: refunds            -$912,000
Profit                    $8,688,000

The recall makes page twelve of the trade press. You keep your job.
To try this chip again, start with --seed 7
