DIVIDER RECALL, seed 4

The chip ships in 5 days, and 5 cells of its divider's quotient table are
blank. They're among 50 suspects that ordinary divisions seldom visit. You
have 3 bench tests a day to expose them. Any that you miss mean a recall.

Type help to see how, and board to see the suspects.

Day 1. The fab sees a blank in exactly one of these columns: 80 88 A0 E0

day 1, 3 tests left> test EDFFF7 A7FFFE
FAIL  EDFFF7 / A7FFFE
               quotient       in base four, a digit for each step   remainder
long division  1.4166661063   1 1 2 2 2 2 2 2 2 2 2 0 1 1 0 1         2969762
the chip       1.4166196035   1 1 2 2 2 2 2 1 3 2 1 1 1 0 1 1          772746
error                         0 0 0 0 0 0 0 0 3 0 0 3 0 0 3 0
step                          1       5       9       13
One of these is blank. Fix the one that was read where the error starts:
  A0+26@8 A0+27@9

day 1, 2 tests left> fix
A0+27 was blank, and is fixed. That clears the rest of its column.
4 to go.

day 1, 2 tests left> test FA67FF B6E000
FAIL  FA67FF / B6E000
               quotient       in base four, a digit for each step   remainder
long division  1.3692753771   1 1 1 3 2 2 0 2 0 3 1 1 0 3 0 1        10428416
the chip       1.3583389455   1 1 1 2 3 2 3 3 0 0 1 2 1 3 2 1         5251072
error                         0 0 0 0 2 3 0 3 0 2 3 2 2 3 2 0
step                          1       5       9       13
One of these is blank. Fix the one that was read where the error starts:
  B0+28@5

day 1, 1 test left> fix
B0+28 was blank, and is fixed. That clears the rest of its column.
3 to go.

day 1, 1 test left> test 98A66D DFF1C0
FAIL  98A66D / DFF1C0
               quotient       in base four, a digit for each step   remainder
long division  0.6816430520   0 2 2 3 2 2 0 0 0 0 2 2 0 2 3 2         5312384
the chip       0.6727122609   0 2 2 3 0 0 3 1 2 3 1 3 2 3 2 2        12196480
error                         0 0 0 0 2 1 0 2 1 1 0 2 1 3 1 0
step                          1       5       9       13
One of these is blank. Fix the one that was read where the error starts:
  D8+34@5

day 1, 0 tests left> fix
D8+34 was blank, and is fixed. That clears the rest of its column.
2 to go.

day 1, 0 tests left> next
Day 2. The fab sees a blank in exactly one of these columns: 80 B8 E8 F8

day 2, 3 tests left> test F4A28D EF6BD0
FAIL  F4A28D / EF6BD0
               quotient       in base four, a digit for each step   remainder
long division  1.0217767786   1 0 0 1 1 2 1 0 3 0 2 2 1 2 3 2        13470880
the chip       1.0551907038   1 0 0 3 2 0 2 0 0 3 3 2 2 1 1 3         2820176
error                         0 0 0 2 0 2 0 3 1 3 1 0 0 2 2 1
step                          1       5       9       13
One of these is blank. Fix the one that was read where the error starts:
  E8-40@4

day 2, 2 tests left> fix
E8-40 was blank, and is fixed. That clears the rest of its column.
1 to go.

day 2, 2 tests left> ship
The chip ships.

blank          a division that it spoils   gave          and not
A0+27  fixed   EDFFF7 / A7FFFE             1.4166196035  1.4166661063
B0+28  fixed   FA67FF / B6E000             1.3583389455  1.3692753771
D0+35  MISSED  FBFFD3 / D7FFE0             1.1666299552  1.1666661249
D8+34  fixed   98A66D / DFF1C0             0.6727122609  0.6816430520
E8-40  fixed   F4A28D / EF6BD0             1.0551907038  1.0217767786

customers         divisions    wrong  refunded         cost
laboratories      1,000,000        0         0           $0
shops             1,000,000        0         0           $0
drafting offices  1,000,000        0         0           $0
number theorists  1,000,000        0         0           $0

Sales                    $10,000,000
3 days early                $600,000
4 fixes                    -$400,000
Recall: 1 new mask         -$500,000
Recall: refunds                   $0
Profit                    $9,700,000

No customer noticed, but a professor did. It's a quiet recall.
To try this chip again, start with --seed 4
