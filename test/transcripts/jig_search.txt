DIVIDER RECALL, seed 7, hard

The chip ships in 5 days, and 5 cells of its divider's quotient table are
blank. They're among 50 suspects that ordinary divisions seldom visit. You
have 3 bench tests a day to expose them. Any that you miss mean a recall.

Type help to see how, and board to see the suspects.

Day 1. The fab sees a blank in exactly one of these columns: 88 B0 D0 F8
Today's jig takes only dividends that begin B4.

day 1, 3 tests left, jig B4> search 80+20
    division         nearest to 80+20  open suspects @step
 1  B4506D / 870261  hit at step 7     80+20@7

day 1, 3 tests left, jig B4> search B8+30 ? BFF
    division         nearest to B8+30  open suspects @step
 1  B47D6B / BFFA21  hit at step 9     B8+30@9 B8-32@13
 2  B478C5 / BFF860  hit at step 9     B8+30@9

day 1, 3 tests left, jig B4> search 88-25 ??
    division         nearest to 88-25  open suspects @step
 1  C00000 / 8FFFFF  hit at step 3     88-25@3
 2  D9CC22 / 8F1FFE  1 off at step 4   none

day 1, 3 tests left, jig B4> test 1
That dividend doesn't fit the jig.

day 1, 3 tests left, jig B4> trace 1
C00000 / 8FFFFF on the reference model
step remainder cell  digit where it is in the column
   1    1.5000 88+12   2           ======----....----O=====
   2   -3.0000 88-24  -2           O=====----....----======
   3   -3.0000 88-25  -2          O======----....----======           untested
   4   -3.0000 88-25  -2          O======----....----======           untested
   5   -3.0000 88-25  -2          O======----....----======           untested
   6   -2.9998 88-25  -2          O======----....----======           untested
   7   -2.9993 88-25  -2          O======----....----======           untested
   8   -2.9974 88-25  -2          O======----....----======           untested
   9   -2.9896 88-25  -2          O======----....----======           untested
  10   -2.9583 88-25  -2          O======----....----======           untested
  11   -2.8333 88-24  -2           O=====----....----======
  12   -2.3333 88-20  -2           ==O===----....----======
  13   -0.3333 88-4    0           ======----O...----======
  14   -1.3333 88-12  -1           ======O---....----======
  15   -0.8333 88-8   -1           ======--O-....----======
  16    1.1667 88+8    1           ======----....--O-======
Quotient 1.3333334746, remainder 349677.

day 1, 3 tests left, jig B4> search 80+20 ?3
    division         nearest to 80+20  open suspects @step
 1  E30BE6 / 87ECC1  hit at step 6     80+20@6
 2  F3B1A0 / 87F1D7  hit at step 7     80+20@7 80+19@14
 3  E3DA31 / 87CEC0  hit at step 14    80-22@9 80+20@14

day 1, 3 tests left, jig B4> next
Day 2. The fab sees a blank in exactly one of these columns: 90 C8 D8 F0
Today's jig takes only dividends that begin E1.

day 2, 3 tests left, jig E1> search 80+20
    division         nearest to 80+20  open suspects @step
 1  E14FFF / 85FC00  hit at step 5     80+20@5
 2  E1B9DF / 872DDE  hit at step 8     80+20@8 80+19@11

day 2, 3 tests left, jig E1> unjig
The jig is off for the rest of the day.

day 2, 3 tests left> search 80+20
    division         nearest to 80+20  open suspects @step
 1  DC0FE5 / 87EC0D  hit at step 5     80+20@5
 2  9484E4 / 87F97A  hit at step 6     80-22@3 80+20@6
 3  8AC339 / 86C40C  hit at step 10    80+19@6 80+20@10

day 2, 3 tests left> next
Day 3. The fab sees a blank in exactly one of these columns: B0 C0 E0 F0
Today's jig takes only dividends that begin 8E.

day 3, 3 tests left, jig 8E> s 80+20 ?
    division         nearest to 80+20  open suspects @step
 1  8E3273 / 871600  hit at step 8     80+20@8
 2  8EF8F7 / 873FC1  hit at step 9     80+20@9 80+19@12
 3  8EF81C / 8527A0  1 off at step 9   80+19@9

day 3, 3 tests left, jig 8E> ship
The chip ships.

blank          a division that it spoils   gave          and not
80+19  MISSED  EA7812 / 87FB4D             1.6875000065  1.7242696751
88-25  MISSED  C00000 / 8FFFFF             1.5000001583  1.3333334746
90+21  MISSED  F7FD43 / 9701E9             1.4998550480  1.6422321191
C0+29  MISSED  843811 / C78CE8             0.6224943670  0.6625844864
E8-41  MISSED  F4C000 / EFBFFF             1.0291971453  1.0208551222

customers         divisions    wrong  refunded         cost
laboratories      1,000,000      794       553   $1,106,000
shops             1,000,000    1,478       782     $391,000
drafting offices  1,000,000    1,746       827   $2,481,000
number theorists  1,000,000      623       470     $470,000

Sales                    $10,000,000
2 days early                $400,000
0 fixes                           $0
0 probes                          $0
1 jig removal              -$150,000
Recall: 5 new masks      -$2,500,000
Recall: refunds          -$4,448,000
Profit                    $3,302,000

The recall makes the evening news, and the jokes write themselves.
To try this chip again, start with --seed 7 --hard
