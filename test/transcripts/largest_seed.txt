DIVIDER RECALL, seed 18446744073709551615, hard

The chip ships in 5 days, and 5 cells of its divider's quotient table are
blank. They're among 50 suspects that ordinary divisions seldom visit. You
have 3 bench tests a day to expose them. Any that you miss mean a recall.

Type help to see how, and board to see the suspects.

Day 1. The fab sees a blank in exactly one of these columns: C8 D8 E0 F0
Today's jig takes only dividends that begin AC.

day 1, 3 tests left, jig AC> test AC0000 800000
PASS  AC0000 / 800000 = 1.3437500000
It crossed no open suspect.

day 1, 2 tests left, jig AC> test AC0001 800000
PASS  AC0001 / 800000 = 1.3437501192
It crossed no open suspect.

day 1, 1 test left, jig AC> next
Day 2. The fab sees a blank in exactly one of these columns: 88 A0 B0 C8
Today's jig takes only dividends that begin D9.

day 2, 3 tests left, jig D9> test D90000 800000
PASS  D90000 / 800000 = 1.6953125000
It crossed no open suspect.

day 2, 2 tests left, jig D9> test D90001 800000
PASS  D90001 / 800000 = 1.6953126192
It crossed no open suspect.

day 2, 1 test left, jig D9> next
Day 3. The fab sees a blank in exactly one of these columns: 80 C0 D0 F8
Today's jig takes only dividends that begin 86.

day 3, 3 tests left, jig 86> test 860000 800000
PASS  860000 / 800000 = 1.0468750000
It crossed no open suspect.

day 3, 2 tests left, jig 86> test 860001 800000
PASS  860001 / 800000 = 1.0468751192
It crossed no open suspect.

day 3, 1 test left, jig 86> next
Day 4. The fab sees a blank in exactly one of these columns: 98 A0 D8 E0
Today's jig takes only dividends that begin B3.

day 4, 3 tests left, jig B3> test B30000 800000
PASS  B30000 / 800000 = 1.3984375000
It crossed no open suspect.

day 4, 2 tests left, jig B3> test B30001 800000
PASS  B30001 / 800000 = 1.3984376192
It crossed no open suspect.

day 4, 1 test left, jig B3> next
Day 5. The fab sees a blank in exactly one of these columns: 90 B0 B8 D8
Today's jig takes only dividends that begin E0.

day 5, 3 tests left, jig E0> test E00000 800000
PASS  E00000 / 800000 = 1.7500000000
It crossed no open suspect.

day 5, 2 tests left, jig E0> test E00001 800000
PASS  E00001 / 800000 = 1.7500001192
It crossed no open suspect.

day 5, 1 test left, jig E0> next
This is the last day. Type ship.

day 5, 1 test left, jig E0> unjig
The jig is off for the rest of the day.

day 5, 1 test left> next
This is the last day. Type ship.

day 5, 1 test left> search 80+20
    division         nearest to 80+20  open suspects @step
 1  E4962A / 87F08C  hit at step 5     80+20@5
 2  FDD913 / 860400  hit at step 7     80+19@3 80+20@7

day 5, 1 test left> log
 1  day 1  PASS  AC0000 / 800000  none
 2  day 1  PASS  AC0001 / 800000  none
 3  day 2  PASS  D90000 / 800000  none
 4  day 2  PASS  D90001 / 800000  none
 5  day 3  PASS  860000 / 800000  none
 6  day 3  PASS  860001 / 800000  none
 7  day 4  PASS  B30000 / 800000  none
 8  day 4  PASS  B30001 / 800000  none
 9  day 5  PASS  E00000 / 800000  none
10  day 5  PASS  E00001 / 800000  none

day 5, 1 test left> ship
The chip ships.

blank          a division that it spoils   gave          and not
80+19  MISSED  EA7812 / 87FB4D             1.6875000065  1.7242696751
88+23  MISSED  C2FFDF / 8FFFEE             1.3541250620  1.3541657524
98+22  MISSED  BA27F7 / 9FC1B3             1.1558587821  1.1652480634
B8+29  MISSED  8B33B0 / BF9100             0.6848899387  0.7266509142
F0+38  MISSED  C41D72 / F7C500             0.7895039376  0.7915219422

customers         divisions    wrong  refunded         cost
laboratories      1,000,000      948       602   $1,204,000
shops             1,000,000    1,366       757     $378,500
drafting offices  1,000,000    6,914     1,000   $3,000,000
number theorists  1,000,000      855       575     $575,000

Sales                    $10,000,000
0 days early                      $0
0 fixes                           $0
0 probes                          $0
1 jig removal              -$150,000
Recall: 5 new masks      -$2,500,000
Recall: refunds          -$5,157,500
Profit                    $2,192,500

The returned chips are made into key rings. Yours comes with a cardboard box.
To try this chip again, start with --seed 18446744073709551615 --hard
