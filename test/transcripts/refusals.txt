DIVIDER RECALL, seed 7

The chip ships in 5 days, and 5 cells of its divider's quotient table are
blank. They're among 50 suspects that ordinary divisions seldom visit. You
have 3 bench tests a day to expose them. Any that you miss mean a recall.

Type help to see how, and board to see the suspects.

Day 1. The fab sees a blank in exactly one of these columns: 88 B0 D0 F8

day 1, 3 tests left> search
Search for one cell, with up to two patterns, as in: search B8+30 A3 BFF

day 1, 3 tests left> search B8+31 ? ? ?
Search for one cell, with up to two patterns, as in: search B8+30 A3 BFF

day 1, 3 tests left> search B8+31 7
A pattern is up to six hex digits or ?s, and begins with 8 to F or a ?.

day 1, 3 tests left> search B8+31 ? C
No divisor that fits that pattern is in that cell's column.

day 1, 3 tests left> search B8+64
A cell is a column (80, 88, 90 ... F8) and a signed row, such as B8+30.

day 1, 3 tests left> test
Give a search result's number, or two operands such as 800BF6 BFFFFC.

day 1, 3 tests left> test x
Give a search result's number, or two operands such as 800BF6 BFFFFC.

day 1, 3 tests left> trace 1
The last search's list has no division with that number.

day 1, 3 tests left> fix B8+31
The fab wants evidence: a failed bench test that crossed that cell.

day 1, 3 tests left> fix B8+0
B8+0 isn't a suspect.

day 1, 3 tests left> test 800BF6 BFFFFC
PASS  800BF6 / BFFFFC = 0.6669102237
Cleared: B8+30@8 B8+31@9 B8+29@10

day 1, 2 tests left> fix B8+31
You already know that cell isn't blank.

day 1, 2 tests left> 

day 1, 2 tests left> # a note

day 1, 2 tests left> ship
The chip ships.

blank          a division that it spoils   gave          and not
80+19  MISSED  EA7812 / 87FB4D             1.6875000065  1.7242696751
88-25  MISSED  C00000 / 8FFFFF             1.5000001583  1.3333334746
90+21  MISSED  F7FD43 / 9701E9             1.4998550480  1.6422321191
C0+29  MISSED  843811 / C78CE8             0.6224943670  0.6625844864
E8-41  MISSED  F4C000 / EFBFFF             1.0291971453  1.0208551222

customers         divisions    wrong  refunded         cost
laboratories      1,000,000      794       553   $1,106,000
shops             1,000,000    1,478       782     $391,000
drafting offices  1,000,000    1,746       827   $2,481,000
number theorists  1,000,000      623       470     $470,000

Sales                    $10,000,000
4 days early                $800,000
0 fixes                           $0
Recall: 5 new masks      -$2,500,000
Recall: refunds          -$4,448,000
Profit                    $3,852,000

The recall makes the evening news, and the jokes write themselves.
To try this chip again, start with --seed 7
