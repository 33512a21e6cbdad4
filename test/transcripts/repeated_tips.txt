DIVIDER RECALL, seed 7

The chip ships in 5 days, and 5 cells of its divider's quotient table are
blank. They're among 50 suspects that ordinary divisions seldom visit. You
have 3 bench tests a day to expose them. Any that you miss mean a recall.

Type help to see how, and board to see the suspects.

Day 1. The fab sees a blank in exactly one of these columns: 88 B0 D0 F8

day 1, 3 tests left> next
Day 2. The fab sees a blank in exactly one of these columns: 90 C8 D8 F0

day 2, 3 tests left> next
Day 3. The fab sees a blank in exactly one of these columns: B0 C0 E0 F0

day 3, 3 tests left> next
Day 4. The fab sees a blank in exactly one of these columns: A8 C8 D0 E8

day 4, 3 tests left> next
Day 5. The fab sees a blank in exactly one of these columns: 80 B8 D0 F8

day 5, 3 tests left> board
column  tip days   each suspect's row, and the refunds forecast if it's blank
  80    5          +20 $180k   +19 $2.9M   -22 $2.4M
  88    1          +23 $12k    +22 $2.3M   -25 $760k
  90    2          +22 $54k    +21 $1.6M
  98               +22 $165k
  A0               +27 $6k     +26 $1.1M   +25 $1.8M   -29 $479k
  A8    4          +26 $227k
  B0    13         +28 $168k   +27 $2.3M   -30 $2.1M
  B8    5          +31 $12k    +30 $3.0M   +29 $4.3M   -32 $3.8M   -33 $1.3M
  C0    3          +30 $126k   +29 $938k   -32 $674k
  C8    24         +30 $297k   +29 $2.6M   -32 $2.1M
  D0    145        +35 $12k    +34 $914k   +33 $1.2M   -36 $1.2M   -37 $72k
  D8    2          +34 $244k   +33 $3.1M   -36 $2.3M
  E0    3          +36 $93k    +35 $1.5M   -38 $1.1M
  E8    4          +39 $0k     +38 $1.8M   +37 $3.2M   -40 $2.6M   -41 $223k
  F0    23         +38 $77k    +37 $946k   -40 $556k
  F8    15         +38 $169k   +37 $2.3M   -40 $3.5M
Blanks fixed: 0. A ! marks a suspect that a failed test crossed.
The fab tips a new blank when it can, so a column named twice is seldom blank.

day 5, 3 tests left> ship
The chip ships.

blank          a division that it spoils   gave          and not
80+19  MISSED  EA7812 / 87FB4D             1.6875000065  1.7242696751
88-25  MISSED  C00000 / 8FFFFF             1.5000001583  1.3333334746
90+21  MISSED  F7FD43 / 9701E9             1.4998550480  1.6422321191
C0+29  MISSED  843811 / C78CE8             0.6224943670  0.6625844864
E8-41  MISSED  F4C000 / EFBFFF             1.0291971453  1.0208551222

customers         divisions    wrong  refunded         cost
laboratories      1,000,000      794       553   $1,106,000
shops             1,000,000    1,478       782     $391,000
drafting offices  1,000,000    1,746       827   $2,481,000
number theorists  1,000,000      623       470     $470,000

Sales                    $10,000,000
0 days early                      $0
0 fixes                           $0
Recall: 5 new masks      -$2,500,000
Recall: refunds          -$4,448,000
Profit                    $3,052,000

The recall makes the evening news, and the jokes write themselves.
To try this chip again, start with --seed 7
