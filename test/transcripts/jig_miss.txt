DIVIDER RECALL, seed 7, hard

The chip ships in 5 days, and 5 cells of its divider's quotient table are
blank. They're among 50 suspects that ordinary divisions seldom visit. You
have 3 bench tests a day to expose them. Any that you miss mean a recall.

Type help to see how, and board to see the suspects.

Day 1. The fab sees a blank in exactly one of these columns: 88 B0 D0 F8
Today's jig takes only dividends that begin B4.

day 1, 3 tests left, jig B4> search B8+31
    division         nearest to B8+31  open suspects @step
 1  B423A7 / BEF8E4  1 off at step 8   B8+30@8
 2  B47B82 / BFF812  1 off at step 9   B8+30@9 B8+29@10
 3  B4CEED / BFFDC9  1 off at step 13  B8-32@7 B8+30@13 B8+29@14
Nothing reached it. Try other patterns: the remainder climbs highest when the
divisor is at the very top of its column.
The jig may rule it out. A dividend pattern of ?? searches without the jig.

day 1, 3 tests left, jig B4> search B8+31 ? BFFF
    division         nearest to B8+31  open suspects @step
 1  B47F11 / BFFF03  1 off at step 10  B8+30@10
 2  B45076 / BFFFB3  1 off at step 10  B8+30@10 B8+29@11
 3  B47FEF / BFFF23  1 off at step 10  B8+30@10 B8-32@16
 4  B4FFA7 / BFFF84  1 off at step 12  B8-32@8 B8+30@12 B8+29@13
Nothing reached it. Try other patterns: the remainder climbs highest when the
divisor is at the very top of its column.
The jig may rule it out. A dividend pattern of ?? searches without the jig.

day 1, 3 tests left, jig B4> search B8+31 ?? BFFF
    division         nearest to B8+31  open suspects @step
 1  DFFFD3 / BFFFE0  hit at step 9     B8+30@8 B8+31@9 B8+29@10
 2  D102FA / BFFFFC  hit at step 10    B8+30@9 B8+31@10
 3  D12E9F / BFFF00  1 off at step 7   B8+30@7
 4  D03EB7 / BFFF81  1 off at step 7   B8-32@3 B8+30@7
 5  800BDF / BFFFDC  1 off at step 8   B8+30@8 B8+29@10
 6  D0FFD3 / BFFFE0  1 off at step 8   B8-32@3 B8+30@8 B8+29@10

day 1, 3 tests left, jig B4> search B8+31 b43
    division         nearest to B8+31  open suspects @step
 1  B43334 / BE2358  1 off at step 9   B8+29@6 B8+30@9
 2  B43D06 / BFB8D2  1 off at step 9   B8+30@9
 3  B4340C / BFEEFF  1 off at step 13  B8-32@6 B8+30@13 B8+29@14
 4  B43566 / BFF0A5  1 off at step 14  B8-32@6 B8+30@14
Nothing reached it. Try other patterns: the remainder climbs highest when the
divisor is at the very top of its column.
The jig may rule it out. A dividend pattern of ?? searches without the jig.

day 1, 3 tests left, jig B4> search B8+31 81
    division         nearest to B8+31  open suspects @step
 1  813DFF / BE3EE0  1 off at step 7   B8+30@7
 2  81654F / BFC6DC  1 off at step 8   B8+30@8 B8+29@9
 3  81AD08 / BFDF1A  1 off at step 14  B8-32@10 B8+30@14
Nothing reached it. Try other patterns: the remainder climbs highest when the
divisor is at the very top of its column.

day 1, 3 tests left, jig B4> search B8+40
    division         nearest to B8+40  open suspects @step
 1  B4B5B7 / BE32F4  10 off at step 8  B8+30@8
 2  B47A4B / BFF9F9  10 off at step 9  B8+30@9 B8+29@10
 3  B421A9 / BFDE9F  10 off at step 11 B8-32@7 B8+30@11
 4  B4F587 / BFF3C8  10 off at step 12 B8-32@7 B8+30@12 B8+29@13
Nothing reached it, but that cell isn't a suspect.

day 1, 3 tests left, jig B4> search 80+19 ? 87F
    division         nearest to 80+19  open suspects @step
 1  B40694 / 87FD6A  hit at step 7     80+19@7

day 1, 3 tests left, jig B4> unjig
The jig is off for the rest of the day.

day 1, 3 tests left> search B8+31 B4
    division         nearest to B8+31  open suspects @step
 1  B41E4B / BE5BF8  1 off at step 8   B8+30@8
 2  B425D4 / BFDF13  1 off at step 10  B8+30@10 B8+29@11
 3  B43AD9 / BFFA65  1 off at step 15  B8-32@8 B8+30@15
Nothing reached it. Try other patterns: the remainder climbs highest when the
divisor is at the very top of its column.

day 1, 3 tests left> ship
The chip ships.

blank          a division that it spoils   gave          and not
80+19  MISSED  EA7812 / 87FB4D             1.6875000065  1.7242696751
88-25  MISSED  C00000 / 8FFFFF             1.5000001583  1.3333334746
90+21  MISSED  F7FD43 / 9701E9             1.4998550480  1.6422321191
C0+29  MISSED  843811 / C78CE8             0.6224943670  0.6625844864
E8-41  MISSED  F4C000 / EFBFFF             1.0291971453  1.0208551222

customers         divisions    wrong  refunded         cost
laboratories      1,000,000      794       553   $1,106,000
shops             1,000,000    1,478       782     $391,000
drafting offices  1,000,000    1,746       827   $2,481,000
number theorists  1,000,000      623       470     $470,000

Sales                    $10,000,000
4 days early                $800,000
0 fixes                           $0
0 probes                          $0
1 jig removal              -$150,000
Recall: 5 new masks      -$2,500,000
Recall: refunds          -$4,448,000
Profit                    $3,702,000

The recall makes the evening news, and the jokes write themselves.
To try this chip again, start with --seed 7 --hard
