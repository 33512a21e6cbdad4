DIVIDER RECALL, seed 7, hard

The chip ships in 5 days, and 5 cells of its divider's quotient table are
blank. They're among 50 suspects that ordinary divisions seldom visit. You
have 3 bench tests a day to expose them. Any that you miss mean a recall.

Type help to see how, and board to see the suspects.

Day 1. The fab sees a blank in exactly one of these columns: 88 B0 D0 F8
Today's jig takes only dividends that begin B4.

day 1, 3 tests left, jig B4> ?
board                list the suspects, their risks and the fab's tips  free
map                  draw the whole quotient table                      free
log                  list the bench tests so far                        free
search CELL [A [B]]  look for divisions A / B that approach a cell      free
trace N | trace A B  follow a division on the reference model           free
test N | test A B    run a division on the real chip                    1 test
unjig                take the jig off for the rest of the day           $150,000
probe T              see where failed test T's error starts             $75,000
fix CELL             rewrite a cell that a failed test crossed          $100,000
fix                  rewrite the cell where a test's error starts       $100,000
next                 go home for the night. Unused tests are lost
ship                 end the game. Each day to spare earns $200,000
help                 show this

A cell such as B8+30 is a column, for divisors from B80000 to BFFFFF, and a row,
for remainders near +30/8. An operand is six hex digits from 800000 to FFFFFF.
N is a number from the last search's list, and T is one from the log.

While the day's jig is on, the bench takes only dividends that begin with its
two digits. So does a search whose A is left out or is a lone ?. A failed test
hides the chip's answer until you probe it. That uses no bench test, and probing
the same test again is free. A fix that names its cell needs no probe.

With no cell, fix goes by your newest failed test whose column isn't mended yet,
and rewrites the suspect that was read where its error starts. If there's no
such test, it's refused for free. It's also refused until you probe a failure
in that column, unless only one suspect could be the blank.

A test that passes clears every suspect on its path, and no column has two
blanks. A division stays in one column, so try to cross all of its suspects at
once. To craft one, give the search patterns: leading hex digits, with ? for any
digit. An operand's first digits steer the first steps, about two steps a digit,
so keep those from a division that hits one suspect early, and aim at another:

  search 80+20            on jig BA finds, say, BA0668 / 87E167, a hit at step 5
  search 80-22 BA06 87E   keeps that start, and goes on to the other rim
  search B8+31 ?? BFFF    tries any dividend, over divisors that begin BFFF

day 1, 3 tests left, jig B4> search B8+31 B? BFFF
    division         nearest to B8+31  open suspects @step
 1  B8FFF3 / BFFFF3  hit at step 11    B8+30@10 B8+31@11 B8+29@12
 2  B02F7F / BFFFE0  1 off at step 7   B8+30@7
 3  BBFFDF / BFFFDF  1 off at step 10  B8+30@10 B8+29@12
 4  B4441C / BFFFEB  1 off at step 11  B8-32@6 B8+30@11
 5  B2E05E / BFFF52  1 off at step 16  B8-32@11 B8-33@12 B8+30@16

day 1, 3 tests left, jig B4> search B8+31 B4???? BFFF
    division         nearest to B8+31  open suspects @step
 1  B47F11 / BFFF03  1 off at step 10  B8+30@10
 2  B45076 / BFFFB3  1 off at step 10  B8+30@10 B8+29@11
 3  B47FEF / BFFF23  1 off at step 10  B8+30@10 B8-32@16
 4  B4FFA7 / BFFF84  1 off at step 12  B8-32@8 B8+30@12 B8+29@13
Nothing reached it. Try other patterns: the remainder climbs highest when the
divisor is at the very top of its column.
The jig may rule it out. A dividend pattern of ?? searches without the jig.

day 1, 3 tests left, jig B4> search B8+31 ? C
No divisor that fits that pattern is in that cell's column.

day 1, 3 tests left, jig B4> ship
The chip ships.

blank          a division that it spoils   gave          and not
80+19  MISSED  EA7812 / 87FB4D             1.6875000065  1.7242696751
88-25  MISSED  C00000 / 8FFFFF             1.5000001583  1.3333334746
90+21  MISSED  F7FD43 / 9701E9             1.4998550480  1.6422321191
C0+29  MISSED  843811 / C78CE8             0.6224943670  0.6625844864
E8-41  MISSED  F4C000 / EFBFFF             1.0291971453  1.0208551222

customers         divisions    wrong  refunded         cost
laboratories      1,000,000      794       553   $1,106,000
shops             1,000,000    1,478       782     $391,000
drafting offices  1,000,000    1,746       827   $2,481,000
number theorists  1,000,000      623       470     $470,000

Sales                    $10,000,000
4 days early                $800,000
0 fixes                           $0
0 probes                          $0
0 jig removals                    $0
Recall: 5 new masks      -$2,500,000
Recall: refunds          -$4,448,000
Profit                    $3,852,000

The recall makes the evening news, and the jokes write themselves.
To try this chip again, start with --seed 7 --hard
