DIVIDER RECALL, seed 7

The chip ships in 5 days, and 5 cells of its divider's quotient table are
blank. They're among 50 suspects that ordinary divisions seldom visit. You
have 3 bench tests a day to expose them. Any that you miss mean a recall.

Type help to see how, and board to see the suspects.

Day 1. The fab sees a blank in exactly one of these columns: 88 B0 D0 F8

day 1, 3 tests left> test C00000 8FFFFF
FAIL  C00000 / 8FFFFF
               quotient       in base four, a digit for each step   remainder
long division  1.3333334746   1 1 1 1 1 1 1 1 1 1 1 1 3 2 3 1          349677
the chip       1.5000001583   1 2 0 0 0 0 0 0 0 0 0 0 2 2 2 2         6291626
error                         0 0 2 2 2 2 2 2 2 2 2 2 2 3 3 1
step                          1       5       9       13
One of these is blank. Fix the one that was read where the error starts:
  88-25@3

day 1, 2 tests left> fix
88-25 was blank, and is fixed. That clears the rest of its column.
4 to go.

day 1, 2 tests left> test F4C000 EFBFFF
FAIL  F4C000 / EFBFFF
               quotient       in base four, a digit for each step   remainder
long division  1.0208551222   1 0 0 1 1 1 1 1 2 3 0 0 2 3 2 1         1306809
the chip       1.0291971453   1 0 0 1 3 1 3 2 1 1 3 1 2 3 1 0         9133492
error                         0 0 0 0 2 0 2 0 2 2 3 0 3 3 2 3
step                          1       5       9       13
One of these is blank. Fix the one that was read where the error starts:
  E8-40@4 E8-41@5

day 1, 1 test left> test 800BF6 BFFFFC
PASS  800BF6 / BFFFFC = 0.6669102237
Cleared: B8+30@8 B8+31@9 B8+29@10

day 1, 0 tests left> map
+43                                      -44                               =
+42                               =      -43                             = =
+41                             = =      -42                             = =
+40                             = =      -41                           ! = =
+39                           ? = =      -40                         = ! ? ?
+38                         = ? ? ?      -39                       = = = = =
+37                       = = ? ? ?      -38                       = ? = = =
+36                       = ? = = =      -37                     ? = = = = =
+35                     ? = ? = = =      -36                   = ? ? = = = =
+34                   = ? ? = = = =      -35                 = = = = = = = =
+33                 = = ? ? = = = =      -34                 = = = = = = = =
+32                 = = = = = = = =      -33               ? = = = = = = = =
+31               o = = = = = = = =      -32             = ? ? ? = = = = = =
+30             = o ? ? = = = = = =      -31           = = = = = = = = = = =
+29           = = o ? ? = = = = = =      -30           = ? = = = = = = = = =
+28           = ? = = = = = = = = =      -29         ? = = = = = = = = = = =
+27         ? = ? = = = = = = = = =      -28       = = = = = = = = = = = = =
+26       = ? ? = = = = = = = = = =      -27     = = = = = = = = = = = = = =
+25     = = ? = = = = = = = = = = =      -26     = = = = = = = = = = = = = =
+24     = = = = = = = = = = = = = =      -25   F = = = = = = = = = = = = = =
+23   o = = = = = = = = = = = = = =      -24 = = = = = = = = = = = = = = = =
+22 = o ? ? = = = = = = = = = = = =      -23 = = = = = = = = = = = = = = = -
+21 = = ? = = = = = = = = = = = = -      -22 ? = = = = = = = = = = = = = - -
+20 ? = = = = = = = = = = = = = - -      -21 = = = = = = = = = = = = - - - -
+19 ? = = = = = = = = = = = - - - -      -20 = = = = = = = = = = = - - - - -
+18 = = = = = = = = = = = - - - - -      -19 = = = = = = = = = - - - - - - -
+17 = = = = = = = = = - - - - - - -      -18 = = = = = = = = - - - - - - - -
+16 = = = = = = = = - - - - - - - -      -17 = = = = = = - - - - - - - - - -
+15 = = = = = = - - - - - - - - - -      -16 = = = = = - - - - - - - - - - -
+14 = = = = = - - - - - - - - - - -      -15 = = = - - - - - - - - - - - - -
+13 = = = - - - - - - - - - - - - -      -14 = = - - - - - - - - - - - - - -
+12 = = - - - - - - - - - - - - - -      -13 - - - - - - - - - - - - - - - -
+11 - - - - - - - - - - - - - - - -      -12 - - - - - - - - - - - - - - - -
+10 - - - - - - - - - - - - - - - -      -11 - - - - - - - - - - - - - - - -
 +9 - - - - - - - - - - - - - - - -      -10 - - - - - - - - - - - - - - - -
 +8 - - - - - - - - - - - - - - - -       -9 - - - - - - - - - - - - - - - -
 +7 - - - - - - - - - - - - - - - -       -8 - - - - - - - - - - - - - - - -
 +6 - - - - - - - - - - - - - - - -       -7 - - - - - - - - - - - - - - . .
 +5 - - - - - - - - - - - - - - . .       -6 - - - - - - - - . . . . . . . .
 +4 - - - - - - - - . . . . . . . .       -5 - - . . . . . . . . . . . . . .
 +3 - - . . . . . . . . . . . . . .       -4 . . . . . . . . . . . . . . . .
 +2 . . . . . . . . . . . . . . . .       -3 . . . . . . . . . . . . . . . .
 +1 . . . . . . . . . . . . . . . .       -2 . . . . . . . . . . . . . . . .
 +0 . . . . . . . . . . . . . . . .       -1 . . . . . . . . . . . . . . . .
    8 8 9 9 A A B B C C D D E E F F          8 8 9 9 A A B B C C D D E E F F
    0 8 0 8 0 8 0 8 0 8 0 8 0 8 0 8          0 8 0 8 0 8 0 8 0 8 0 8 0 8 0 8
Digits:  . 0   - 1   = 2      Suspects:  ? untested  ! implicated  o ok  F fixed
Where half a column has suspects, no division is known to get beyond them.

day 1, 0 tests left> board
column  tip days   each suspect's row, and the refunds forecast if it's blank
  80               +20 $180k   +19 $2.9M   -22 $2.4M
  88    1          +23 ok      +22 ok      -25 FIXED
  90               +22 $54k    +21 $1.6M
  98               +22 $165k
  A0               +27 $6k     +26 $1.1M   +25 $1.8M   -29 $479k
  A8               +26 $227k
  B0    1          +28 $168k   +27 $2.3M   -30 $2.1M
  B8               +31 ok      +30 ok      +29 ok      -32 $3.8M   -33 $1.3M
  C0               +30 $126k   +29 $938k   -32 $674k
  C8               +30 $297k   +29 $2.6M   -32 $2.1M
  D0    1          +35 $12k    +34 $914k   +33 $1.2M   -36 $1.2M   -37 $72k
  D8               +34 $244k   +33 $3.1M   -36 $2.3M
  E0               +36 $93k    +35 $1.5M   -38 $1.1M
  E8               +39 $0k     +38 $1.8M   +37 $3.2M   -40 $2.6M!  -41 $223k!
  F0               +38 $77k    +37 $946k   -40 $556k
  F8    1          +38 $169k   +37 $2.3M   -40 $3.5M
Blanks fixed: 1. A ! marks a suspect that a failed test crossed.
The fab tips a new blank when it can, so a column named twice is seldom blank.

day 1, 0 tests left> trace F4C000 EFBFFF
F4C000 / EFBFFF on the reference model
step remainder cell  digit where it is in the column
   1    1.9121 E8+15   1   ==========-------......----O--==========
   2    0.1563 E8+1    0   ==========-------...O..-------==========
   3    0.6250 E8+5    1   ==========-------.....O-------==========
   4   -4.9922 E8-40  -2   O=========-------......-------==========   implicated
   5   -4.9843 E8-41  -2  O==========-------......-------==========   implicated
   6   -4.9530 E8-41  -2  O==========-------......-------==========   implicated
   7   -4.8276 E8-40  -2   O=========-------......-------==========   implicated
   8   -4.3261 E8-36  -2   ==O=======-------......-------==========
   9   -2.3201 E8-20  -1   ==========O------......-------==========
  10   -1.7884 E8-16  -1   ==========--O----......-------==========
  11    0.3385 E8+1    0   ==========-------...O..-------==========
  12    1.3542 E8+10   1   ==========-------......--O----==========
  13   -2.0755 E8-17  -1   ==========-O-----......-------==========
  14   -0.8097 E8-8   -1   ==========------O......-------==========
  15    4.2533 E8+33   2   ==========-------......-------======O===
  16    2.0288 E8+15   1   ==========-------......----O--==========
Quotient 1.0208551222, remainder 1306809.

day 1, 0 tests left> r C00000 / 8FFFFF
C00000 / 8FFFFF on the reference model
step remainder cell  digit where it is in the column
   1    1.5000 88+12   2           ======----....----O=====
   2   -3.0000 88-24  -2           O=====----....----======
   3   -3.0000 88-25  -2          O======----....----======           fixed
   4   -3.0000 88-25  -2          O======----....----======           fixed
   5   -3.0000 88-25  -2          O======----....----======           fixed
   6   -2.9998 88-25  -2          O======----....----======           fixed
   7   -2.9993 88-25  -2          O======----....----======           fixed
   8   -2.9974 88-25  -2          O======----....----======           fixed
   9   -2.9896 88-25  -2          O======----....----======           fixed
  10   -2.9583 88-25  -2          O======----....----======           fixed
  11   -2.8333 88-24  -2           O=====----....----======
  12   -2.3333 88-20  -2           ==O===----....----======
  13   -0.3333 88-4    0           ======----O...----======
  14   -1.3333 88-12  -1           ======O---....----======
  15   -0.8333 88-8   -1           ======--O-....----======
  16    1.1667 88+8    1           ======----....--O-======
Quotient 1.3333334746, remainder 349677.

day 1, 0 tests left> r 800BF6 BFFFFC
800BF6 / BFFFFC on the reference model
step remainder cell  digit where it is in the column
   1    1.0004 B8+8    1       ========------....--O---========
   2   -1.9985 B8-16  -1       ========O-----....------========
   3   -1.9942 B8-17  -1       =======O------....------========
   4   -1.9766 B8-17  -1       =======O------....------========
   5   -1.9065 B8-17  -1       =======O------....------========
   6   -1.6259 B8-14  -1       ========-O----....------========
   7   -0.5036 B8-6   -1       ========-----O....------========
   8    3.9857 B8+30   2       ========------....------=======O       clear
   9    3.9427 B8+31   2       ========------....------=======O       clear
  10    3.7709 B8+29   2       ========------....------======O=       clear
  11    3.0835 B8+24   2       ========------....------====O===
  12    0.3338 B8+2    0       ========------...O------========
  13    1.3353 B8+10   1       ========------....---O--========
  14   -0.6589 B8-6   -1       ========-----O....------========
  15    3.3645 B8+26   2       ========------....------=====O==
  16    1.4580 B8+11   1       ========------....---O--========
Quotient 0.6669102237, remainder 12230880.

day 1, 0 tests left> ship
The chip ships.

blank          a division that it spoils   gave          and not
80+19  MISSED  EA7812 / 87FB4D             1.6875000065  1.7242696751
88-25  fixed   C00000 / 8FFFFF             1.5000001583  1.3333334746
90+21  MISSED  F7FD43 / 9701E9             1.4998550480  1.6422321191
C0+29  MISSED  843811 / C78CE8             0.6224943670  0.6625844864
E8-41  MISSED  F4C000 / EFBFFF             1.0291971453  1.0208551222

customers         divisions    wrong  refunded         cost
laboratories      1,000,000      791       552   $1,104,000
shops             1,000,000    1,471       780     $390,000
drafting offices  1,000,000    1,383       768   $2,304,000
number theorists  1,000,000      623       470     $470,000

Sales                    $10,000,000
4 days early                $800,000
1 fix                      -$100,000
Recall: 4 new masks      -$2,000,000
Recall: refunds          -$4,268,000
Profit                    $4,432,000

The recall makes the evening news, and the jokes write themselves.
To try this chip again, start with --seed 7
