  board                list the suspects, their risks and the fab's tips  free
  map                  draw the whole quotient table                      free
  log                  list the bench tests so far                        free
  search CELL [A [B]]  look for divisions A / B that approach a cell      free
  trace N | trace A B  follow a division on the reference model           free
  test N | test A B    run a division on the real chip                    1 test
H unjig                take the jig off for the rest of the day           $150,000
H probe T              see where failed test T's error starts             $75,000
  fix CELL             rewrite a cell that a failed test crossed          $100,000
  fix                  rewrite the cell where a test's error starts       $100,000
  next                 go home for the night. Unused tests are lost
  ship                 end the game. Each day to spare earns $200,000
  help                 show this

  A cell such as B8+30 is a column, for divisors from B80000 to BFFFFF, and a row,
  for remainders near +30/8. An operand is six hex digits from 800000 to FFFFFF.
O N is a number from the last search's list.
H N is a number from the last search's list, and T is one from the log.
H
H While the day's jig is on, the bench takes only dividends that begin with its
H two digits. So does a search whose A is left out or is a lone ?. A failed test
H hides the chip's answer until you probe it. That uses no bench test, and probing
H the same test again is free. A fix that names its cell needs no probe.

  With no cell, fix goes by your newest failed test whose column isn't mended yet,
  and rewrites the suspect that was read where its error starts. If there's no
O such test, it's refused for free.
H such test, it's refused for free. It's also refused until you probe a failure
H in that column, unless only one suspect could be the blank.

  A test that passes clears every suspect on its path, and no column has two
  blanks. A division stays in one column, so try to cross all of its suspects at
  once. To craft one, give the search patterns: leading hex digits, with ? for any
  digit. An operand's first digits steer the first steps, about two steps a digit,
  so keep those from a division that hits one suspect early, and aim at another:

O   search 80+20            finds, say, BA0668 / 87E167, which hits it at step 5
H   search 80+20            on jig BA finds, say, BA0668 / 87E167, a hit at step 5
    search 80-22 BA06 87E   keeps that start, and goes on to the other rim
O   search B8+31 ? BFFF     tries any dividend, over divisors that begin BFFF
H   search B8+31 ?? BFFF    tries any dividend, over divisors that begin BFFF
