# Notes

## Open questions
None.

## What must always hold
1. With the table intact, every quotient and remainder matches ordinary long division.
2. Every blank cell can be exposed: the game holds a division that goes wrong because of it, and
   shows me that division at the end.
3. The game never misleads me. A cell that it calls clear isn't blank, and what the reference model
   says of a division is what an intact chip does.
4. I can only learn where the blanks are from the chip and the fab, never from the free tools, and I
   never get more bench tests than the day allows.
5. I only pay for a recall if I shipped a blank cell, and only refund customers who got a wrong
   answer.
6. The same seed and moves replay the same game.
7. I never wait more than seconds for a search or for the recall.
8. In a hard game, the bench never runs a division that doesn't fit the day's jig unless I paid to
   take it off that day, and every blank can still be exposed.
9. Until I probe it, a hard game's test tells me nothing about the chip except whether it passed.
10. I pay exactly once for each test that I probe and each jig that I remove.
11. `fix` alone never bills me for a cell that wasn't blank.
12. When `fix` alone is granted, it does and costs exactly what typing that cell would.
13. When `fix` alone tells me to probe a test, probing that test and typing `fix` again mends a blank.
14. A refused move costs nothing, and every reply fits 80 columns.

## Other rules that a player would notice
- The suspects are the same 50 cells in every game. Each is visited by fewer than one random
  division in 2,000. The seed picks five, never two in one column.
- Each morning the fab names up to four columns, exactly one of which has a blank. It prefers a
  blank that no earlier tip was about, and its decoys are columns that the player hasn't settled.
- The board always ends with "The fab tips a new blank when it can, so a column named twice is
  seldom blank."
- Unused tests don't carry over.
- Finding a column's blank clears its other suspects. A fix takes effect at once.
- Repeating a search tries new divisions, and one that's refused for its column counts as a try.
  It lists up to six, one for each set of open suspects crossed. Searching changes neither the tips
  nor the customers.
- The board's forecast comes from a different sample of customers than the recall does.
- There are four markets of 1,000 customers, who do 1,000 divisions each. A refund is $2,000 for a
  laboratory, $500 for a shop, $3,000 for a drafting office and $1,000 for a number theorist.
- `next` on day five is refused. `quit` and the end of the input both ship the chip.
- Moves ignore case and anything after `#`. Most can be shortened to their first letter, but `trace`
  is `r`, and `ship`, `probe` and `unjig` have to be typed in full.
- An operand has exactly six hex digits, and a bad one is refused ahead of the bench's own refusals.
  Cells and numbers, as in `test 01`, may have leading zeros.
- A line has no greatest length.
- Moves that have already arrived, as from a file, are answered in batches of up to 256. The game
  never waits for more input before it answers a whole line.
- With no `--seed`, the game picks one and prints it. Nothing is saved. The opening always has the
  seed, since looking up the blanks is a solo player's own choice.
- It exits with 0 after any game, 2 for a bad option, and 1 if it can't read or write.
- The log has every granted test, oldest first and numbered from 1, with the suspects that it listed
  at the time.
- On day D of a hard game, the jig's digits are 128 + (seed + 45 × D) mod 128, in hex. Any other
  reason to refuse a test comes before the jig's. `trace` takes any division.
- While the jig is on, only a dividend pattern that's absent or a lone `?` stands for its digits.
- A search that misses a suspect adds "The jig may rule it out. A dividend pattern of ?? searches
  without the jig." just when the jig is on, and the dividend pattern stands for its two digits or
  begins with them.
- `unjig` is refused when no tests are left, and otherwise when the jig is already off.
- A probe prints the ordinary game's report as it was when the test ran, even after a fix. It uses
  no bench test, and is refused for anything but a failed test's number. `fix CELL` needs no probe.
- An ordinary game answers `unjig`, and `probe` with anything or nothing after it, with "That's only
  in a hard game." Words after `unjig` or `log` are refused first, in both kinds of game.
- A hard game's accounts always have lines for probes and jig removals, even if there were none.
- `fix` alone goes by the newest failed test, from any day, whose column's blank isn't fixed. It
  stands for the suspect that was read where that test's error starts, and needs no test to be left.
  With nothing to go on, it says "Name one cell, as in: fix B8+30".
- In a hard game, `fix` alone is granted only if a failure in that column has been probed, or just
  one open suspect is listed by all of that column's failures. Otherwise it says "Test 1 isn't
  probed. Type probe 1 first, or name one cell.", with the log's number for the test that it goes by.
  It never buys the probe, or moves on to an older failure in another column.
