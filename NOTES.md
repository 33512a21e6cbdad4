# Notes

## What must always hold
1. With the table intact, every quotient and remainder matches ordinary long division.
2. Every blank cell can be exposed, under any jig: the game holds a division that goes wrong because
   of it, and shows me that division at the end.
3. The game never misleads me. A cell that it calls clear isn't blank, and what the reference model
   says of a division is what an intact chip does.
4. I can only learn where the blanks are from the chip and the fab, never from the free tools. Until
   I probe it, a hard game's test tells me nothing about the chip except whether it passed.
5. The bench never runs more tests than the day allows, or a division that doesn't fit the day's jig
   unless I paid to take it off that day.
6. I pay exactly once for each test that I probe and each jig that I remove, and nothing for a
   refused move. I only pay for a recall if I shipped a blank cell, and only refund customers who
   got a wrong answer.
7. `fix` alone only ever bills me for a blank, and then does and costs exactly what typing that cell
   would. It goes by my newest failed test, from any day, whose column's blank isn't fixed, and
   stands for the suspect that was read where that test's error starts. It needs no test to be left.
   With no such test, it says "Name one cell, as in: fix B8+30". A hard game grants it only if a
   failure in that column has been probed, or just one open suspect is listed by all of that
   column's failures. Otherwise it tells me to probe that test, by its number in the log, and
   probing it and typing `fix` again mends a blank. It never buys the probe, or moves on to an older
   failure in another column.
8. The same seed and moves replay the same game.
9. I never wait more than seconds for a search or for the recall.
10. Every reply fits 80 columns.

## Other rules that a player would notice
- The suspects are the same in every game. Each is visited by fewer than one random division in
  2,000.
- A tip's decoys are columns that still have an open suspect. The board always ends with the warning
  that a column named twice is seldom blank.
- A fix takes effect at once.
- Repeating a search tries new divisions, and one that's refused for its column counts as a try. It
  lists up to six, one for each set of open suspects crossed. Searching changes neither the tips nor
  the customers.
- The board's forecast comes from a different sample of customers than the recall does.
- There are four markets of 1,000 customers, who do 1,000 divisions each. A refund is $2,000 for a
  laboratory, $500 for a shop, $3,000 for a drafting office and $1,000 for a number theorist.
- `next` on day five is refused. `quit` and the end of the input both ship the chip.
- Moves ignore case and anything after `#`. Most can be shortened to their first letter, but `trace`
  is `r`, and `ship`, `probe` and `unjig` have to be typed in full. An operand has exactly six hex
  digits, while a cell or a number may have leading zeros.
- A mistyped move, such as a bad operand or a word after `unjig`, is refused ahead of anything else.
  Any other reason to refuse a test comes before the jig's. `unjig` is refused when no tests are
  left, and otherwise when the jig is already off.
- Moves that have already arrived, as from a file, are answered in batches of up to 256. The game
  never waits for more input before it answers a whole line, however long that is.
- With no `--seed`, the game picks one and prints it. Nothing is saved.
- It exits with 0 after any game, 2 for a bad option, and 1 if it can't read or write.
- On day D of a hard game, the jig's digits are 128 + (seed + 45 × D) mod 128, in hex.
- A search that misses a suspect points to `??` just when the jig is on, and the dividend pattern
  stands for the jig's two digits or begins with them.
- A probe prints the ordinary game's report as it was when the test ran, even after a fix. It uses
  no bench test, and is refused for anything but a failed test's number.
- An ordinary game answers `unjig`, and `probe` with anything or nothing after it, with "That's only
  in a hard game."
- A hard game's accounts always have lines for probes and jig removals, even if there were none.
