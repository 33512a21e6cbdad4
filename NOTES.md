# Notes

## Open questions
- Should a player be able to look up the blanks in a game that's under way? The opening prints the
  seed, and a second run with that seed and no moves reveals all five. That's a way around rule 4.
  The game could keep a seed that it picked until the ending, and pick it from more than a million.
  But then a game that's interrupted couldn't be replayed. SPEC.md asks only for the replay.
- Should a line have a greatest length? There's none, so a line takes about ten times its size in
  memory, and input that never ends a line uses it all. A limit would refuse very long comments.

## What must always hold
1. With the table intact, every quotient and remainder matches ordinary long division.
2. Every blank cell can be exposed: the game holds a division that goes wrong because of it, and
   shows me that division at the end.
3. The game never misleads me. A cell that it calls clear isn't blank, and what the reference model
   says of a division is what an intact chip does.
4. I can only learn where the blanks are from the chip and the fab, never from the free tools, and I
   never get more bench tests than the day allows.
5. I only pay for a recall if I shipped a blank cell, and only refund customers who got a wrong
   answer.
6. The same seed and moves replay the same game.
7. I never wait more than seconds for a search or for the recall.

## Other rules that a player would notice
- The suspects are the same 50 cells in every game. Each is visited by fewer than one random
  division in 2,000. The seed picks five, never two in one column.
- Each morning the fab names up to four columns, exactly one of which has a blank. It prefers a
  blank that no earlier tip was about, and its decoys are columns that the player hasn't settled.
- Unused tests don't carry over. A move that's refused costs nothing.
- Finding a column's blank clears its other suspects. A fix takes effect at once.
- Repeating a search tries new divisions, and one that's refused for its column counts as a try.
  It lists up to six, one for each set of open suspects crossed. Searching changes neither the tips
  nor the customers.
- The board's forecast comes from a different sample of customers than the recall does.
- There are four markets of 1,000 customers, who do 1,000 divisions each. A refund is $2,000 for a
  laboratory, $500 for a shop, $3,000 for a drafting office and $1,000 for a number theorist.
- `next` on day five is refused. `quit` and the end of the input both ship the chip.
- Moves ignore case and anything after `#`. Most can be shortened to their first letter, but `trace`
  is `r`, and `ship` has to be typed in full.
- Moves that have already arrived, as from a file, are answered in batches of up to 256. The game
  never waits for more input before it answers a whole line.
- With no `--seed`, the game picks one and prints it. Nothing is saved.
- It exits with 0 after any game, 2 for a bad option, and 1 if it can't read or write.
