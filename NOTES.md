# Notes

## Open questions
None. SPEC.md leaves operand width, table design, commands and scoring to the builder.

## What must always hold
1. With the table intact, every quotient and remainder matches ordinary long division.
2. Every blank cell can be exposed: the game holds a division that goes wrong because of it, and
   shows me that division at the end.
3. The game never misleads me. A cell that it calls clear isn't blank, and what the reference model
   says of a division is what an intact chip does.
4. I can only learn where the blanks are from the chip and the fab, never from the free tools, and I
   never get more bench tests than the day allows.
5. I only pay for a recall if I shipped a blank cell, and only refund customers who got a wrong
   answer.
6. The same seed and moves replay the same game.
7. I never wait more than seconds for a search or for the recall.
