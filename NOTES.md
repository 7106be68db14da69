# Notes

## Open questions
- **Does a class that is short anyway stop a sale of other sizes?** SPEC.md says "any size class",
  so it does: too few saplings stop a sale of sawlogs too. The refusal says when the class would be
  short even without the sale. The looser reading would refuse only a sale that makes it worse.
- **How far ahead must the reserve hold?** SPEC.md doesn't say. The owner chooses 1 to 50 years with
  the reserve, and the default is 10.
- **Where do the size classes begin?** At 10, 15, 20 and 30 cm. The association should confirm these.
- **Is the yearly allowance an even yield?** No. It's the most that can be cut this year with the
  reserve kept, so cutting all of it may leave little for the next years.
- **What if trees were felled against the reserve?** A sale is refused, but a record of trees that
  are already down never is, since leaving them in the estimate would allow yet more cutting.

## Rules that must always hold
1. No sale is accepted that leaves any size class below my reserve, now or in a year that I plan for.
2. My allowance is whole trees, rounded down, and I can sell all of it, or any part, with my reserve kept.
3. A tree felled before the newest survey is never subtracted from it. One felled since is subtracted once.
4. The year that I'm given for a refused sale is the first in which it would be accepted.
5. The projection never invents trees: it adds only the new saplings that the officer entered.
6. Only I set my reserve and record my sales and fellings, only field officers enter surveys, and no
   other owner sees my woodlot.
7. A sale that was confirmed is never lost, and two buyers are never sold the same spare trees.
