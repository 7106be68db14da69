# Notes

## Open questions
None.

## Rules that must always hold
1. No sale is accepted that leaves any size class below my reserve, now or in a year that I plan for.
2. My allowance is whole trees, rounded down, and I can sell all of it, or any part, with my reserve kept.
3. Trees cut before the newest survey are never subtracted from it, and no sale or felling is subtracted
   twice. One that's subtracted takes its full number off the estimate while any class has trees left, or
   for felled saplings, while saplings are left.
4. A sale that was confirmed is never lost, and its trees are never sold to a second buyer, even if a new survey
   finds them standing. Only their number is sure: if they've grown, others may be held back in their place.
5. A refusal tells me the truth. The year that I'm promised is the first in which the sale would be accepted.
   If I plant the `seedlings_needed` and nothing else changes, it's accepted, and with one fewer it's refused.
6. The projection never invents trees: it adds only the officer's new saplings and my plantings. No seedling is
   counted twice, except that a planting at a survey's very time is added to it. A planting adds no pole or
   sawlog before it could have grown to 10 cm, though its saplings may spare one from a sale's or a felling's excess.
7. No sale is accepted on a survey that has reached my limit, `max_survey_years`, and that limit never changes
   a verdict's forecast.
8. Only I set my reserve and my limit, and record my sales, fellings and plantings. Only field officers enter
   surveys, and no other owner sees my woodlot.
9. No account is deleted without its password, however recently I signed in.
10. No admin can take away a later admin's powers.
11. A write that I repeat with its `Idempotency-Key` within 30 days is saved once.

## Other rules
- The newest survey is the last measured, or on a tie the last entered. Withdrawing it restores the one before.
- A survey's age goes by when it was measured, and by the owner's present limit. So lowering the limit, or
  withdrawing a newer survey, can stop sales at once. A survey on 29 February has its anniversary on the 28th
  in common years.
- A survey stays, with its officer's name, after that officer is dismissed or leaves. Any officer may withdraw it.
- A survey that leaves out `new_saplings_per_ha` has none. The growth of large sawlogs has no effect.
- A woodlot with no survey takes fellings and plantings.
- The projection decides a sale, and not the allowance, so a different mix of sizes may also pass.
- An offer may list 0 saplings, so that an allowance can be sent back as it came.
- A growth year's plantings are pooled before they're rounded, so it makes no difference how they're split.
  Saplings and seedlings are added up before they're rounded to whole trees for the reserve.
- No cut can be undone. Sales that were stored before sales could stand count as cut when they were sold, and
  that time can be corrected like any other cut's.
- Even if the server's clock is set back, a felling, a cut or a planting dated `"now"` is no earlier than
  the woodlot's other records, and a sale no earlier than its newest survey. But a planting doesn't
  follow a cut that's dated in a later growth year, which would break rule 5.
- A survey dated `"now"` comes after the woodlot's other records. It's refused (409 `clock_behind`) if a
  felling, a sale, a cut or a planting is dated after both the clock and the newest survey, or the clock
  is over a day behind that survey, or before the year 2000.
- A woodlot has no estimate (409 `clock_behind`) while the server's clock is over a day behind its newest
  survey, or in an earlier growth year than one of its fellings, sales or plantings.
- A repeated write gets its first reply, even if its record has since been deleted. A key that's used for
  another request within the 30 days gets 409 `key_reused`.
- A login's `role` is 0 for an owner, 1 for an officer, and 2 or more for an admin. A later admin's is higher.
- Admins who were stored before admins had ranks are equals, so neither can demote the other. The next one
  added can demote them all.
