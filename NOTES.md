# Notes

## Open questions
None.

## Rules that must always hold
1. No sale is accepted that leaves any size class below my reserve, now or in a year that I plan for.
2. My allowance is whole trees, rounded down, and I can sell all of it, or any part, with my reserve kept.
3. Trees cut before the newest survey are never subtracted from it, and no sale or felling is subtracted
   twice. A felling of poles or sawlogs since the survey takes its full number off the estimate, while any
   class has trees left, and so does a sale that's subtracted. Felled saplings do while saplings are left.
4. The year that I'm promised for a refused sale is the first in which it would be accepted.
5. The projection never invents trees: it adds only the new saplings that the officer entered, and the
   plantings that I recorded.
6. Only I set my reserve and my limit on a survey's age, and record my sales, fellings and plantings. Only
   field officers enter surveys, and no other owner sees my woodlot.
7. A sale that was confirmed is never lost, and two buyers are never sold the same spare trees.
8. A new survey never frees trees that I've sold and that are still standing. Here and in rule 7, only their
   number is sure: sold trees that have grown may be offered again, with others held back in their place.
9. If I plant the `seedlings_needed` and nothing else changes, that sale is accepted. With one fewer,
   it's refused.
10. No seedling is counted twice, except that a planting at a survey's very time is added to it, even if the
    survey counted it. A planting adds no pole or sawlog before it could have grown to 10 cm. Sparing a
    larger tree, when a sale's or a felling's excess takes planted saplings, doesn't count as adding one.
11. No sale is accepted on a survey that has reached my limit, `max_survey_years`. With no limit, a survey
    never gets too old, and no answer is affected.
12. No account is deleted without its password, however recently I signed in.
13. No admin can take away a later admin's powers.
14. My limit never changes a verdict's forecast.
15. A write that I repeat with its `Idempotency-Key` within 30 days is saved once.

## Other rules
- The owner chooses 1 to 50 years with the reserve. A new woodlot defaults to 10, and a `PUT` that
  leaves them out keeps the present years.
- A class that would be short even with no cutting stops all sales, of any size.
- The allowance is the most that can be cut this year, and not an even yield.
- A felling is recorded even if it breaks the reserve.
- A survey's age goes by when it was measured, and by the owner's present limit. So lowering the limit, or
  withdrawing a newer survey, can stop sales at once. A survey that's already too old can still be entered.
- Officers may survey their own woodlots, and may withdraw each other's surveys.
- An admin never sets passwords, so a forgotten one can't be recovered.
- Admins who were stored before admins had ranks are equals, so neither can demote the other. The next one
  added can demote them all. A demoted admin can only become one again under a new name.
- A login's `role` is 0 for an owner, 1 for an officer, and 2 or more for an admin. A later admin's is higher.
- The server needs a reliable clock. It refuses what it can see is out of order (below), but a record
  keeps the time that a wrong clock gave it, and a clock that's ahead counts growth early. One that's behind
  can make a survey seem recent enough.
- Saplings can't be sold, so an offer may only list 0 of them. Their loss can be recorded as a felling.
- The projection decides a sale, and not the allowance, so a different mix of sizes may also pass.
- The newest survey is the last measured, or on a tie the last entered. Withdrawing it restores the one before.
- A felling, a sale or a cut at the very instant of a survey is subtracted from it, and a planting is
  added to it.
- A growth year's plantings are pooled before they're rounded, so it makes no difference how they're split.
  Saplings and seedlings are added up before they're rounded to whole trees for the reserve.
- Sales that were stored before sales could stand count as cut when they were sold. That time can be
  corrected like any other cut's. No cut can be undone.
- Deleting a felling or a sale puts its trees back.
- Dates are in East Africa Time. A survey on 29 February has its anniversary on the 28th in common years.
- A time that's given for a survey, a felling, a cut or a planting must be between the year 2000 and now.
- Even if the server's clock is set back, a felling, a cut or a planting dated `"now"` is no earlier than
  the woodlot's other records, and a sale no earlier than its newest survey. But a planting doesn't
  follow a cut that's dated in a later growth year, which would break rule 9.
- A survey dated `"now"` comes after the woodlot's other records. It's refused (409 `clock_behind`) if a
  felling, a sale, a cut or a planting is dated after both the clock and the newest survey, or the clock
  is over a day behind that survey, or before the year 2000.
- A woodlot has no allowance, offers or sales (409 `clock_behind`) while the server's clock is over a day
  behind its newest survey, or in an earlier growth year than one of its fellings, sales or plantings.
  That ends when the clock catches up or is put right, or the record is withdrawn.
- A woodlot with no survey takes fellings and plantings, but has no allowance, offers or sales (409
  `no_survey`).
- A survey has at most 1,000 ha, 1 MiB of JSON, 10 trunks to a square metre, diameters of 500 cm to
  one decimal place, growth of 5 cm a year and 10,000 new saplings a hectare (none if left out). Its
  plots can't cover more than the woodlot. The growth of large sawlogs has no effect.
- One sale or felling has at most 10 billion trees of a class. A larger allowance, which takes nearly
  all the plantings that an owner can have, is sold in two parts.
- An owner has at most 100 woodlots, 1,000 surveys, 10,000 fellings and sales, and 10,000 plantings.
- A member may use 100,000 idempotency keys in 30 days, and then gets 429 for a new one. A repeat gets the
  first reply, even if its record has since been deleted. A key that's used for another request in that time
  gets 409 `key_reused`. Keys that were stored when they lasted a day still lapse after one.
- A survey stays, with its officer's name, after that officer is dismissed or leaves.
