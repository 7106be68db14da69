# Reviews

## 2027-01-06, at 4ca78e5

**No bug found.** These were tried on the built server:
- README.md's examples, each class's edges, misspelt and repeated fields, odd numbers, names and times, and
  surveys on either side of the midnight at which they become too old.
- 400 random histories of 30 steps, with late records, ties, leap days, withdrawals and limits. The estimates,
  allowances, sales, promised days and seedlings needed all agreed with a separate model of README.md's rules.
- A stranger, an officer and a dismissed officer; 16 buyers at once; and a repeated `Idempotency-Key`.
- Kills during sales, which lost no confirmed sale, and data reached through a link. The server refuses to
  start on data that's in use or cut short.
- One owner's 10,000 fellings, 10,000 plantings and 1,000 surveys of nearly 1 MiB. An allowance, a projection
  and deleting the woodlot or the account each took under 0.2 s, and a restart 4 s. The server held 2.8 GB.

A wrong clock was tried in a simulation.

### For the owner to decide

Each of these looks deliberate, and all but 5 follow from README.md or NOTES.md. But each was seen, and could
hurt a user. The worst come first. Unless they're given, the reserve and growth are 0, and survival is 1.

1. **Felled trees can still be sold.** A survey from 400 days ago has only 100 small poles, growing 2.5 cm a
   year, so the estimate is 50 small and 50 large. The owner fells all 100, and records them as small poles.
   A sale of 50 large poles from the empty woodlot gets 201. Should a felling's excess come off larger
   classes, as a sale's does?
2. **Sold trees that have grown can be sold again.** Of 100 large poles and 100 small sawlogs, the sawlogs are
   sold and left standing. A new survey finds every tree one class larger. The sale is taken from the former
   poles, and selling the 100 large sawlogs, which are the first buyer's, gets 201. README.md gives this limit,
   but rules 7 and 8 in NOTES.md don't. Should an officer be able to say what size the sold trees are now?
3. **A new survey turns seedlings into poles within a year.** An officer enters 1,000 seedlings as trunks of
   0.1 cm, as README.md says to, growing 2 cm a year. A year later they're 2.1 cm, and a sale of 200 small poles
   gets 201. Should a survey count seedlings apart?
4. **A limit on a survey's age hides the year that SPEC.md promises.** Of 100 small sawlogs, surveyed today
   and growing 2 cm a year, a buyer wants 30 large ones. With no limit, `possible_in_year` is 2029. With a
   limit of 2 it's null, and the reply is the same as for 3,000, which will never be there. A limit of 1 never
   gives a year. This is the open question in NOTES.md.
5. **A wrong password can delete an account.** Just after signing up, `DELETE /me` with a wrong password, or
   none, gets 204, and the owner's woodlots are gone. The code waives the password for ten minutes after
   signing in, but README.md just says to send it. Should it always be checked, as phones may be shared?
6. **Seedlings that aren't there can meet the reserve.** With 450 large sawlogs and a reserve of 50 saplings,
   the owner plants 50, and records their loss as a felling of 50 saplings. That gets 201 and takes nothing,
   and a sale of all 450 gets 201. A sale also stays when the planting that allowed it is withdrawn. Should
   a felling say when it took fewer trees than it lists?
7. **Deleting a sale that's been cut brings its trees back.** All 450 sawlogs are sold and marked cut.
   Deleting the sale gets 204, and selling 450 more gets 201. Should that need confirming?
8. **Trees cut before a survey can come off it again.** These err toward selling less, with no warning:
   - 100 of 450 sawlogs are sold and cut, and a survey finds 350. If the cut is sent again with `"now"`,
     `standing` has 250. So it does if a felling of 100 and the survey are both dated at one day's midnight.
   - If the buyer had taken only 60 of them, and the survey finds 390, `standing` has 290 and not 350.
   - All of a woodlot's 100 sawlogs are sold and cut, but not marked. The next survey loses its 100 poles.
9. **A wrong clock lets a sale through.** A survey from 800 days ago is too old for a limit of 2, but with the
   clock 100 days behind, a sale gets 201. With it a year ahead, next year's sawlogs can be sold.
10. **An officer can survey their own woodlot,** and so set their own allowance.

## 2027-01-06, a second review, at c6fe622

**One small bug found.** This review looked where the first didn't. These were tried on the built server:
- Data from four earlier releases, after a clean stop and after kills during the next start. The records,
  answers, sessions and idempotency keys were all kept. An earlier release refuses today's data, and leaves it whole.
- 31 odd names for members, a name that's taken again after its officer or admin left, logging out, a new
  `ADMIN_NAME`, and a kill just after an account is deleted.
- Paging through 401 surveys, fellings and plantings with tied times, while others were added and withdrawn.
  Damaged cursors, and another woodlot's cursors and record ids.
- One `Idempotency-Key` with another body, woodlot, member or session, after a refusal, and from 16 callers at once.
- 300 races of five buyers against a new reserve, limit or survey, a withdrawn survey, or deleting the woodlot.
- Writes to disk that fail, and running short of memory. Neither lost a confirmed record.
- 10 billion seedlings in one growth year, with six sets of growth rates.

A late repeat, and cuts that a fast clock had dated, were tried in a simulation.

### Bug: a write that's repeated a day later is saved twice
- **Input.** A woodlot has 100 small poles, no saplings and a reserve of 100 saplings. Nothing grows or dies.
  The owner posts the planting `{"seedlings":50,"planted_at":"2027-02-01T00:00:00Z"}`, which is after the survey,
  with `Idempotency-Key: p`. She sends the same request 25 hours later, as a phone that had lost its signal might.
- **Right answer.** `seedlings` stays 50, and a sale of the 100 poles gets 409. README.md says that "a write that
  repeats an `Idempotency-Key` header is saved once", and neither it nor NOTES.md gives a time limit.
- **What it did.** A repeat after 23 hours was saved once. The one after 25 hours got a new id, `seedlings` became
  100, and the sale got 201 with only half of the reserve in the ground. If a day is long enough for the owner,
  then only README.md is wrong.

### For the owner to decide

These go on from the first review's list, with the same defaults. Each was seen, and looks deliberate or follows
from README.md or NOTES.md. The worst come first.

11. **Trees of one age grow too fast or too slowly on paper.** This is gap 3, but in every class.
    - 1,000 poles of 10 cm grow 2 cm a year. After three years they're 16 cm, yet a sale of 320 small and 32
      large sawlogs gets 201.
    - 100 trees of 29.9 cm at that rate will all be large sawlogs next year. An offer of 90 is told to wait
      11 years, and one of 100 gets no year.

    Should the projection use the measured diameters, or README.md warn of this?
12. **An old admin can't be dismissed.** After a start with a new `ADMIN_NAME`, the new admin gets 403 `is_admin`
    for dismissing the old one. The old session still reads a woodlot, appoints an officer and withdraws a survey.
    What should happen when an admin leaves the association, or their phone is stolen?
13. **A survey with a mistyped year is passed over without warning.** A survey from 100 days ago has 450 sawlogs.
    A new one in January finds 50, but is dated with last year's number. It gets 201, with an `estimated` of 50,
    and so does a sale of 450. Should the reply say when a survey isn't the newest?
14. **Trees sold under the earliest releases can be sold again.** All 450 sawlogs are sold at 87ecb02, and left
    standing. After the upgrade, a new survey counts them, and another sale of 450 gets 201. NOTES.md says that
    such a sale counts as cut, but nothing prompts an owner to correct it.
15. **A planting and a survey with the same time count seedlings twice.** Both are copied from paper, and dated at
    one day's midnight. The survey counts the 50 that were planted, they meet a reserve of 100 saplings, and a sale
    gets 201. Unlike the tie in gap 8, this one errs toward selling more. Rule 10 in NOTES.md doesn't mention it.
16. **`seedlings_needed` ignores the woodlot's area.** For README.md's Old cypress with 30 years in place of 10,
    it asks for 312,209 seedlings on 1 ha. That's 31 to a square metre, and a survey may have only 10. The
    planting and then the sale get 201.
17. **Deleting old fellings can bring their trees back.** A full quota's message advises deleting those from before
    the newest survey. Of 450 sawlogs, 400 are felled, a new survey finds 50, and the felling is deleted. Once an
    officer withdraws that survey, a sale of 450 gets 201.
18. **Sending a cut again with `"now"` doesn't always end `clock_behind`.** Two sales are marked cut while the
    clock is 20 days ahead, and it's then put right. Each cut that's sent again gets 200 but keeps its future
    date, and a survey dated `"now"` is still refused. Giving the cuts' real times works, which README.md doesn't say.
    A felling dated `"now"` takes such a cut's date too, and stops the allowance if that's in the next growth year.
