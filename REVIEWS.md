# Reviews

## 2027-01-06, at 4ca78e5

**No bug found.** These were tried on the built server:
- README.md's examples, each class's edges, misspelt and repeated fields, odd numbers, names and times, and
  surveys on either side of the midnight at which they become too old.
- 400 random histories of 30 steps, with late records, ties, leap days, withdrawals and limits. The estimates,
  allowances, sales, promised days and seedlings needed all agreed with a separate model of README.md's rules.
- A stranger, an officer and a dismissed officer; 16 buyers at once; and a repeated `Idempotency-Key`.
- Kills during sales, which lost no confirmed sale, and data reached through a link. The server refuses to
  start on data that's in use or cut short.
- One owner's 10,000 fellings, 10,000 plantings and 1,000 surveys of nearly 1 MiB. An allowance, a projection
  and deleting the woodlot or the account each took under 0.2 s, and a restart 4 s. The server held 2.8 GB.

A wrong clock was tried in a simulation.

### For the owner to decide

Each of these looks deliberate, and all but 5 follow from README.md or NOTES.md. But each was seen, and could
hurt a user. The worst come first. Unless they're given, the reserve and growth are 0, and survival is 1.

1. **Felled trees can still be sold.** A survey from 400 days ago has only 100 small poles, growing 2.5 cm a
   year, so the estimate is 50 small and 50 large. The owner fells all 100, and records them as small poles.
   A sale of 50 large poles from the empty woodlot gets 201. Should a felling's excess come off larger
   classes, as a sale's does?
2. **Sold trees that have grown can be sold again.** Of 100 large poles and 100 small sawlogs, the sawlogs are
   sold and left standing. A new survey finds every tree one class larger. The sale is taken from the former
   poles, and selling the 100 large sawlogs, which are the first buyer's, gets 201. README.md gives this limit,
   but rules 7 and 8 in NOTES.md don't. Should an officer be able to say what size the sold trees are now?
3. **A new survey turns seedlings into poles within a year.** An officer enters 1,000 seedlings as trunks of
   0.1 cm, as README.md says to, growing 2 cm a year. A year later they're 2.1 cm, and a sale of 200 small poles
   gets 201. Should a survey count seedlings apart?
4. **A limit on a survey's age hides the year that SPEC.md promises.** Of 100 small sawlogs, surveyed today
   and growing 2 cm a year, a buyer wants 30 large ones. With no limit, `possible_in_year` is 2029. With a
   limit of 2 it's null, and the reply is the same as for 3,000, which will never be there. A limit of 1 never
   gives a year. This is the open question in NOTES.md.
5. **A wrong password can delete an account.** Just after signing up, `DELETE /me` with a wrong password, or
   none, gets 204, and the owner's woodlots are gone. The code waives the password for ten minutes after
   signing in, but README.md just says to send it. Should it always be checked, as phones may be shared?
6. **Seedlings that aren't there can meet the reserve.** With 450 large sawlogs and a reserve of 50 saplings,
   the owner plants 50, and records their loss as a felling of 50 saplings. That gets 201 and takes nothing,
   and a sale of all 450 gets 201. A sale also stays when the planting that allowed it is withdrawn. Should
   a felling say when it took fewer trees than it lists?
7. **Deleting a sale that's been cut brings its trees back.** All 450 sawlogs are sold and marked cut.
   Deleting the sale gets 204, and selling 450 more gets 201. Should that need confirming?
8. **Trees cut before a survey can come off it again.** These err toward selling less, with no warning:
   - 100 of 450 sawlogs are sold and cut, and a survey finds 350. If the cut is sent again with `"now"`,
     `standing` has 250. So it does if a felling of 100 and the survey are both dated at one day's midnight.
   - If the buyer had taken only 60 of them, and the survey finds 390, `standing` has 290 and not 350.
   - All of a woodlot's 100 sawlogs are sold and cut, but not marked. The next survey loses its 100 poles.
9. **A wrong clock lets a sale through.** A survey from 800 days ago is too old for a limit of 2, but with the
   clock 100 days behind, a sale gets 201. With it a year ahead, next year's sawlogs can be sold.
10. **An officer can survey their own woodlot,** and so set their own allowance.
