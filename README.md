# Woodlot Cutting Allowance

An HTTP service that turns sample tree counts into a yearly cutting allowance by trunk size. Field
officers enter surveys. Owners choose a reserve, test a buyer's offer, record what was felled and
planted, and learn in which year a refused sale would become possible, or how much to plant for it.

## Running it

    stet build
    ADMIN_NAME=admin ADMIN_PASSWORD='choose a long one' tmp/main

It listens on `HOST`:`PORT` (127.0.0.1:8080), and keeps its data in the folder `DATA` (data). To
serve it under a domain name, list that in `HOSTS`, and put a TLS proxy in front.

**To replace an admin** who has left, or whose phone or password is lost, start the server with a new
`ADMIN_NAME` and `ADMIN_PASSWORD`. Choose a name that no member has, or nobody is added. The new admin then
logs in and sends `DELETE /officers/:name` to make the old one an ordinary owner, or `PUT` to make them a
plain officer. That applies from their next request, and their woodlots and surveys stay. An admin can do
this to any admin who was added earlier, but gets 403 `is_admin` for themselves or a later one. A restart
with a name that was used before changes nobody's powers, rank or password.

## A first sale

```sh
call() { curl -s -X "$2" "127.0.0.1:8080$3" -H "Authorization: Bearer $1" ${4:+--json "$4"}; echo; }
field() { sed -E 's/.*"'$1'":"([^"]*)".*/\1/'; }
sign_in() { curl -s 127.0.0.1:8080$1 --json "{\"name\":\"$2\",\"password\":\"$3\"}" | field token; }

# Asha and Juma sign up, and the admin makes Juma a field officer.
admin=$(sign_in /login admin 'choose a long one')
asha=$(sign_in /join asha 'miti yangu mingi')
juma=$(sign_in /join juma 'kipimo cha miti')
call $admin PUT /officers/juma

# Asha chooses how many trees to keep in each class, this year and for five more.
lot=/woodlots/$(call $asha POST /woodlots '{"name": "Hillside pines", "reserve": {"years": 5, "trees":
  {"sapling": 200, "small_pole": 100, "large_pole": 80, "small_sawlog": 60, "large_sawlog": 10}}}' | field id)

call $juma POST $lot/surveys '{"measured_at": "now", "area_ha": 2, "new_saplings_per_ha": 60,
  "plots": [{"area_m2": 200, "diameters_cm": [3, 4.5, 6, 7, 8, 9, 11, 12.5, 14, 16, 18, 22, 31]},
            {"area_m2": 200, "diameters_cm": [2, 5, 5.5, 7, 8, 9.5, 10, 12, 13, 17, 19, 24, 27]}],
  "rates": {"sapling":      {"growth_cm": 2,   "survival": 0.9},
            "small_pole":   {"growth_cm": 1.8, "survival": 0.95},
            "large_pole":   {"growth_cm": 1.5, "survival": 0.97},
            "small_sawlog": {"growth_cm": 1.2, "survival": 0.98},
            "large_sawlog": {"growth_cm": 0.8, "survival": 0.98}}}'

call $asha GET $lot/allowance
call $asha POST $lot/test-offer '{"trees": {"large_sawlog": 100}}'  # Refused for three more years.
sale=$(call $asha POST $lot/sales '{"trees": {"large_sawlog": 30}, "note": "Sawmill"}' | field id)
call $asha POST $lot/sales/$sale/cut '{"felled_at": "now"}'  # Once the buyer has come.
call $asha POST $lot/fellings '{"trees": {"small_pole": 12}, "felled_at": "now", "note": "Our own roof"}'
```

## A refusal, a planting and a sale

```sh
# Asha's other woodlot has 450 large sawlogs, all of one age. She wants to keep 50 saplings for ten years.
lot=/woodlots/$(call $asha POST /woodlots '{"name": "Old cypress", "reserve": {"years": 10, "trees":
  {"sapling": 50, "small_pole": 0, "large_pole": 0, "small_sawlog": 0, "large_sawlog": 0}}}' | field id)

call $juma POST $lot/surveys '{"measured_at": "now", "area_ha": 1,
  "plots": [{"area_m2": 200, "diameters_cm": [35, 35, 35, 35, 35, 35, 35, 35, 35]}],
  "rates": {"sapling":      {"growth_cm": 2, "survival": 0.9},
            "small_pole":   {"growth_cm": 0, "survival": 1},
            "large_pole":   {"growth_cm": 0, "survival": 1},
            "small_sawlog": {"growth_cm": 0, "survival": 1},
            "large_sawlog": {"growth_cm": 0, "survival": 1}}}'

call $asha POST $lot/sales '{"trees": {"large_sawlog": 100}}'  # Refused, with "seedlings_needed": 438.
call $asha POST $lot/plantings '{"seedlings": 438, "planted_at": "now"}'
call $asha POST $lot/sales '{"trees": {"large_sawlog": 100}}'  # Accepted.
```

## When a survey is too old

A survey's trees go on growing on paper, though nobody has looked at them. To be made to call an officer
first, give the woodlot a `max_survey_years`, from 1 to 50, when you register it or later:

```sh
call $asha PUT $lot '{"name": "Old cypress", "max_survey_years": 3, "reserve": {"trees":
  {"sapling": 50, "small_pole": 0, "large_pole": 0, "small_sawlog": 0, "large_sawlog": 0}}}'
call $asha GET $lot/allowance  # "survey_due" is the survey's third anniversary.
```

From the start of that day in East Africa Time, sales, test offers, the allowance and the projection get
409 `survey_too_old`, with the day in the message. That ends as soon as there's a recent enough survey, or
the owner raises or removes the limit. Meanwhile, surveys, fellings, cuts and plantings are recorded, listed
and withdrawn as ever, and sales already made stay. If `clock_behind` also applies, it comes first.

Null means no limit, and then `survey_due` is null too. A woodlot has none until it's given one. A `PUT`
that leaves the field out keeps the limit, and null removes it.

## Routes

| Route | Who | What |
|-|-|-|
| `POST /join`, `POST /login` | anyone | Takes `name` and `password`, and returns a bearer `token` |
| `POST /logout`, `DELETE /me` | member | Ends the session, or deletes the account and its woodlots. That always takes `password`, and a wrong or missing one gets 403 `bad_password` |
| `PUT`, `DELETE /officers/:name` | admin | Appoints or dismisses an officer, or demotes an earlier admin. An admin is an officer too |
| `GET /owners/:name/woodlots` | officer | Lists an owner's woodlots |
| `GET`, `POST /woodlots` | member | Lists your woodlots, or registers one |

Nobody checks a name, even one that's an email address. So ask a person which name they signed up
with before you appoint them or survey their woodlot.

These are under `/woodlots/:id`. The owner and all officers may use each `GET`.

| Route | Who | What |
|-|-|-|
| `GET`, `PUT`, `DELETE` | owner | The woodlot's `name`, `reserve` and `max_survey_years`. A `PUT` with no `years` keeps the present ones |
| `GET`, `POST /surveys`; `GET`, `DELETE /surveys/:id` | officer | Surveys, newest first |
| `GET /allowance` | | What is `standing` and unsold, what is sold and not yet cut (`sold_standing`), the `seedlings`, what may still be cut this year, and `survey_due` |
| `GET /projection?years=N` | | Each year's trees, `seedlings` and allowance, if nothing is cut or planted before it |
| `POST /test-offer` | owner, officer | Returns a verdict, and saves nothing |
| `POST /sales` | owner | Records the trees as sold now and still standing, or returns 409 with a `verdict` |
| `POST /sales/:id/cut` | owner | Takes `felled_at`, which can't be before `sold_at`, and returns the sale. Send it again to correct the time |
| `GET`, `POST /fellings`; `DELETE /fellings/:id` | owner | Trees that are down, whatever the reserve says. Sales are listed here too, by `sold_at`, so don't enter them again. Deleting one cancels it |
| `GET`, `POST /plantings`; `DELETE /plantings/:id` | owner | Takes `seedlings` (1 to 1,000,000), `planted_at` and an optional `note`. The latest is listed first |

**A survey, a felling, a cut or a planting must say when it happened,** in `measured_at`, `felled_at` or
`planted_at`, as in `"2026-11-20T10:00:00+03:00"`. Those times decide which trees are subtracted or added,
so send `"now"` only for what has just happened, and never for a record that's copied from paper. With no
time, it gets 400.

**Officers: count every standing tree, sold or not.** A survey's `estimated` includes the sold trees,
and the service takes them off. **Owners: mark a sale cut when the buyer has come,** or it comes off
every later survey too.

**Officers: enter each living seedling as a trunk of 0.1 cm,** since a survey replaces the plantings
before it. **Leave the owner's plantings out of `new_saplings_per_ha`,** or they're counted twice.
**Owners: if seedlings die, withdraw the planting and enter a smaller one.** Sales already made stay.

A 409 `clock_behind` means that the server's clock is wrong, or was wrong when one of the woodlot's
records was entered. Put the clock right, or withdraw the record that's dated in the future. If that's
a cut, send it again instead.

All of an `allowance` can be cut together, and `poles` and `sawlogs` are its totals. It takes the
largest trees first, so `if_cut_alone` gives the most of each class if no other is cut. `shortfall`
says where the reserve is missed even with no cutting.

A verdict has `is_allowed`. If that's false, `reason` names the class, its trees and the year, with
the code `below_reserve` or `too_few_trees`. `possible_in_year` and `possible_from` say when the sale
would first be accepted if nothing else is cut, and are null if that isn't within 50 years. They're also
null if it isn't before `survey_due`, since the survey would be too old.
`shortfall_without_sale` says where the reserve would be missed even without the sale, or is null.

`forecast_in_year` and `forecast_from` are what those two would be if the woodlot had no `max_survey_years`.
**A forecast with no promise needs a new survey first, which may change the day.** All four are null for an
allowed sale.

A verdict's `seedlings_needed` is the fewest that, planted now, would get the sale accepted now. It's 0
for an allowed sale, and null if 1,000,000 wouldn't do. The allowance reply's is the fewest that would
end its `shortfall`. Planting can mend a later shortage of poles or sawlogs, as well as one of saplings.

Lists take `limit` and `from`, and return `items` and `next`. Errors have `error` and `message`. A
write that repeats an `Idempotency-Key` header within 30 days of the first is saved once. After that, it
counts as a new write.

## How it estimates

| Class | `sapling` | `small_pole` | `large_pole` | `small_sawlog` | `large_sawlog` |
|-|-|-|-|-|-|
| Diameter at breast height | under 10 cm | from 10 | from 15 | from 20 | from 30 |

The plots' counts are pooled and scaled to the woodlot's area. On each anniversary of the survey,
each class keeps its `survival` share. Of those, `growth_cm` divided by the class's width move up a
class, and then the new saplings arrive. Every step rounds down, to a millionth of a tree. There's no
margin for sampling error, so the estimate is only as good as the plots and rates.

A sale made since the newest survey is subtracted in the growth year of `sold_at`, cut or not. An earlier
one comes off the survey's count before anything else, unless it was cut before the survey. Those trees
may have grown, so where a class has too few, the excess comes off the next larger class, and so on up.

Trees also grow between anniversaries. So where a growth year's sales or fellings exceed a class's
estimate, the excess comes off the next smaller class, and so on down to saplings. The year's sales come
off first, then its felled saplings, and then its felled poles and sawlogs. An offer still needs its trees
in the classes that it names.

What's then left of the excess comes off the classes on the other side, nearest first, and only what no
class has is dropped. But an excess of felled saplings is dropped at once. This has four limits:
- **The class of a sold or felled tree is a guess.** It's taken from the class it was recorded in while that
  has any, even if those are other trees.
- **Felled saplings that had grown on paper stay in the estimate,** as poles or sawlogs, until a new survey.
- **A cut that isn't marked may take trees of any size** from each later survey.
- **A partly cut sale is subtracted whole,** even from a survey that found only the rest.

A planting dated at or after the newest survey is added in the growth year of `planted_at`. An earlier one
never is, since the survey counted it. Seedlings are kept apart from `standing`, and no felling or sale
takes them. On each anniversary they keep the saplings' `survival` share. On the Nth after their planting
they become saplings, where N is 10 cm divided by the saplings' `growth_cm`, rounded up. With no growth,
they stay seedlings. They count toward the sapling reserve in every year, so where a reason or a shortfall
names saplings, its `trees` includes them. Allowances, verdicts and promised years suppose no plantings
but those recorded. This has three limits:
- **The wait errs toward fewer poles.** Seedlings that have waited to grow 10 cm then join the saplings,
  and only a share of those move up each year.
- **A new survey treats seedlings as ordinary saplings,** so some of them are poles a year later.
- **A sale's or a felling's excess may take planted saplings,** and so spare larger trees. For a planting late
  in its growth year, that can be up to a year before it could really be 10 cm thick.

## What's proved, and what's tested

Proved, for all surveys, fellings, sales, plantings, rates and reserves:
- **The survey.** Each trunk is put in the class shown above. A survey is saved with as many trees to
  the square metre as its plots have together, rounded down, and with none in a class that no plot had.
- **The estimate.** It's made from that woodlot's newest survey and all of its fellings, sales and
  plantings, by the rules above, and from no other woodlot's. Trees recorded as cut or planted before the
  survey have no effect, and no record is subtracted twice. There's no estimate while the clock is over a
  day behind the survey, or in an earlier growth year than a felling, a sale or a planting.
- **Felled trees.** A felling of poles or sawlogs since the survey takes its full number off its growth
  year's estimate, while any class has trees left. Felled saplings come off in full while saplings are left.
  No felling takes more than its number.
- **Sold trees.** Every new sale is saved as standing. Unless it was cut before the survey, a sale takes its
  full number off the estimate, while any class has trees left. So a new survey's count loses as many trees
  as are sold and still standing, first from the classes that they were sold in. Only their number is sure:
  sold trees that have grown into another class may be offered again, with others held back in their place.
- **A stored felling or sale.** Until it's deleted, no route alters it, except to give a sale a cut that's
  no earlier than `sold_at`.
- **No tree is invented.** In every year, the trees and seedlings together are no more than the survey's
  trees, its new saplings and the plantings since.
- **Seedlings wait.** A planting since the survey changes no class until the anniversary on which its
  seedlings become saplings, and none of them grows into a pole on that day. This doesn't cover seedlings
  that a survey counted.
- **A sale.** If there's an estimate and its survey isn't too old, an owner's sale is accepted exactly when
  its trees are in that estimate, and what's left keeps the reserve. That means every class, this year and
  in each planned year, with seedlings counted as saplings. The estimate then has just those trees
  fewer. A refusal changes nothing. No route can save a sale in any other way. Until the records or the
  reserve change, the estimate keeps that reserve on every day of those years.
- **A survey's age.** With a limit of N, no route saves a sale once the server's clock has reached the day
  of the newest survey's Nth anniversary. `survey_due` is that day, and the survey isn't too old before it.
  With no limit, `survey_due` is null, and the survey is never too old.
- **The allowance.** It's whole trees. Unless it's nothing, all of it or any part may be sold. No
  allowed sale has more of a class without having fewer of a larger one. `if_cut_alone` is the most
  of each class of pole or sawlog that may be sold.
- **A refusal.** Its `reason` names a class that is short, its trees, and the first year with a
  shortage. `shortfall` and `shortfall_without_sale` do the same for no cutting, and are null just
  when the reserve then holds.
- **The promised day.** While the woodlot's records, reserve and limit stay as they are, a refused sale is
  allowed on `possible_from` and on no day until then. In a later growth year it may be refused again. If
  `possible_from` is null, the sale isn't allowed in the next 50 growth years, for want of trees or because
  the survey is too old by then.
- **The forecast.** Whatever the limit, `forecast_from` and `forecast_in_year` are the day and year that the
  same estimate would be promised with no limit.
- **How much to plant.** A planting dated `"now"` adds just its seedlings to the present estimate. That
  estimate then allows a sale exactly when the planting was at least the verdict's `seedlings_needed`,
  and never if that was null. The same goes for the allowance reply's number and its `shortfall`.
- **Who may do what.** No route lets anyone but its owner change a woodlot, its fellings or its plantings,
  or anyone but an officer change its surveys while it exists. A stored row is opened only for its owner
  or an officer. For anyone else, looking up a woodlot fails just as an unused id does.
- **Deleting an account.** No route removes one except through the library's check of its password, and none
  waives that for a recent sign-in.

The proofs trust the library's sign-in, store and calendar, and the server's clock. They say nothing of a
request that panics or runs out of time. They also leave out the quotas in NOTES.md: an owner with 10,000
fellings and sales is refused another sale, even if the allowance and a test offer allow it.

Only tested:
- That the trees, seedlings, plots, rates, reserve and times in a request are the ones that are used and saved,
  that a sale is marked as one, and that the answers reach the JSON reply.
- That an allowance or a test offer is worked out for the woodlot that was asked about, at the present time.
- The allowance reply's `survey_id`, `standing`, `seedlings`, `sold_standing`, `year_from` and
  `next_year_from`, all of `/projection`, and the lists.
- That `max_survey_years` is saved, kept and shown as it was sent. That a survey which is too old gets
  `survey_too_old` and its day on each of the four routes, unless `clock_behind` applies.
- That a record with no time is refused, that a `PUT` with no `years` keeps them, and that a sale which
  was stored before sales could stand counts as cut when sold.
- That withdrawing a record removes just that one, and that other changes delete no record.
- That of two surveys made at the same instant, the last entered is the newest.
- That a survey, felling, cut or planting dated `"now"` comes after those already entered, even if the
  clock was set back. The exception is that a planting doesn't follow a cut dated in a later growth year.
- That the library's check refuses a wrong or missing password, and takes the right one.
- That only an admin appoints officers, and that an admin can demote earlier admins and no others.
- That records go when their woodlot or owner does.
- That no reply, count or refusal on any route tells another owner about your woodlot.
- That a write which is repeated within 30 days is saved once.
- Simultaneous sales, and surviving crashes and disk faults.

src/history.tests runs drawn histories of surveys, fellings, sales, cuts, plantings, withdrawals, changes
of reserve or limit, and passing years through the server. After each step it compares the replies with a
plain model that shares none of the server's code. The allowance is also compared with a projection in floats.

Checked at run time: the quotas, on every write; the limits on what's sent; and arithmetic overflow.
Who may change each row is checked again on every write, as well as being proved.
