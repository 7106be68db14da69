# Woodlot Cutting Allowance

This HTTP service keeps a woodlot's owner from selling too many trees when a buyer calls. A field officer
measures a few sample plots, and the service works out how many trees the owner can spare this year. It
refuses a sale of more, and says in which year that sale would become possible.

## The words it uses

- A **class** is a range of trunk diameters at breast height. A `sapling` is under 10 cm. A `small_pole` is
  from 10 cm, a `large_pole` from 15, a `small_sawlog` from 20 and a `large_sawlog` from 30.
- A **survey** gives the diameters in the sample plots, and each class's yearly growth and survival.
- The **estimate** is the trees that are standing and unsold now, going by the newest survey and the owner's
  records. The **projection** carries it into later years.
- A **growth year** begins on the day of the newest survey, or on an anniversary of it. Dates are in East
  Africa Time.
- The **reserve** is how many trees the owner wants to keep in each class, this year and for some years more.
- The **allowance** is what she can sell this growth year and still keep the reserve.
- A **sale** has to keep the reserve, and its trees stand until she marks it **cut**. A **felling** records
  trees that are already down, whatever the reserve says.
- A **planting** adds **seedlings**, which count toward the reserve of saplings until they become saplings.

## Selling some trees

Build the server, and start it with a first admin:

    stet build
    ADMIN_NAME=admin ADMIN_PASSWORD='choose a long one' tmp/main

Then run the rest in a second terminal, with curl 7.82 or later. Asha registers her woodlot with a reserve,
and Juma, whom the admin makes an officer, surveys it.

```sh
call() { curl -s -X "$2" "127.0.0.1:8080$3" -H "Authorization: Bearer $1" --json "$4"; echo; }
field() { sed -E 's/.*"'$1'":"([^"]*)".*/\1/'; }
sign_in() { curl -s 127.0.0.1:8080$1 --json "{\"name\":\"$2\",\"password\":\"$3\"}" | field token; }

admin=$(sign_in /login admin 'choose a long one')
asha=$(sign_in /join asha 'miti yangu mingi')
juma=$(sign_in /join juma 'kipimo cha miti')
call $admin PUT /officers/juma

lot=/woodlots/$(call $asha POST /woodlots '{"name": "Hillside pines", "reserve": {"years": 5, "trees":
  {"sapling": 200, "small_pole": 100, "large_pole": 80, "small_sawlog": 60, "large_sawlog": 10}}}' | field id)

call $juma POST $lot/surveys '{"measured_at": "now", "area_ha": 2, "new_saplings_per_ha": 60,
  "plots": [{"area_m2": 200, "diameters_cm": [3, 4.5, 6, 7, 8, 9, 11, 12.5, 14, 16, 18, 22, 31]},
            {"area_m2": 200, "diameters_cm": [2, 5, 5.5, 7, 8, 9.5, 10, 12, 13, 17, 19, 24, 27]}],
  "rates": {"sapling":      {"growth_cm": 2,   "survival": 0.9},
            "small_pole":   {"growth_cm": 1.8, "survival": 0.95},
            "large_pole":   {"growth_cm": 1.5, "survival": 0.97},
            "small_sawlog": {"growth_cm": 1.2, "survival": 0.98},
            "large_sawlog": {"growth_cm": 0.8, "survival": 0.98}}}'

call $asha GET $lot/allowance
```

The plots cover a fiftieth of the woodlot, so each trunk stands for 50 trees. The last reply has these counts:

| | `sapling` | `small_pole` | `large_pole` | `small_sawlog` | `large_sawlog` |
|-|-|-|-|-|-|
| `standing` | 600 | 300 | 200 | 150 | 50 |
| `allowance` | 0 | 200 | 120 | 90 | 40 |

Now a buyer asks for 100 large sawlogs, and Asha tests the offer.

```sh
call $asha POST $lot/test-offer '{"trees": {"large_sawlog": 100}}'
```

The reply is a **verdict**. Its `is_allowed` is false, its `reason` is `too_few_trees` since she has only 50,
and its `possible_from` is three years from today. So she sells 30, and marks them cut when the buyer has come.

```sh
sale=$(call $asha POST $lot/sales '{"trees": {"large_sawlog": 30}, "note": "Sawmill"}' | field id)
call $asha POST $lot/sales/$sale/cut '{"felled_at": "now"}'
call $asha GET $lot/allowance
```

She now has 20 large sawlogs standing, and may sell 10 more of them.

## What's proved, and what's only tested

These are proved for all surveys, records, rates and reserves:
- **A sale** is accepted exactly when there's an estimate from a survey that isn't too old, its trees are in
  that estimate, and what's left keeps the reserve in every class and planned year. It's saved as standing,
  and the estimate has just those trees fewer. A refusal changes nothing, and no route saves a sale any other way.
  Until the records or the reserve change, the estimate keeps that reserve on every day of those years.
- **The allowance** is whole trees. Unless it's nothing, all of it or any part may be sold. No allowed sale has
  more of a class without fewer of a larger one, and `if_cut_alone` is the most of each pole or sawlog class.
- **A verdict's** reason and shortfall are true. While the records, reserve and `max_survey_years` stay as they
  are, a refused sale is allowed on `possible_from` and on no day before. If that's null, it isn't allowed in
  the next 50 growth years. The forecast is what would be promised with no `max_survey_years`.
- **`seedlings_needed`** is the fewest that, planted `"now"`, would allow the sale or end the shortfall.
- **A survey** has as many trees of each class to the square metre as its plots together, rounded down. No
  sale is saved on or after its `survey_due`, and it isn't too old before then.
- **The estimate** follows "How it estimates", from just that woodlot's newest survey and records. Trees that
  were recorded as cut or planted before the survey have no effect, and nothing is subtracted twice. It never
  has more trees than the survey, its new saplings and the plantings since. A planting changes no class until
  its seedlings become saplings.
- **Sold and felled trees,** unless they were cut before the survey, come off in full while any class has trees,
  or for felled saplings, while saplings are left. So a new survey loses as many trees as are sold and still
  standing. No route alters a stored sale or felling, except to delete it or to mark a sale cut once it's sold.
- **Access.** Only its owner changes a woodlot, its sales, fellings and plantings, and only an officer changes
  its surveys while it exists. A stored row is opened only for its owner or an officer. For anyone else, looking up
  a woodlot fails as an unused id does. No account is removed except through the library's check of its password.

The proofs trust the library's sign-in, store and calendar, and the server's clock. They say nothing of a
request that panics or runs out of time. They leave out the quotas, which are checked on every write, so a
full quota refuses a sale that the allowance permits.

These are only tested:
- A request's values are the ones that are used and saved, for the right woodlot at the present time. The
  answers reach the JSON reply, with the right status and error.
- The lists, `/projection`, and the allowance reply's `survey_id`, `standing`, `seedlings`, `sold_standing` and
  years' dates are right.
- A record dated `"now"` follows those already entered, and of two surveys at one instant the last entered wins.
- Withdrawing a record removes just that one, and records go when their woodlot or owner does.
- A wrong password is refused. Only admins appoint officers, and they demote only earlier admins.
- No reply tells another owner about your woodlot.
- Repeated writes, simultaneous sales, crashes and disk faults lose nothing and save nothing twice.

Drawn histories are also run through the server, and compared after each step with a plain model that shares
none of its code. To check it all, run `stet prove --thorough` and `stet test --thorough --scripts`.

## Limits

The estimate is only as good as its plots and rates, and has no margin for sampling error.
- The projection moves a share of each class, and ignores the diameters within it. So trees of one age can grow
  too fast on paper: 1,000 trees of 10 cm, growing 2 cm a year, give 352 sawlogs after three years. Or they
  grow too slowly: 100 trees of 29.9 cm at that rate wait 11 years for a sale of 90 large sawlogs.
- The allowance is the most that can be cut this year, and not an even yield. A promised sale may be refused
  again in a later growth year.

Only the number of sold or felled trees is sure, and their class is a guess.
- Sold trees that have grown into another class may be offered again, with others held back in their place.
- A cut that isn't marked comes off every later survey, and a partly cut sale is subtracted whole.
- Felled saplings that had grown on paper stay in the estimate until a new survey.
- Deleting a sale that's been cut brings its trees back. So does deleting an old felling, if the survey after
  it is then withdrawn.

Seedlings are counted roughly.
- They wait to grow 10 cm and then join the saplings, which errs toward fewer poles. But a new survey treats
  them as ordinary saplings, so some are poles a year later.
- A sale's or a felling's excess may take planted saplings, and so spare larger trees, up to a year before
  those saplings could really be 10 cm thick.
- Recording dead seedlings as felled saplings gets 201, but takes no seedlings. Withdraw the planting and
  enter a smaller one. Sales that it allowed stay.
- `seedlings_needed` ignores whether the woodlot has room for them.

The service believes the times and names that it's given.
- A survey that's dated before the newest gets 201, and doesn't change the estimate, so check its year.
- A felling, a sale or a cut at the very time of a survey is subtracted, and a planting is added, even if the
  survey allowed for it. So give records from one day different times.
- A record keeps the time that a wrong clock gave it. A clock that's ahead counts growth early, and one that's
  behind can make a survey seem recent enough.
- With two cuts dated in the future, send their real times, and not `"now"`, or each will follow the other.
- Nobody checks a name, so ask a person for theirs before you appoint them or survey their woodlot. Officers
  may survey their own woodlots, and a forgotten password can't be recovered.

Sizes are limited too.
- An owner may have 100 woodlots, 1,000 surveys, 10,000 sales and fellings together, and 10,000 plantings.
  A member may use 100,000 idempotency keys in 30 days, and then gets 429 for a new one.
- A survey may have 1,000 ha, 1 MiB of JSON, 10 trunks to a square metre, diameters of 500 cm to one decimal
  place, growth of 5 cm a year and 10,000 new saplings a hectare. Its plots can't cover more than the woodlot.
- A planting may have 1,000,000 seedlings. A sale or a felling may have 10 billion trees of a class, so a larger
  allowance is sold in two parts.

## Reference

### Routes

| Route | Who | What it does |
|-|-|-|
| `POST /join`, `POST /login` | anyone | Takes `name` and `password`, and returns a bearer `token`. |
| `POST /logout` | member | Ends the session. |
| `DELETE /me` | member | Deletes the account and its woodlots. Without the right `password`, it gets 403 `bad_password`. |
| `PUT`, `DELETE /officers/:name` | admin | Appoints or dismisses an officer. An admin is an officer too. |
| `GET /owners/:name/woodlots` | officer | Lists an owner's woodlots. |
| `GET`, `POST /woodlots` | member | Lists your woodlots, or registers one. |

The rest are under `/woodlots/:id`. The owner and all officers may use each `GET`.

| Route | Who | What it does |
|-|-|-|
| `GET`, `PUT`, `DELETE` | owner | Has the `name`, `reserve` and `max_survey_years`. The reserve's `years` are 1 to 50, and 10 by default. A `PUT` keeps the years and the limit if it leaves them out. |
| `GET`, `POST /surveys`; `GET`, `DELETE /surveys/:id` | officer | Lists, enters, shows or withdraws surveys. |
| `GET /allowance` | | Gives this year's estimate and allowance. |
| `GET /projection?years=N` | | Gives each year's trees and allowance for 1 to 50 years more, if nothing is cut or planted. |
| `POST /test-offer` | owner, officer | Returns a verdict, and saves nothing. |
| `POST /sales` | owner | Sells the trees now, or returns 409 with a `verdict`. Saplings can't be sold. |
| `POST /sales/:id/cut` | owner | Takes `felled_at`, which can't be before `sold_at`. Send it again to correct the time. |
| `GET`, `POST /fellings`; `DELETE /fellings/:id` | owner | Takes `trees`, `felled_at` and an optional `note`. Sales are listed here too, by `sold_at`, so don't enter them again. Deleting either kind puts its trees back. |
| `GET`, `POST /plantings`; `DELETE /plantings/:id` | owner | Takes `seedlings`, `planted_at` and an optional `note`. |

A list takes `from` and a `limit` of 1 to 200, which is 50 by default, and returns `items` and `next`. Records are
listed latest first. An error has `error` and `message`. A write that repeats an `Idempotency-Key` header within
30 days is saved once, and after that it counts as a new write.

### Entering records

A survey, a felling, a cut or a planting must say when it happened, as in `"2026-11-20T10:00:00+03:00"`, between
the year 2000 and now. Send `"now"` only for what has just happened, and never for a record that's copied from
paper.

Officers should count every standing tree, sold or not, since the service takes the sold ones off the survey's
`estimated` trees. They should enter each living seedling as a trunk of 0.1 cm, since a survey replaces the plantings
before it, and leave the owner's plantings out of `new_saplings_per_ha`.

### Reading the answers

In the allowance reply, `standing` leaves out the `seedlings`, and the trees that are sold but not cut, which are
in `sold_standing`. All of the `allowance` can be cut together, and `poles` and `sawlogs` are its totals. It takes
the largest trees first, so `if_cut_alone` gives the most of each class if no other is cut. `shortfall` says where
the reserve is missed even with no cutting, which stops all sales.

A refusal's `reason` names a class, its trees and the first year with a shortage, with the code `below_reserve` or
`too_few_trees`. `shortfall_without_sale` is the allowance reply's `shortfall`. `possible_in_year` and
`possible_from` promise when the sale would first be accepted if nothing else is cut or planted. They're null if
that isn't within 50 years, or if the survey would be too old by then. `forecast_in_year` and `forecast_from`
ignore the survey's age, so a forecast with no promise needs a new survey first, which may change the day. All
four are null for an allowed sale. `seedlings_needed` is 0 if none are needed, and null if 1,000,000 wouldn't do.

Sales, test offers, the allowance and the projection get 409 with the first of these errors that applies:
- `no_survey` means that an officer has to survey the woodlot first.
- `clock_behind` means that the server's clock is wrong, or was when a record was entered. Put the clock right,
  or withdraw the record that's dated in the future. If that's a cut, send it again instead.
- `survey_too_old` means that the newest survey has reached the woodlot's `max_survey_years`. That limit is 1 to
  50, or null for none, which is the default. The allowance reply's `survey_due` is the anniversary on which this
  begins. A newer survey or a higher limit ends it. Surveys, fellings, cuts and plantings are taken meanwhile.

### How it estimates

The plots' counts are pooled and scaled to the woodlot's area. On each anniversary, each class keeps its
`survival` share. Of those, `growth_cm` divided by the class's width move up a class, and then the new saplings
arrive. Every step rounds down, to a millionth of a tree.

A sale or a felling since the survey is subtracted in its growth year, whether or not the sale is cut. The year's
sales come off first, then its felled saplings, and then its felled poles and sawlogs. Where a class has too few,
the excess comes off the smaller classes and then the larger ones, nearest first. But an excess of felled saplings
is dropped, and an offer needs its trees in the classes that it names. An earlier sale comes off the survey's
count before anything else, unless it was cut before the survey, and its excess tries the larger classes first.

A planting since the survey is added in its growth year, and no sale or felling takes its seedlings. They have the
saplings' `survival`, and become saplings on the first anniversary by which the saplings' `growth_cm` adds up to
10 cm. With no growth they stay seedlings. Where a reason or a shortfall names saplings, its `trees` includes them.

### Running the server

It listens on `HOST` and `PORT`, which default to 127.0.0.1 and 8080, and keeps its data in the folder `DATA`, which
defaults to data. To serve it under a domain name, list that in `HOSTS`, and put a TLS proxy in front.

To replace an admin, start the server with a new `ADMIN_NAME` and `ADMIN_PASSWORD`. A name that a member has, or
that an admin had before, changes nothing. The new admin sends `DELETE /officers/:name` to make the old one an
ordinary owner, or `PUT` to make them a plain officer. That applies from their next request, and their woodlots and
surveys stay. Admins get 403 `is_admin` if they try this on themselves or on a later admin.
