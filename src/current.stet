// Gathers a woodlot's stored rows into its outlook for this year.
import error
import json { Json }
import time { Date }
import server/http { Request, SignedIn }
import server/private_rows { Private }
import server/store
import ./access { Found, Viewer }
import ./calendar { is_anniversary }
import ./estimate { Baseline, Removed, Planted, still_standing }
import ./growth { Growth }
import ./harvest { Outlook, Refusal, Shortfall }
import ./ledger {
  removals_of, is_newest_survey, is_of, opened, plantings_of, Position, position_of,
}
import ./model { exact, whole }
import ./records
import ./sizes { SizeClass, Trees }
import ./state { database, RecordKey, State, Survey, SurveyYears, WoodlotKey }

// There's none for a survey that's too old, so no route can answer from one.
pub data Current {
  survey_id: Text,
  measured_at: Moment,
  growth_year: Int,
  max_survey_years: SurveyYears?,
  outlook: Outlook,
  sold_standing: Trees,
} where not is_too_old(growth_year, max_survey_years)

pub spec fn Current.position(self) -> Position {
  Position {
    survey_id: @survey_id,
    measured_at: @measured_at,
    growth_year: @growth_year,
    max_survey_years: @max_survey_years,
    standing: exact(@outlook.stand),
    seedlings: @outlook.seedlings,
    growth: @outlook.growth,
    reserve: @outlook.reserve,
  }
}

fn newest_survey(state: State, lot: WoodlotKey) -> (RecordKey, Private<Survey>)? {
  claim if result is some((key, stored)) {
    is_newest_survey(state, lot, key) and identical(state.surveys.row(key), some(stored))
  }

  claim if result is none {
    every key: RecordKey { not is_of(key, lot) or state.surveys.row(key) is none }
  }

  state.surveys.all().under(lot).reversed().limit(1).to_list().pop()
}

// All of the woodlot's records in one table, in order.
fn read_all<T: Copy + Owned, By: store.Indexes<RecordKey, Private<T>>, R: Copy + Owned>(
  rows: store.Table<RecordKey, Private<T>, store.InMemory, By>,
  viewer: Viewer,
  lot: WoodlotKey,
  convert: pure fn(RecordKey, T) -> R,
) -> List<R> {
  claim result == rows.entries()
    .filter(((key, _)) => is_of(key, lot))
    .map(((key, stored)) => convert(key, opened(stored)))

  var found = List<R>()
  spec var seen: [(RecordKey, Private<T>)] = []
  for row in rows.all().under(lot) {
    invariant found == seen.map(((key, stored)) => convert(key, opened(stored)))
    invariant seen.strictly_sorted((a, b) => a.0 < b.0)
    invariant every (key, stored) in seen {
      is_of(key, lot) and identical(rows.row(key), some(stored))
    }

    invariant every (key, _) in seen {
      every left: RecordKey {
        if _rest.rows_left().has(left) { key < left }
      }
    }

    invariant every key: RecordKey {
      if is_of(key, lot) and rows.row(key) is not none {
        _rest.rows_left().has(key) or seen.any(each => each.0 == key)
      }
    }

    (key, stored) = (row.key(), row.value())
    record = viewer.read(stored) else panic("whoever sees a woodlot sees its records")
    found.push(convert(key, record))
    spec seen = seen + [(key, stored)]
  }

  // The walk gives the same rows as the table has for this woodlot, and both are in key order.
  spec own = rows.entries().filter(((key, _)) => is_of(key, lot))
  prove every row in seen {
    any other in own { identical(row, other) }
  }

  prove every row in own {
    any other in seen { identical(row, other) }
  }

  prove identical(seen, own) by { same_members_sorted(seen, own, (a, b) => a.0 < b.0) }

  found
}

fn all_removals(state: State, viewer: Viewer, lot: WoodlotKey) -> List<Removed> {
  claim result == removals_of(state, lot)

  read_all(state.removals, viewer, lot, (key, removal) => Removed {
    at: key.2,
    trees: removal.trees,
    kind: removal.kind(),
    cut_at: removal.felled_at(key.2),
  })
}

fn all_plantings(state: State, viewer: Viewer, lot: WoodlotKey) -> List<Planted> {
  claim result == plantings_of(state, lot)

  read_all(state.plantings, viewer, lot, (key, planting) => Planted {
    at: key.2,
    seedlings: planting.seedlings,
  })
}

// Fails with 409 if the woodlot hasn't been surveyed, the clock is too far behind its records, or
// its survey is too old, in that order.
pub fn Current.load(state: State, viewer: Viewer, found: Found, now: Moment) -> Current {
  proved require found.is_in(state)

  claim if succeeds {
    position_of(state, found.key(), now) == some(result.position())
  }

  claim if succeeds {
    whole(result.sold_standing) == still_standing(removals_of(state, found.key()))
  }

  // A survey that's dated in the future hides the fellings until then.
  claim if succeeds { result.measured_at <= now + 24h }

  claim succeeds
    == (position_of(state, found.key(), now) is some(position) and not position.is_too_old())

  ((_, _, measured_at, survey_id), stored) = newest_survey(state, found.key())
    else fail error.conflict("a field officer has to survey this woodlot first", code: "no_survey")

  if measured_at > now + records.longest_setback { fail records.clock_behind() }

  survey = viewer.read(stored) else panic("whoever sees a woodlot sees its surveys")
  removals = all_removals(state, viewer, found.key())
  growth = Growth(survey.rates, survey.new_saplings_per_ha, survey.sample.area_ha)
  baseline = Baseline { measured_at, stand: survey.stand, growth }
  (stand, seedlings) = baseline.stand_at(removals, all_plantings(state, viewer, found.key()), now)
    else fail records.clock_behind()

  growth_year = calendar.growth_year(measured_at, now)
  max_survey_years = found.woodlot.max_survey_years
  if max_survey_years is some(limit) and is_too_old(growth_year, limit) {
    fail survey_too_old(calendar.year_start(measured_at, limit))
  }

  Current {
    survey_id,
    measured_at,
    growth_year,
    max_survey_years,
    outlook: Outlook { stand, seedlings, growth, reserve: found.woodlot.reserve },
    sold_standing: estimate.sold_standing(removals),
  }
}

// Growth year N begins on the survey's Nth anniversary.
fn is_too_old(growth_year: Int, max_survey_years: SurveyYears?) -> Bool {
  max_survey_years is some(limit) and growth_year >= limit
}

fn survey_too_old(due: Date) -> error.Error {
  // An error's sentence can hold numbers, but not a Date or padded text.
  Date { year, month, day } = due
  date: error.Sentence = "{year}-{month / 10}{month % 10}-{day / 10}{day % 10}"
  error.conflict(
    "the newest survey became too old on {date}, so ask a field officer for a new survey",
    code: "survey_too_old",
  )
}

pub fn Current.read(caller: SignedIn<Text>, request: Request, id: Str) -> Current {
  now = Clock.now()
  database.read(request, state => {
    viewer = access.viewer_for(caller)
    Current.load(state, viewer, viewer.find(state, id), now)
  })
}

pub fn Current.year_start(self, years_ahead: Int) -> Date {
  calendar.year_start(@measured_at, @growth_year + years_ahead)
}

// Whether this is the anniversary that the owner's limit names. It's none just when there's no
// limit.
pub spec fn Current.is_due_on(self, day: Date?) -> Bool {
  limit = @max_survey_years else return day is none
  day is some(due) and is_anniversary(due, @measured_at, limit)
}

// The day on which the survey becomes too old, if the owner has set a limit.
pub fn Current.survey_due(self) -> Date? {
  calendar.year_start(@measured_at, try @max_survey_years)
}

pub fn Current.is_too_old_in(self, years_ahead: Int) -> Bool {
  is_too_old(@growth_year + years_ahead, @max_survey_years)
}

// A refusal as it's sent: `class` has only `trees` in the growth year that begins on `year_from`.
// Saplings include seedlings here.
pub data Reason { code: Text, class: SizeClass, year_from: Date, trees: Int }
pub Reason is Json

// Whether there's a reason just when these trees may not be sold, and all that it says is true.
pub spec fn Current.explains(self, reason: Reason?, cut: Trees) -> Bool {
  given = reason else return @outlook.allows(cut)
  not @outlook.allows(cut) and any refusal: Refusal {
    @outlook.is_reason(refusal, cut) and match refusal {
      :too_few_trees(short) => given.code == "too_few_trees" and @reports(given, short)
      :below_reserve(short) => given.code == "below_reserve" and @reports(given, short)
    }
  }
}

spec fn Current.reports(self, reason: Reason, shortfall: Shortfall) -> Bool {
  reason.class == shortfall.class
    and reason.trees == shortfall.trees
    and is_anniversary(reason.year_from, @measured_at, @growth_year + shortfall.years_ahead)
}

// Returns none if these trees may be sold.
pub fn Current.reason_against(self, cut: Trees) -> Reason? {
  claim @explains(result, cut)

  (code, shortfall) = match try @outlook.refusal(cut) {
    :too_few_trees(short) => ("too_few_trees", short)
    :below_reserve(short) => ("below_reserve", short)
  }

  Reason {
    code,
    class: shortfall.class,
    year_from: @year_start(shortfall.years_ahead),
    trees: shortfall.trees,
  }
}
