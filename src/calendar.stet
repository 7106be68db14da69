// Growth years. Year 0 begins on the day of the survey, and each later one on its anniversary, so
// a woodlot that was surveyed in December doesn't gain a year's growth in January.
import time { Date }

// Tanzania is three hours ahead of UTC all year.
pub fn local_date(moment: Moment) -> Date { time.date(moment + 3h) }

pub spec fn date_in_tanzania(moment: Moment) -> Date { time.date_of(moment + 3h) }

// Whether the date is this many years after the survey's. In a common year, the anniversary of
// 29 February is the 28th.
pub spec fn is_anniversary(date: Date, measured_at: Moment, years: Int) -> Bool {
  surveyed = date_in_tanzania(measured_at)
  date.year == surveyed.year + years
    and date.month == surveyed.month
    and date.day == min(surveyed.day, time.month_length(date.year, date.month))
}

// How many of the survey's anniversaries have come by this moment.
pub spec fn anniversaries(measured_at: Moment, moment: Moment) -> Int {
  opaque

  claim 0 <= result <= 9999

  (surveyed, today) = (date_in_tanzania(measured_at), date_in_tanzania(moment))
  day = min(surveyed.day, time.month_length(today.year, surveyed.month))
  has_come = today.month > surveyed.month or (today.month == surveyed.month and today.day >= day)
  max(today.year - surveyed.year - (if has_come { 0 } else { 1 }), 0)
}

pub fn year_start(measured_at: Moment, year: Int) -> Date {
  claim is_anniversary(result, measured_at, year)

  local_date(measured_at).plus_months(12 * year) else panic("projections end before the year 9999")
}

// A moment before the survey is in year 0. The present can be one, if the clock is set back.
pub fn growth_year(measured_at: Moment, moment: Moment) -> Size {
  claim result == anniversaries(measured_at, moment)

  date = local_date(moment)
  year = date.year - local_date(measured_at).year
  if year <= 0 { 0 } else if date < year_start(measured_at, year) { year - 1 } else { year }
}

// A year's growth is counted from the very day that's reported for it, and not a day sooner.
pub proof fn year_begins_on_anniversary(measured_at: Moment, year: Int, day: Date, moment: Moment) {
  require year >= 1 and is_anniversary(day, measured_at, year)

  claim (anniversaries(measured_at, moment) >= year) == (date_in_tanzania(moment) >= day)
}

pub proof fn years_go_forward(measured_at: Moment, earlier: Moment, later: Moment) {
  require earlier <= later

  claim anniversaries(measured_at, earlier) <= anniversaries(measured_at, later)
  claim anniversaries(measured_at, measured_at) == 0
}
