// Growth years. Year 0 begins on the day of the survey, and each later one on its anniversary, so
// a woodlot that was surveyed in December doesn't gain a year's growth in January.
import time { Date }

// Tanzania is three hours ahead of UTC all year.
fn local_date(moment: Moment) -> Date { time.date(moment + 3h) }

pub fn year_start(measured_at: Moment, year: Int) -> Date {
  local_date(measured_at).plus_months(12 * year) else panic("projections end before the year 9999")
}

// A moment before the survey is in year 0. The present can be one, if the clock is set back.
pub fn growth_year(measured_at: Moment, moment: Moment) -> Size {
  date = local_date(moment)
  year = date.year - local_date(measured_at).year
  if year <= 0 { 0 } else if date < year_start(measured_at, year) { year - 1 } else { year }
}
