import ./examples { moment }

test "a growth year begins at local midnight on the survey's anniversary" {
  measured_at = moment("2026-12-30T15:00:00+03:00")
  expect growth_year(measured_at, moment("2025-01-01T00:00:00+03:00")) == 0
  expect growth_year(measured_at, moment("2027-01-01T00:00:00+03:00")) == 0
  expect growth_year(measured_at, moment("2027-12-29T23:59:59+03:00")) == 0
  expect growth_year(measured_at, moment("2027-12-30T00:00:00+03:00")) == 1
}

test "each year begins on the day that is reported, even after a survey on a leap day" {
  (measured_at, year) = (moment("2024-02-29T01:00:00+03:00"), each(1..9))
  midnight = year_start(measured_at, year).start_of_day() - 3h
  expect growth_year(measured_at, midnight) == year
  expect growth_year(measured_at, midnight - 1ms) == year - 1
}
