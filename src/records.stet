// Dates and finds a woodlot's records, which are its surveys, removals and plantings.
//
// "Now" is the clock's time, unless the clock has been set back. A new record then follows those
// that were already entered:
// - A felling or a cut follows all of them.
// - So does a planting, except for a cut in a later growth year.
// - A sale follows only the newest survey.
// - A survey follows the newest survey, and is refused if another record is later still.
import error
import time
import server/store
import ./access { Found, Viewer }
import ./calendar { anniversaries, date_in_tanzania, growth_year, local_date, years_go_forward }
import ./ledger { is_of, opened, position_of }
import ./state { RecordKey, State, WoodlotKey }

// When a record's sender says that it happened. There's no default, since most are entered late.
pub type When = now | at(Moment)

pub When is Shown {
  fn text(self) -> Text {
    if self is :at(moment) { "{moment}" } else { "now" }
  }
}

pub When is FromText {
  misfit = `must be "now", or a date and time such as 2026-11-20T10:00:00+03:00`
  fn read(text: Str) -> When? {
    if text == "now" { :now } else { :at(try time.parse(text)) }
  }
}

// How far the clock may be behind a woodlot's newest survey. This covers a wrong time zone.
pub const longest_setback = 24h

// There's no telling whether the clock is wrong now, or was when the record was entered.
pub fn clock_behind() -> error.Error {
  error.conflict(
    "the server's clock is behind, or a record is dated in the future and must be withdrawn",
    code: "clock_behind",
  )
}

fn is_too_early(moment: Moment) -> Bool { local_date(moment).year < 2000 }

// A mistyped year would be costly: a survey in the future would hide every felling until then, and
// an ancient one would grow for ages.
fn past_time(given: Moment, now: Moment) -> Moment {
  if given > now or is_too_early(given) {
    fail error.bad_request("the time must be between the year 2000 and now", code: "bad_time")
  }

  given
}

// Whether one of the woodlot's records in this table is dated at this moment.
spec fn is_date_in<T: Copy + Owned, By: store.Indexes<RecordKey, T>>(
  records: store.Table<RecordKey, T, store.InMemory, By>,
  lot: WoodlotKey,
  moment: Moment,
) -> Bool {
  any key: RecordKey {
    is_of(key, lot) and records.row(key) is not none and key.2 == moment
  }
}

spec fn is_survey_time(state: State, lot: WoodlotKey, moment: Moment) -> Bool {
  is_date_in(state.surveys, lot, moment)
}

spec fn is_planting_time(state: State, lot: WoodlotKey, moment: Moment) -> Bool {
  is_date_in(state.plantings, lot, moment)
}

spec fn is_record_date(state: State, lot: WoodlotKey, moment: Moment) -> Bool {
  is_survey_time(state, lot, moment)
    or is_date_in(state.removals, lot, moment)
    or is_planting_time(state, lot, moment)
}

// Whether any of the woodlot's trees were sold or felled at this moment, in a removal other than
// `except`.
spec fn is_removal_time(state: State, lot: WoodlotKey, moment: Moment, except: RecordKey?) -> Bool {
  any key: RecordKey {
    is_of(key, lot)
      and key != except
      and state.removals.row(key) is some(stored)
      and (key.2 == moment or opened(stored).cut == :at(moment))
  }
}

// Whether this is any record's date, or the time of a cut other than `except`'s.
spec fn is_record_time(state: State, lot: WoodlotKey, moment: Moment, except: RecordKey?) -> Bool {
  is_record_date(state, lot, moment) or is_removal_time(state, lot, moment, except)
}

// A record's date is the time in its key, so a sale's is when it was sold.
fn latest_date_in<T: Copy + Owned, By: store.Indexes<RecordKey, T>>(
  records: store.Table<RecordKey, T, store.InMemory, By>,
  lot: WoodlotKey,
) -> Moment? {
  claim if result is some(last) { is_date_in(records, lot, last) }
  claim every moment: Moment {
    if is_date_in(records, lot, moment) { result is some(last) and moment <= last }
  }

  [key] = records.all().under(lot).reversed().limit(1).keys() else return none
  key.2
}

// The latest time in the woodlot's removals other than `except`, counting their cuts too.
fn latest_with_cuts(state: State, viewer: Viewer, lot: WoodlotKey, except: RecordKey?) -> Moment? {
  claim if result is some(last) { is_removal_time(state, lot, last, except) }
  claim every moment: Moment {
    if is_removal_time(state, lot, moment, except) { result is some(last) and moment <= last }
  }

  last_two = last_two_removals(state, lot)
  key = try last_two.get(if last_two.first() == except { 1 } else { 0 })
  if key == except { panic("the index has each removal once") }
  stored = state.removals.get(key) else panic("an index has only the table's rows")
  removal = viewer.read(stored) else panic("whoever sees a woodlot sees its removals")
  removal.last_time(key.2)
}

// They're in the order of their `last_time`, with the latest first.
fn last_two_removals(state: State, lot: WoodlotKey) -> List<RecordKey> {
  claim every key in result { is_of(key, lot) }
  claim every other: RecordKey {
    if is_of(other, lot) and state.removals.row(other) is not none {
      result.size > 0 and is_no_later(state, other, result[0])
    }
  }

  claim every other: RecordKey {
    if is_of(other, lot) and state.removals.row(other) is not none and result.first() != other {
      result.size > 1 and is_no_later(state, other, result[1])
    }
  }

  keys = state.removals.all_by(it => it.last_time).under(lot).reversed().limit(2).keys()
  prove every other: RecordKey {
    if is_of(other, lot) and state.removals.row(other) is some(row) {
      state.removals
          .rows_with(it => it.last_time, (lot.0, lot.1, opened(row).last_time(other.2)))
          .get(other)
        is not none
    }
  }

  keys
}

spec fn is_no_later(state: State, one: RecordKey, other: RecordKey) -> Bool {
  state.removals.row(one) is some(first)
    and state.removals.row(other) is some(second)
    and opened(first).last_time(one.2) <= opened(second).last_time(other.2)
}

// The latest date of each kind of record in a woodlot. `with_cuts` is like `removal`, but counts
// the times that sales were cut as well.
data Latest { survey: Moment?, planting: Moment?, removal: Moment?, with_cuts: Moment? }

fn Latest.new(state: State, viewer: Viewer, lot: WoodlotKey, except: RecordKey? = none) -> Latest {
  Latest {
    survey: latest_date_in(state.surveys, lot),
    planting: latest_date_in(state.plantings, lot),
    removal: latest_date_in(state.removals, lot),
    with_cuts: latest_with_cuts(state, viewer, lot, except),
  }
}

fn Latest.after_dates(self, now: Moment) -> Moment {
  max(now, later_of(@survey, later_of(@removal, @planting)) else now)
}

fn Latest.after_dates_and_cuts(self, now: Moment) -> Moment {
  max(@after_dates(now), @with_cuts else now)
}

// Whether a removal or a cut is in a later growth year than the clock.
fn Latest.is_a_year_ahead(self, now: Moment) -> Bool {
  (@survey, @with_cuts) is (some(measured_at), some(last))
    and growth_year(measured_at, last) > growth_year(measured_at, now)
}

// The time to save for a felling.
pub fn felling_time(
  state: State,
  viewer: Viewer,
  lot: WoodlotKey,
  given: When,
  now: Moment,
) -> Moment {
  claim if given is :at(moment) and succeeds { result == moment and moment <= now }

  // Even if the clock has been set back, it comes no earlier than the records already entered.
  // Otherwise it wouldn't be subtracted, or would be in a year when its trees were smaller.
  claim if given is :now {
    succeeds and result >= now and every moment: Moment {
      if is_record_time(state, lot, moment, except: none) { moment <= result }
    }
  }

  claim if succeeds and result > now { is_record_time(state, lot, result, except: none) }

  if given is :at(moment) { return past_time(moment, now) }
  Latest(state, viewer, lot).after_dates_and_cuts(now)
}

// The time to save for the cutting of a sale. It's dated as a felling is, but doesn't follow the
// sale's own earlier cut, which it corrects.
pub fn cut_time(state: State, viewer: Viewer, sale: RecordKey, given: When, now: Moment) -> Moment {
  claim if given is :at(moment) and succeeds { result == moment and moment <= now }
  claim if given is :now {
    succeeds and result >= now and every moment: Moment {
      if is_record_time(state, (sale.0, sale.1), moment, except: sale) { moment <= result }
    }
  }

  claim if succeeds and result > now {
    is_record_time(state, (sale.0, sale.1), result, except: sale)
  }

  if given is :at(moment) { return past_time(moment, now) }
  Latest(state, viewer, (sale.0, sale.1), except: sale).after_dates_and_cuts(now)
}

// The time to save for a sale, which has to count against the survey that allowed it.
pub fn sale_time(measured_at: Moment, now: Moment) -> Moment {
  claim result >= measured_at
  claim anniversaries(measured_at, result) == anniversaries(measured_at, now)

  max(now, measured_at)
}

// The time to save for a planting.
pub fn planting_time(
  state: State,
  viewer: Viewer,
  lot: WoodlotKey,
  given: When,
  now: Moment,
) -> Moment {
  claim if given is :at(moment) and succeeds { result == moment and moment <= now }
  claim if given is :now {
    succeeds and result >= now and every moment: Moment {
      if is_record_date(state, lot, moment) { moment <= result }
    }
  }

  claim if succeeds and result > now { is_record_time(state, lot, result, except: none) }

  // Whatever the clock says, it's added to the present estimate, in this growth year.
  claim if given is :now and succeeds and position_of(state, lot, now) is some(position) {
    result >= position.measured_at
      and anniversaries(position.measured_at, result) == position.growth_year
  }

  if given is :at(moment) { return past_time(moment, now) }
  latest = Latest(state, viewer, lot)

  // A cut may be dated in a later growth year while the woodlot has an estimate. A planting that
  // followed it there would stop the sale that it was made for.
  planted_at = if latest.is_a_year_ahead(now) {
    latest.after_dates(now)
  } else {
    latest.after_dates_and_cuts(now)
  }

  spec measured_at = latest.survey else now
  prove if position_of(state, lot, now) is some(position) { latest.survey == position.measured_at }
  proof years_go_forward(measured_at, now, planted_at)
  prove every key: RecordKey {
    if is_of(key, lot)
        and (state.removals.row(key) is not none or state.plantings.row(key) is not none) {
      position_of(state, lot, now) is none
        or anniversaries(measured_at, key.2) <= anniversaries(measured_at, now)
    }
  } by {
    ledger.no_record_is_ahead(state, lot, now, key)
  }

  planted_at
}

// The time to save for a survey.
pub fn survey_time(
  state: State,
  viewer: Viewer,
  lot: WoodlotKey,
  given: When,
  now: Moment,
) -> Moment {
  claim if given is :at(moment) and succeeds { result == moment and moment <= now }

  // Whatever the clock says, it replaces the surveys already entered, and none of the trees that
  // are already recorded as down is subtracted from it. Nor are those already planted added to it.
  claim if given is :now and succeeds {
    now <= result <= now + 24h and every moment: Moment {
      (not is_survey_time(state, lot, moment) or moment <= result)
        and (not is_removal_time(state, lot, moment, except: none) or moment < result)
        and (not is_planting_time(state, lot, moment) or moment < result)
    }
  }

  // With a sound clock, it's never refused.
  claim if given is :now and date_in_tanzania(now).year >= 2000 and every moment: Moment {
    if is_record_time(state, lot, moment, except: none) { moment < now }
  } {
    succeeds and result == now
  }

  if given is :at(moment) { return past_time(moment, now) }
  latest = Latest(state, viewer, lot)
  var moment = max(now, latest.survey else now)
  if later_of(latest.with_cuts, latest.planting) is some(last) {
    if last == moment { moment += 1ms }  // A tie would be subtracted, or added.

    // To follow a record that's dated ahead would hide the trees that are felled until then.
    if last >= moment { fail clock_behind() }
  }

  if moment > now + longest_setback or is_too_early(moment) { fail clock_behind() }
  moment
}

fn later_of(first: Moment?, second: Moment?) -> Moment? {
  if (first, second) is (some(one), some(other)) { max(one, other) } else { first else second }
}

// Fails with 404 if the woodlot has no record with this id.
pub fn key_of<T: Copy + Owned, By: store.Indexes<RecordKey, T>>(
  records: store.Table<RecordKey, T, store.InMemory, By>,
  found: Found,
  id: Str,
) -> RecordKey {
  keys = records.all().under(found.key()).keys()
  keys.first_where(key => key.3 == id) else fail error.not_found()
}
