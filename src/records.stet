// A woodlot's dated records, which are its surveys, fellings, sales and plantings.
import error
import time
import server/store
import ./access { Found, Viewer }
import ./calendar { anniversaries, date_in_tanzania, growth_year, local_date, years_go_forward }
import ./ledger { is_of, opened, position_of }
import ./state { RecordKey, State, WoodlotKey }

// When a record's sender says that it happened. There's no default, since most are entered late.
pub type When = now | at(Moment)

pub When is Shown {
  fn text(self) -> Text {
    if self is :at(moment) { "{moment}" } else { "now" }
  }
}

pub When is FromText {
  misfit = `must be "now", or a date and time such as 2026-11-20T10:00:00+03:00`
  fn read(text: Str) -> When? {
    if text == "now" { :now } else { :at(try time.parse(text)) }
  }
}

// How far the clock may be behind a woodlot's newest survey. This covers a wrong time zone.
pub const longest_setback = 24h

// There's no telling whether the clock is wrong now, or was when the record was entered.
pub fn clock_behind() -> error.Error {
  error.conflict(
    "the server's clock is behind, or a record is dated in the future and must be withdrawn",
    code: "clock_behind",
  )
}

fn is_too_early(moment: Moment) -> Bool { local_date(moment).year < 2000 }

// A mistyped year would be costly: a survey in the future would hide every felling until then, and
// an ancient one would grow for ages.
fn past_time(given: Moment, now: Moment) -> Moment {
  if given > now or is_too_early(given) {
    fail error.bad_request("the time must be between the year 2000 and now", code: "bad_time")
  }

  given
}

// Whether one of the woodlot's records in this table is dated at this moment.
spec fn is_date_in<T: Copy + Owned, By: store.Indexes<RecordKey, T>>(
  records: store.Table<RecordKey, T, store.InMemory, By>,
  lot: WoodlotKey,
  moment: Moment,
) -> Bool {
  any key: RecordKey {
    is_of(key, lot) and records.row(key) is not none and key.2 == moment
  }
}

spec fn is_survey_time(state: State, lot: WoodlotKey, moment: Moment) -> Bool {
  is_date_in(state.surveys, lot, moment)
}

spec fn is_planting_time(state: State, lot: WoodlotKey, moment: Moment) -> Bool {
  is_date_in(state.plantings, lot, moment)
}

// Whether any of the woodlot's trees were sold or felled at this moment.
spec fn is_removal_time(state: State, lot: WoodlotKey, moment: Moment) -> Bool {
  any key: RecordKey {
    is_of(key, lot)
      and state.removals.row(key) is some(stored)
      and (key.2 == moment or opened(stored).cut == :at(moment))
  }
}

spec fn is_record_time(state: State, lot: WoodlotKey, moment: Moment) -> Bool {
  is_survey_time(state, lot, moment)
    or is_removal_time(state, lot, moment)
    or is_planting_time(state, lot, moment)
}

fn latest_in<T: Copy + Owned, By: store.Indexes<RecordKey, T>>(
  records: store.Table<RecordKey, T, store.InMemory, By>,
  lot: WoodlotKey,
) -> Moment? {
  claim if result is some(last) { is_date_in(records, lot, last) }
  claim every moment: Moment {
    if is_date_in(records, lot, moment) { result is some(last) and moment <= last }
  }

  [key] = records.all().under(lot).reversed().limit(1).keys() else return none
  key.2
}

fn latest_survey(state: State, lot: WoodlotKey) -> Moment? {
  claim if result is some(last) { is_survey_time(state, lot, last) }
  claim every moment: Moment {
    if is_survey_time(state, lot, moment) { result is some(last) and moment <= last }
  }

  latest_in(state.surveys, lot)
}

fn latest_removal(state: State, viewer: Viewer, lot: WoodlotKey) -> Moment? {
  claim if result is some(last) { is_removal_time(state, lot, last) }
  claim every moment: Moment {
    if is_removal_time(state, lot, moment) { result is some(last) and moment <= last }
  }

  keys = state.removals.all_by(it => it.last_time).under(lot).reversed().limit(1).keys()
  [key] = keys else return none
  stored = state.removals.get(key) else panic("an index has only the table's rows")
  removal = viewer.read(stored) else panic("whoever sees a woodlot sees its removals")
  prove is_of(key, lot)
  prove every other: RecordKey {
    if is_of(other, lot) and state.removals.row(other) is some(row) {
      state.removals
          .rows_with(it => it.last_time, (lot.0, lot.1, opened(row).last_time(other.2)))
          .get(other)
        is not none
    }
  }

  prove every other: RecordKey {
    if is_of(other, lot) and state.removals.row(other) is some(row) {
      opened(row).last_time(other.2) <= removal.last_time(key.2)
    }
  }

  removal.last_time(key.2)
}

// The time to save for a felling, or for the cutting of a sale.
pub fn felling_time(
  state: State,
  viewer: Viewer,
  lot: WoodlotKey,
  given: When,
  now: Moment,
) -> Moment {
  claim if given is :at(moment) and succeeds { result == moment and moment <= now }

  // Even if the clock has been set back, it comes no earlier than the records already entered.
  // Otherwise it wouldn't be subtracted, or would be in a year when its trees were smaller.
  claim if given is :now {
    succeeds and result >= now and every moment: Moment {
      if is_record_time(state, lot, moment) { moment <= result }
    }
  }

  claim if succeeds and result > now { is_record_time(state, lot, result) }

  if given is :at(moment) { return past_time(moment, now) }
  last_removed = latest_removal(state, viewer, lot) else now
  max(after_surveys_and_plantings(state, lot, now), last_removed)
}

fn after_surveys_and_plantings(state: State, lot: WoodlotKey, now: Moment) -> Moment {
  max(now, max(latest_survey(state, lot) else now, latest_in(state.plantings, lot) else now))
}

// The time to save for a planting, which is nearly always the same as for a felling.
pub fn planting_time(
  state: State,
  viewer: Viewer,
  lot: WoodlotKey,
  given: When,
  now: Moment,
) -> Moment {
  claim if given is :at(moment) and succeeds { result == moment and moment <= now }
  claim if given is :now {
    succeeds and result >= now and every moment: Moment {
      if is_survey_time(state, lot, moment)
          or is_planting_time(state, lot, moment)
          or is_date_in(state.removals, lot, moment) {
        moment <= result
      }
    }
  }

  claim if succeeds and result > now { is_record_time(state, lot, result) }

  // Whatever the clock says, it's added to the present estimate, in this growth year.
  claim if given is :now and succeeds and position_of(state, lot, now) is some(position) {
    result >= position.measured_at
      and anniversaries(position.measured_at, result) == position.growth_year
  }

  moment = felling_time(state, viewer, lot, given, now)
  measured_at = latest_survey(state, lot) else return moment
  prove if position_of(state, lot, now) is some(position) { position.measured_at == measured_at }
  if growth_year(measured_at, moment) <= growth_year(measured_at, now) { return moment }

  // A cut may be dated in a later growth year while the woodlot has an estimate. A planting that
  // followed it there would stop the sale that it was made for.
  last = max(after_surveys_and_plantings(state, lot, now), latest_in(state.removals, lot) else now)
  proof years_go_forward(measured_at, now, last)
  prove every key: RecordKey {
    if is_of(key, lot)
        and (state.removals.row(key) is not none or state.plantings.row(key) is not none) {
      position_of(state, lot, now) is none
        or anniversaries(measured_at, key.2) <= anniversaries(measured_at, now)
    }
  } by {
    ledger.no_record_is_ahead(state, lot, now, key)
  }

  last
}

// The time to save for a survey.
pub fn survey_time(
  state: State,
  viewer: Viewer,
  lot: WoodlotKey,
  given: When,
  now: Moment,
) -> Moment {
  claim if given is :at(moment) and succeeds { result == moment and moment <= now }

  // Whatever the clock says, it replaces the surveys already entered, and none of the trees that
  // are already recorded as down is subtracted from it. Nor are those already planted added to it.
  claim if given is :now and succeeds {
    now <= result <= now + 24h and every moment: Moment {
      (not is_survey_time(state, lot, moment) or moment <= result)
        and (not is_removal_time(state, lot, moment) or moment < result)
        and (not is_planting_time(state, lot, moment) or moment < result)
    }
  }

  // With a sound clock, it's never refused.
  claim if given is :now and date_in_tanzania(now).year >= 2000 and every moment: Moment {
    if is_record_time(state, lot, moment) { moment < now }
  } {
    succeeds and result == now
  }

  if given is :at(moment) { return past_time(moment, now) }
  var moment = max(now, latest_survey(state, lot) else now)
  if later_of(latest_removal(state, viewer, lot), latest_in(state.plantings, lot)) is some(last) {
    if last == moment { moment += 1ms }  // A tie would be subtracted, or added.

    // To follow a record that's dated ahead would hide the trees that are felled until then.
    if last >= moment { fail clock_behind() }
  }

  if moment > now + longest_setback or is_too_early(moment) { fail clock_behind() }
  moment
}

fn later_of(first: Moment?, second: Moment?) -> Moment? {
  if (first, second) is (some(one), some(other)) { max(one, other) } else { first else second }
}

// Fails with 404 if the woodlot has no record with this id.
pub fn key_of<T: Copy + Owned, By: store.Indexes<RecordKey, T>>(
  records: store.Table<RecordKey, T, store.InMemory, By>,
  found: Found,
  id: Str,
) -> RecordKey {
  keys = records.all().under(found.key()).keys()
  keys.first_where(key => key.3 == id) else fail error.not_found()
}
