// A woodlot's dated records, which are its surveys and fellings.
import error
import time
import ./access { Found }
import ./calendar { date_in_tanzania, local_date }
import ./ledger { is_of }
import ./state { RecordKey, Records, State, WoodlotKey }

// When a record's sender says that it happened. There's no default, since most are entered late.
pub type When = now | at(Moment)

pub When is Shown {
  fn text(self) -> Text {
    if self is :at(moment) { "{moment}" } else { "now" }
  }
}

pub When is FromText {
  misfit = `must be "now", or a date and time such as 2026-11-20T10:00:00+03:00`
  fn read(text: Str) -> When? {
    if text == "now" { :now } else { :at(try time.parse(text)) }
  }
}

// How far the clock may be behind a woodlot's newest survey. This covers a wrong time zone.
pub const longest_setback = 24h

// There's no telling whether the clock is wrong now, or was when the record was entered.
pub fn clock_behind() -> error.Error {
  error.conflict(
    "the server's clock is behind, or a record is dated in the future and must be withdrawn",
    code: "clock_behind",
  )
}

fn is_too_early(moment: Moment) -> Bool { local_date(moment).year < 2000 }

// A mistyped year would be costly: a survey in the future would hide every felling until then, and
// an ancient one would grow for ages.
fn past_time(given: Moment, now: Moment) -> Moment {
  if given > now or is_too_early(given) {
    fail error.bad_request("the time must be between the year 2000 and now", code: "bad_time")
  }

  given
}

// When the last of a woodlot's surveys, or of its fellings, took place.
fn latest<T: Copy + Owned>(records: Records<T>, lot: WoodlotKey) -> Moment? {
  claim every key: RecordKey {
    if is_of(key, lot) and records.row(key) is not none { result is some(last) and key.2 <= last }
  }

  claim if result is some(last) {
    any key: RecordKey {
      is_of(key, lot) and records.row(key) is not none and key.2 == last
    }
  }

  [key] = records.all().under(lot).reversed().limit(1).keys() else return none
  key.2
}

spec fn has_record(state: State, lot: WoodlotKey, key: RecordKey) -> Bool {
  is_of(key, lot) and (state.surveys.row(key) is not none or state.fellings.row(key) is not none)
}

// The time to save for a felling.
pub fn felling_time(state: State, lot: WoodlotKey, given: When, now: Moment) -> Moment {
  claim if given is :at(moment) and succeeds { result == moment and moment <= now }

  // Even if the clock has been set back, it comes no earlier than the records already entered.
  // Otherwise it wouldn't be subtracted, or would be in a year when its trees were smaller.
  claim if given is :now {
    succeeds and result >= now and every key: RecordKey {
      if has_record(state, lot, key) { key.2 <= result }
    }
  }

  claim if succeeds and result > now {
    any key: RecordKey { has_record(state, lot, key) and key.2 == result }
  }

  if given is :at(moment) { return past_time(moment, now) }
  max(now, max(latest(state.surveys, lot) else now, latest(state.fellings, lot) else now))
}

// The time to save for a survey.
pub fn survey_time(state: State, lot: WoodlotKey, given: When, now: Moment) -> Moment {
  claim if given is :at(moment) and succeeds { result == moment and moment <= now }

  // Whatever the clock says, it replaces the surveys already entered, and none of the fellings
  // already entered is subtracted from it.
  claim if given is :now and succeeds {
    now <= result <= now + 24h and every key: RecordKey {
      not is_of(key, lot)
        or ((state.surveys.row(key) is none or key.2 <= result)
          and (state.fellings.row(key) is none or key.2 < result))
    }
  }

  // With a sound clock, it's never refused.
  claim if given is :now and date_in_tanzania(now).year >= 2000 and every key: RecordKey {
    if has_record(state, lot, key) { key.2 < now }
  } {
    succeeds and result == now
  }

  if given is :at(moment) { return past_time(moment, now) }
  var moment = max(now, latest(state.surveys, lot) else now)
  if latest(state.fellings, lot) is some(felled_at) {
    if felled_at == moment { moment += 1ms }  // A tie would be subtracted.

    // To follow a felling that's dated ahead would hide the trees that are felled until then.
    if felled_at >= moment { fail clock_behind() }
  }

  if moment > now + longest_setback or is_too_early(moment) { fail clock_behind() }
  moment
}

// Fails with 404 if the woodlot has no record with this id.
pub fn key_of<T: Copy + Owned>(records: Records<T>, found: Found, id: Str) -> RecordKey {
  keys = records.all().under(found.key()).keys()
  keys.first_where(key => key.3 == id) else fail error.not_found()
}
