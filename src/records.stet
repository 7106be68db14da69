// A woodlot's dated records, which are its surveys and fellings.
import error
import time
import ./access { Found }
import ./ledger { is_newest_survey, is_of, newest_survey_of }
import ./state { RecordKey, Records, State, WoodlotKey }

// How far the clock may be behind a woodlot's newest survey. This covers a wrong time zone.
pub const longest_setback = 24h

// There's no telling whether the clock is wrong now, or was when the record was entered.
pub fn clock_behind() -> error.Error {
  error.conflict(
    "a survey or felling is dated after the server's clock: put the clock right, or withdraw the record",
    code: "clock_behind",
  )
}

// When something happened, which is now unless the caller says. A mistyped year would be costly: a
// survey in the future would hide every felling until then, and an ancient one would grow for ages.
pub fn past_time(state: State, lot: WoodlotKey, given: Moment?, now: Moment) -> Moment {
  claim if given is some(moment) {
    if succeeds { result == moment and moment <= now }
  }

  // Even if the clock has been set back, what happens now comes after the surveys already entered.
  // Otherwise a felling wouldn't be subtracted, and a survey wouldn't replace the estimate.
  claim if given is none {
    succeeds and result == max(now, newest_survey_of(state, lot)?.2 else now)
  }

  // And it's never dated before a felling that's already entered.
  claim every key: RecordKey {
    if given is none and is_of(key, lot) and state.fellings.row(key) is not none { succeeds and key.2 <= result }
  }

  moment = given else {
    newest = state.surveys.all().under(lot).reversed().limit(1).keys()
    [key] = newest else return now
    prove is_newest_survey(state, lot, key)
    return max(now, key.2)
  }

  if moment > now or time.date(moment).year < 2000 {
    fail error.bad_request("the time must be between the year 2000 and now", code: "bad_time")
  }

  moment
}

// Fails with 404 if the woodlot has no record with this id.
pub fn key_of<T: Copy + Owned>(records: Records<T>, found: Found, id: Str) -> RecordKey {
  keys = records.all().under(found.key()).keys()
  keys.first_where(key => key.3 == id) else fail error.not_found()
}
