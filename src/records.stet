// A woodlot's dated records, which are its surveys and fellings.
import error
import time
import ./access { Found }
import ./state { RecordKey, Records }

// When something happened, which is now unless the caller says. A mistyped year would be costly: a
// survey in the future would hide every felling until then, and an ancient one would grow for ages.
pub fn past_time(given: Moment?, now: Moment) -> Moment {
  moment = given else return now
  if moment > now or time.date(moment).year < 2000 {
    fail error.bad_request("the time must be between the year 2000 and now", code: "bad_time")
  }

  moment
}

// Fails with 404 if the woodlot has no record with this id.
pub fn key_of<T: Copy + Owned>(records: Records<T>, found: Found, id: Str) -> RecordKey {
  keys = records.all().under(found.key()).keys()
  keys.first_where(key => key.3 == id) else fail error.not_found()
}
