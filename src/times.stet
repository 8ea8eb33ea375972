// The times that a client may give. Each check fails with a 400 that names its field.
import error
import time { Date }

const start_of_1900: Moment = Date { year: 1900, month: 1, day: 1 }.start_of_day()
const end_of_9999: Moment = Date { year: 9999, month: 12, day: 31 }.start_of_day() + 24h
const allowed_clock_error = 5m

// A mistyped year in the future would keep a flagged sample out of the daily mail until then.
pub fn check_taken_at(taken_at: Moment, now: Moment) {
  _ = error.check_field(
    "taken_at",
    if start_of_1900 <= taken_at <= now + allowed_clock_error { some(taken_at) } else { none },
    "can't be in the future, or before 1900",
  )
}

// An offset can carry a time into the year 10000, which a reply couldn't write like `taken_at`.
pub fn check_effective_from(start: Moment) {
  _ = error.check_field(
    "effective_from",
    if start_of_1900 <= start < end_of_9999 { some(start) } else { none },
    "can't be before 1900, or after 9999",
  )
}
