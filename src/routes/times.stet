// Times as clients send and receive them, in RFC 3339.
import error
import time { Timestamp }
import ../spans { Second }

// An amount of downtime. Its units are hundredths of a second, which is what a timeline totals.
pub type Seconds = Decimal(2)

const max_clock_drift_seconds = 60

pub fn second(timestamp: Timestamp) -> Second { spans.second_of(timestamp.moment()) }

pub fn shown(at: Second) -> Timestamp { Timestamp.of(Moment.from_seconds(at)) }

// When something happened, which is now unless the client says. A client's clock may be a little
// fast, so a time that's just ahead means now too.
pub fn happened(given: Timestamp?, now: Second, field: Str) -> Second {
  at = second(given else return now)
  if at > now + max_clock_drift_seconds {
    fail error.with_field(error.bad_request("can't be in the future"), field)
  }

  min(at, now)
}

// When something ended, if its start was saved earlier, perhaps by another clock. The client's may
// be a little slow, so a time that's just past but before the start means now.
pub fn ended(given: Timestamp?, start: Second, now: Second) -> Second {
  at = happened(given, now, "ended_at")
  if now - max_clock_drift_seconds <= at < start { now } else { at }
}

// When something will happen. A time that's just past means now.
pub fn upcoming(given: Timestamp?, now: Second, field: Str) -> Second {
  at = second(given else return now)
  if at < now - max_clock_drift_seconds {
    fail error.with_field(error.bad_request("can't be in the past"), field)
  }

  max(at, now)
}
