// Reads the times in the planner's files. One that has no offset is a local time.
import time
import zone
import ./days
import ./spans { far_ahead, long_ago }

// Returns the moment, and the date of the day that it falls in.
pub fn moment_and_date(text: Str, local: zone.Zone) -> (Moment, time.Date)? {
  // A bare date would parse as midnight, which says nothing of the order within a day.
  if not text.has(':') and not text.has('T') { return none }
  moment = match (try zone.parse_iso8601(text)).moment_in(local) {
    :unique(only) => only
    :ambiguous(first, _) => first
    :skipped(_, later) => later
  }

  (moment, try days.date_at(moment, local))
}

// An outage includes the whole of a bare date, at either end.
pub fn outage_start(text: Str, local: zone.Zone) -> Moment? {
  if text.is_empty() { return long_ago }
  if time.Date.parse(text) is some(date) { return local.start_of_day(date) }
  (try moment_and_date(text, local)).0
}

pub fn outage_end(text: Str, local: zone.Zone) -> Moment? {
  if text.is_empty() { return far_ahead }
  if time.Date.parse(text) is some(date) { return days.end_of_day(date, local) }
  (try moment_and_date(text, local)).0
}
