// Everyone goes by the packing house's calendar, whose time zone is the setting TZ.
import calls
import time
import server/backend { ServerZone }

// No crop stays in a pond this long, so an older date is a slip in typing.
const max_age_in_days = 365

pub fn today(now: Moment, zone: ServerZone) -> time.Date { zone.to_local(now).date }

// Refuses a date on which nothing in a crop can have been measured.
pub fn check_recent(day: time.Date, current: time.Date, field: Str) {
  if day > current {
    fail calls.invalid("That day hasn't come yet.", field: field)
  }

  if time.days_between(day, current) > max_age_in_days {
    fail calls.invalid("That's over a year ago. Check the date.", field: field)
  }
}
