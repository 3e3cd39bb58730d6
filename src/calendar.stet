// Everyone goes by the packing house's calendar, whose time zone is the setting TZ.
import calls
import time
import server/backend { ServerZone }

// No crop stays in a pond this long, so an older date is a slip in typing.
const max_age_in_days = 365

pub fn today(now: Moment, zone: ServerZone) -> time.Date {
  claim result == local_date(now, zone)

  // The store's deadlines rest on this.
  claim monday_number_at(now - 12h) <= monday_number(result) <= monday_number_at(now + 14h)

  day = zone.to_local(now).date
  if not (time.date(now - 12h) <= day <= time.date(now + 14h)) {
    panic("TZ has to be from 12 hours behind UTC to 14 hours ahead")
  }

  day
}

// Refuses a date on which nothing in a crop can have been measured.
pub fn check_recent(day: time.Date, current: time.Date, field: Str) {
  if day > current {
    fail calls.invalid("That day hasn't come yet.", field: field)
  }

  if time.days_between(day, current) > max_age_in_days {
    fail calls.invalid("That's over a year ago. Check the date.", field: field)
  }
}

// ## For proofs
// These are opaque, since the calendar's arithmetic swamps the proofs of the store's rules.

pub spec fn local_date(now: Moment, zone: ServerZone) -> time.Date {
  opaque

  zone.to_local(now).date
}

pub spec fn day_number(day: time.Date) -> Int {
  opaque

  day.day_number()
}

pub spec fn monday_number(day: time.Date) -> Int {
  opaque

  day.monday().day_number()
}

pub spec fn monday_number_at(clock: Moment) -> Int {
  opaque

  time.date(clock).monday().day_number()
}
