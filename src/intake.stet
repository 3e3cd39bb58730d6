// How much shrimp the packing house can expect in each of the coming weeks, and how much has come.
import time
import server/backend { Now, ServerZone, User }
import server/members { Members }
import ../share/units { Money }
import ./access
import ./calendar
import ./forecast { harvest_day, week_count }
import ./request { Request }
import ./state { database, State }

// `confirmed` and `waiting` are the kilograms that are still to come, and `cost` is what the
// confirmed ones come to.
pub data IntakeWeek {
  key monday: time.Date,
  confirmed: Int = 0,
  waiting: Int = 0,
  cost: Money = 0,
  delivered: Int = 0,
  delivered_total: Money = 0,
}

export query by_week(
  user: User,
  call: backend.Request,
  now: Now,
  zone: ServerZone,
) -> List<IntakeWeek> {
  accounts = database.members()
  database.read(call, db => by_week_in(db, accounts, user, now, zone))
}

pub fn by_week_in(
  db: State,
  accounts: Members,
  user: User,
  now: Now,
  zone: ServerZone,
) -> List<IntakeWeek> {
  access.check_buyer(user)
  today = calendar.today(now, zone)
  var weeks =
    List.filled_by(week_count, ahead => IntakeWeek { monday: harvest_day(today, ahead).monday() })
  for id in access.request_ids(db, user, unsettled_only: true) {
    found = access.find_request(db, user, id) else continue
    if found.request.status is not :confirmed
        and not access.counts_as_waiting(accounts, found, today) {
      continue
    }

    for edit week in weeks {
      if week.monday == found.request.week() { week.add(found.request) }
    }
  }

  for edit week in weeks {
    for id in access.weighed_ids(db, user, week.monday) {
      weighed = access.request(db, user, id).request
      week.delivered += weighed.kilos()
      week.delivered_total += weighed.total() else panic("a weighed harvest has prices")
    }
  }

  weeks
}

fn IntakeWeek.add(edit self, request: Request) {
  kilos = request.terms.projection.kilos
  if request.price() is some(price) {
    @confirmed += kilos
    @cost += price * kilos
  } else {
    @waiting += kilos
  }
}
