// How much shrimp the packing house can expect in each of the coming weeks.
import time
import server/backend { Now, ServerZone, User }
import ../share/units { Money }
import ./access
import ./calendar
import ./forecast { harvest_day, week_count }
import ./request { Request }
import ./state { State }

// `cost` is what the confirmed kilograms come to at their confirmed prices.
pub data IntakeWeek { key monday: time.Date, confirmed: Int = 0, waiting: Int = 0, cost: Money = 0 }

export query by_week(user: User, db: State, now: Now, zone: ServerZone) -> List<IntakeWeek> {
  access.check_buyer(user)
  today = calendar.today(now, zone)
  var weeks =
    List.filled_by(week_count, ahead => IntakeWeek { monday: harvest_day(today, ahead).monday() })
  for id in access.request_ids(db, user, unsettled_only: true) {
    found = access.find_request(db, user, id) else continue
    if not found.request.status.is_open() { continue }
    for edit week in weeks {
      if week.monday == found.request.week() { week.add(found.request) }
    }
  }

  weeks
}

fn IntakeWeek.add(edit self, request: Request) {
  kilos = request.terms.projection.kilos
  if request.price is some(price) {
    @confirmed += kilos
    @cost += price * kilos
  } else {
    @waiting += kilos
  }
}
