// How much shrimp the packing house can expect in each of the coming weeks.
import time
import server/backend { Now, ServerZone, User }
import ../share/units { Money }
import ./access
import ./calendar
import ./forecast { harvest_day, week_count }
import ./request { Request }
import ./state { State }

// `cost` is what the confirmed kilograms come to at their confirmed prices.
pub data IntakeWeek { key monday: time.Date, confirmed: Int = 0, waiting: Int = 0, cost: Money = 0 }

export query by_week(user: User, db: State, now: Now, zone: ServerZone) -> List<IntakeWeek> {
  access.check_buyer(user)
  today = calendar.today(now, zone)
  open = access.requests(db, user, open_only: true).map(found => found.request)
  List.filled_by(week_count, ahead => add_up(open, harvest_day(today, ahead).monday()))
}

fn add_up(open: [Request], monday: time.Date) -> IntakeWeek {
  var week = IntakeWeek { monday }
  for request in open {
    if request.week() != monday { continue }
    kilos = request.terms.projection.kilos
    if request.price is some(price) {
      week.confirmed += kilos
      week.cost += price * kilos
    } else {
      week.waiting += kilos
    }
  }

  week
}
