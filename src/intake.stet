// How much shrimp the packing house can expect in each of the coming weeks, and how much has come.
import json { Json }
import time
import server/backend { Now, ServerZone, User }
import server/members { Members }
import ../share/units { Money }
import ./access
import ./calendar
import ./forecast { harvest_day, week_count }
import ./request { Request }
import ./state { database, State }

// `confirmed`, `waiting` and `delivered` are kilograms, and each total is what those come to.
pub data IntakeWeek {
  key monday: time.Date,
  confirmed: Int = 0,
  waiting: Int = 0,
  confirmed_total: Money = 0,
  delivered: Int = 0,
  delivered_total: Money = 0,
}

// A page that's open across an upgrade still asks for the earlier name.
pub IntakeWeek is Json { confirmed_total as "cost" }

export query by_week(
  user: User,
  call: backend.Request,
  now: Now,
  zone: ServerZone,
) -> List<IntakeWeek> {
  accounts = database.members()
  database.read(call, db => by_week_in(db, accounts, user, now, zone))
}

pub fn by_week_in(
  db: State,
  accounts: Members,
  user: User,
  now: Now,
  zone: ServerZone,
) -> List<IntakeWeek> {
  access.check_buyer(user)
  today = calendar.today(now, zone)
  var weeks =
    List.filled_by(week_count, ahead => IntakeWeek { monday: harvest_day(today, ahead).monday() })
  for id in access.request_ids(db, user, unsettled_only: true) {
    found = access.find_request(db, user, id) else continue
    if found.request.status is not :confirmed
        and not access.counts_as_waiting(accounts, found, today) {
      continue
    }

    for edit week in weeks {
      if week.monday == found.request.week() { week.add(found.request) }
    }
  }

  for edit week in weeks {
    for id in access.weighed_ids(db, user, week.monday) {
      week.add(access.request(db, user, id).request)
    }
  }

  weeks
}

fn IntakeWeek.add(edit self, request: Request) {
  kilos = request.kilos()
  match request.total() {
    none => @waiting += kilos
    some(total) if request.status.has_weight => {
      @delivered += kilos
      @delivered_total += total
    }
    some(total) => {
      @confirmed += kilos
      @confirmed_total += total
    }
  }
}
