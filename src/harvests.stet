// Harvest requests as the page shows them, to their farm and to buyers alike.
import time
import extra/data_table { Query, ServerPage }
import server/backend { Now, ServerZone, User }
import server/members { Members }
import server/saved_state { Database }
import ../share/grades { Ladder }
import ../share/shelf { Shelf }
import ../share/statement { cents_for, Statement }
import ../share/units { Money, Price }
import ./access { Action, FarmRequest, Situation }
import ./account
import ./calendar { local_date }
import ./prices
import ./request { Request, Status, Step, Terms }
import ./shelves
import ./state { database, State }

// The part of a request that can change, and so what a decision about it depends on. A statement
// can be changed and changed back, which only `step_count` shows.
pub data Standing {
  key id: Text,
  status: Status,
  confirmed: Ladder?,
  statement: Statement?,
  step_count: Int,
}

// `actions` are the steps that the screen offers the user, and `is_on_hold` says that the request
// can't be confirmed because its farm is disabled. A row of the list has neither.
// `list_price_now` is what the list in force pays for the projected size. Once there's a statement,
// `price` is an average. A harvest has no `total` until it's confirmed, or once it's called off,
// so its own screen then shows `projected_total`, which is at `price` or else at `list_price_now`.
pub data Harvest {
  standing: Standing,
  farm: Text,
  farm_id: Text,
  terms: Terms,
  history: List<Step>,
  actions: List<Action>,
  is_on_hold: Bool,
  own_pond_id: Text?,
  list_price_now: Price,
  grade: Text,
  kilos: Int,
  price: Money?,
  total: Money?,
  projected_total: Money,
}

pub fn standing_of(found: FarmRequest, today: time.Date) -> Standing {
  Standing {
    id: found.id,
    status: found.request.status_on(today),
    confirmed: found.request.confirmed,
    statement: found.request.statement(),
    step_count: found.request.history.size,
  }
}

// `situation` is none for a row of the list.
pub fn shown(
  db: State,
  user: User,
  found: FarmRequest,
  today: time.Date,
  situation: Situation?,
) -> Harvest {
  claim result.standing.id == found.id and result.farm_id == found.farm_id
  claim tells_of(result, found.request, today)

  list_price_now = prices.ladder_in(db)?.grade_of(found.request.terms.projection.size).price
    else panic("a request needs a price list")
  price = found.request.price()
  Harvest {
    standing: standing_of(found, today),
    farm: account.name_of(db, found.farm_id),
    farm_id: found.farm_id,
    terms: found.request.terms,
    history: found.request.history,
    actions: situation.map(current => access.actions(user, found, current)) else [],
    is_on_hold: situation is some(current) and access.is_on_hold(found, current),
    own_pond_id: access.own_pond_id(user, found),
    list_price_now,
    grade: found.request.grade(),
    kilos: found.request.kilos(),
    price,
    total: found.request.total(),
    projected_total: found.request.projected_total(price else list_price_now),
  }
}

export query list(
  user: User,
  db: State,
  now: Now,
  zone: ServerZone,
  shelf: Shelf,
  query: Query,
) -> ServerPage<Harvest> {
  claim succeeds
    and every harvest in result.rows { may_be_sent(harvest, db, user, local_date(now, zone)) }

  // Requests are never erased, so a reply mustn't grow with them.
  claim if succeeds { result.rows.size <= 1_000 }

  today = calendar.today(now, zone)
  page = query.page_of(shelves.matching_ids(db, user, today, shelf, query))
  rows = page.rows.filter_map(id => {
    access.find_request(db, user, id).map(found => shown(db, user, found, today, none))
  })

  ServerPage { rows, total: page.total, query: page.query }
}

// A query that takes the State can't look at accounts, so these two read it themselves.
export query one(user: User, now: Now, zone: ServerZone, id: Text) -> Harvest {
  // This is about the reply itself, and `db` is the saved State that the call read.
  claim any Database<State>.state(_) returned db {
    succeeds == may_see(db.value, user, id)
      and (fails
        or (result.standing.id == id
          and may_be_sent(result, db.value, user, local_date(now, zone))))
  }

  one_in(database.state(), database.members(), user, now, zone, id)
}

export query waiting_count(user: User, call: backend.Request, now: Now, zone: ServerZone) -> Int {
  accounts = database.members()
  database.read(call, db => waiting_count_in(db, accounts, user, now, zone))
}

pub fn one_in(
  db: State,
  accounts: Members,
  user: User,
  now: Now,
  zone: ServerZone,
  id: Str,
) -> Harvest {
  claim succeeds == may_see(db, user, id)
  claim if succeeds {
    result.standing.id == id and may_be_sent(result, db, user, local_date(now, zone))
  }

  (found, today) = (access.request(db, user, id), calendar.today(now, zone))
  shown(db, user, found, today, access.situation(db, accounts, user, found, today))
}

pub fn waiting_count_in(
  db: State,
  accounts: Members,
  user: User,
  now: Now,
  zone: ServerZone,
) -> Int {
  today = calendar.today(now, zone)
  access.request_ids(db, user, unsettled_only: true).count(
    id => access.find_request(db, user, id) is some(found)
      and access.counts_as_waiting(accounts, found, today)
  )
}

// ## What a reply has to say

// A request is only sent to its farm or to a buyer, and as it's saved, whatever the price list
// says.
spec fn may_be_sent(harvest: Harvest, db: State, user: User, today: time.Date) -> Bool {
  may_see(db, user, harvest.standing.id)
    and db.requests.row(harvest.standing.id)?.owner == harvest.farm_id
    and db.request(harvest.standing.id) is some(saved)
    and tells_of(harvest, saved, today)
}

// A farmer's rank is 0. This doesn't ask access.stet, or it would share a mistake there.
spec fn may_see(db: State, user: User, id: Str) -> Bool {
  db.requests.row(id) is some(stored) and (stored.owner == user.id or user.role >= 1)
}

spec fn tells_of(harvest: Harvest, saved: Request, today: time.Date) -> Bool {
  opaque

  has_expired = saved.status is :waiting and saved.terms.projection.week < today.monday()
  harvest.standing.status == (if has_expired { :expired } else { saved.status })
    and harvest.standing.confirmed == saved.confirmed
    and harvest.standing.statement == saved.history.last()?.statement
    and harvest.terms == saved.terms
    and harvest.history == saved.history
    and adds_up(harvest, saved)
}

// A weighed harvest is paid by its lines, and a confirmed one is valued by its projected size.
spec fn adds_up(harvest: Harvest, saved: Request) -> Bool {
  ladder = saved.confirmed else return harvest.total is none
  if saved.status is :canceled { return harvest.total is none }
  if saved.history.last()?.statement is some(landed) {
    return landed.graded.size == ladder.grades.size
      and harvest.total?.units == cents_for(landed, ladder, landed.graded.size)
      and harvest.kilos == landed.graded.sum(kilos => Int(kilos)) + landed.rejected
  }

  held = ladder.grade_of(saved.terms.projection.size)
  harvest.grade == held.name
    and harvest.price == held.price
    and harvest.total?.units == held.price.units * saved.terms.projection.kilos
}
