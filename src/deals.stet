// The steps by which a farmer and a buyer agree on a harvest.
import calls { Seen }
import time
import server/backend { Now, ServerZone, Tx, User }
import server/members { Members }
import server/private_rows { Private }
import ../share/crop { CropNumber }
import ../share/grades { Grade, Ladder }
import ../share/statement { Statement }
import ../share/units { Kilos, Price }
import ./access { Action, FarmRequest }
import ./account
import ./calendar { local_date, monday_number, monday_number_at }
import ./expiry
import ./forecast { Projection }
import ./growth { recent_growth }
import ./harvests { Standing }
import ./notices
import ./prices
import ./reports
import ./request { is_open_in, Note, Reason, Request, Status, Step, Terms }
import ./state { Pond, State }

// `seen` is the week as the farmer's screen had it. The buyer gets the server's own figures, once
// they've been found to be the same.
export mutation ask(
  user: User,
  edit db: State,
  edit tx: Tx,
  zone: ServerZone,
  pond_id: Text,
  seen: Seen<Projection>,
  note: Note,
) -> Text {
  claim succeeds == may_ask(old db, user, pond_id, seen.value, local_date(tx.now, zone))

  // It saves one request, and the expiry of earlier ones. None of that comes from a feed cost.
  claim identical(db, State { ..old db, requests: db.requests })
  claim if succeeds {
    (old db).pond(user.id, pond_id) is some(pond) and every id: Text {
      id == result or expiry.has_moved_on(old db, db, id, user.id, pond_id, pond.crop)
    }
  }

  claim if succeeds {
    (old db).pond(user.id, pond_id) is some(pond)
      and db.crop_request(result, user.id, pond_id, pond.crop) is some(saved)
      and are_terms_of(saved.terms, pond, seen.value)
  }

  claim if succeeds {
    db.request(result)?.terms.farm_email == (old tx.members).get(user.id)?.name
  }

  claim if succeeds {
    db.request(result) is some(saved) and saved.history.size == 1 and saved.history[0].note == note
  }

  // The store's rule goes by the zone where a week ends first.
  claim if succeeds {
    (old db).pond(user.id, pond_id) is some(pond) and every id: Text {
      not is_open_in(
        (old db).crop_request(id, user.id, pond_id, pond.crop),
        monday_number_at(tx.now + 14h),
      )
    }
  }

  today = calendar.today(tx.now, zone)
  pond = access.pond(db, user, pond_id)
  check_crop_is_free(db, user, pond_id, pond, today)
  farm_email = tx.members.get(user.id)?.name else panic("the user is signed in")
  terms = terms_for(db, farm_email, pond, seen, today)
  history: List<Step> = [step(db, user, :waiting, tx.now, note)]
  id = tx.new_id()
  expiry.move_on(edit db, user, pond_id, pond.crop)
  insert(edit db, id, user.id, Request { pond_id, crop: pond.crop, terms, history })
  id
}

fn check_crop_is_free(db: State, user: User, pond_id: Str, pond: Pond, today: time.Date) {
  claim succeeds == is_free(db, user.id, pond_id, pond.crop, today)

  if access.sale(db, user, pond_id, pond.crop) is not none
      or access.open_request(db, user, pond_id, pond.crop, today) is not none {
    fail calls.invalid("A harvest has already been requested for this crop.")
  }
}

fn terms_for(
  db: State,
  farm_email: Str,
  pond: Pond,
  seen: Seen<Projection>,
  today: time.Date,
) -> Terms {
  claim if succeeds { pond.samples.size >= 2 }
  claim succeeds == may_offer(db, pond, seen.value, today)
  claim if succeeds {
    result.farm_email == farm_email and are_terms_of(result, pond, seen.value)
  }

  :ready(ready) = forecast.outlook(reports.facts_of(db, pond, today))
    else fail calls.invalid("This pond has no forecast, so a harvest can't be requested yet.")
  week = ready.weeks.first_where(it => it.projection.week == seen.value.week)
    else fail calls.invalid("That week has passed, or is too far ahead. Choose another.")
  seen.check_unchanged(week.projection, "The forecast has changed. Check it, and ask again.")
  if week.projection.kilos == 0 {
    fail calls.invalid("There would be nothing to harvest then.")
  }

  Terms {
    farm_email,
    pond_name: pond.name,
    projection: week.projection,
    last_sample: ready.growth.latest,
  }
}

spec fn may_ask(db: State, user: User, pond_id: Str, offer: Projection, today: time.Date) -> Bool {
  opaque

  pond = db.pond(user.id, pond_id) else return false
  not access.is_buyer(user)
    and db.ponds.row((user.id, pond_id))?.owner == user.id
    and is_free(db, user.id, pond_id, pond.crop, today)
    and may_offer(db, pond, offer, today)
}

spec fn is_free(db: State, farm_id: Str, pond_id: Str, crop: CropNumber, today: time.Date) -> Bool {
  opaque

  every id: Text {
    not is_open_in(db.crop_request(id, farm_id, pond_id, crop), monday_number(today))
      and db.crop_request(id, farm_id, pond_id, crop)?.status.has_weight != true
  }
}

// The pond has a forecast, and this is what one of its six weeks would bring in. The feed cost
// plays no part in that.
spec fn may_offer(db: State, pond: Pond, offer: Projection, today: time.Date) -> Bool {
  opaque

  growth = recent_growth(pond.samples) else return false
  ladder = prices.ladder_in(db) else return false
  time.days_between(growth.latest.day, today) <= 28
    and offer.kilos > 0
    and forecast.is_projected(offer, growth, pond.estimates.stock, ladder)
    and any ahead in 0..6 { forecast.is_valued_on(offer.day, today, ahead) }
}

spec fn are_terms_of(terms: Terms, pond: Pond, offer: Projection) -> Bool {
  Terms { farm_email: _, pond_name, projection, last_sample } = terms  // A new field needs a claim.
  pond_name == pond.name and projection == offer and pond.samples.last() == last_sample
}

export mutation withdraw(
  user: User,
  edit db: State,
  edit tx: Tx,
  now: Now,
  zone: ServerZone,
  seen: Seen<Standing>,
) {
  claim succeeds == may_decide(old db, old tx.members, user, seen, :withdraw, local_date(now, zone))

  found = to_decide(db, tx.members, user, seen, :withdraw, calendar.today(now, zone))
  save(edit db, found, found.request.after(step(db, user, :withdrawn, now)))
}

// `offered` has a price for each grade of the list with this number, smallest first. Those grades
// are saved in the request, and nothing reads them from the price list again.
export mutation confirm(
  user: User,
  edit db: State,
  edit tx: Tx,
  now: Now,
  zone: ServerZone,
  seen: Seen<Standing>,
  list_number: Int,
  offered: List<Price>,
  note: Note,
) {
  claim succeeds
    == (may_decide(old db, old tx.members, user, seen, :confirm, local_date(now, zone))
      and may_sell(old db, seen.value.id)
      and may_price(old db, list_number, offered))
  claim if succeeds {
    db.request(seen.value.id)?.confirmed is some(saved) and is_list_at(saved, old db, offered)
  }

  found = to_decide(db, tx.members, user, seen, :confirm, calendar.today(now, zone))
  confirmed = list_at(db, list_number, offered)
  history = found.request.history + [step(db, user, :confirmed, now, note)]
  save(edit db, found, Request { ..found.request, status: :confirmed, confirmed, history })
  notices.tell_farm(edit tx, found, :answer)
}

// The grades of the list in force, at these prices.
fn list_at(db: State, list_number: Int, offered: [Price]) -> Ladder {
  claim succeeds == may_price(db, list_number, offered)
  claim if succeeds { is_list_at(result, db, offered) }

  listed = prices.ladder_in(db)?.grades else panic("a request needs a price list")
  if list_number != db.price_lists.size() {
    fail calls.invalid("Another price list has been posted. Check it, and confirm again.")
  }

  if offered.size != listed.size { fail calls.invalid("Enter one price for each grade.") }
  for high, price in offered {
    if offered[..high].find_last_where(it => it > price) is some(low) {
      fail calls.invalid(
        "{listed[high].name} is larger than {listed[low].name}, so it can't pay less."
      )
    }
  }

  Ladder { grades: List.filled_by(listed.size, i => Grade { ..listed[i], price: offered[i] }) }
}

spec fn may_price(db: State, list_number: Int, offered: [Price]) -> Bool {
  opaque

  list_number == db.price_lists.size()
    and prices.ladder_in(db)?.grades.size == offered.size
    and every high in 0..offered.size {
      every low in 0..high { offered[low] <= offered[high] }
    }
}

spec fn is_list_at(confirmed: Ladder, db: State, offered: [Price]) -> Bool {
  opaque

  listed = prices.ladder_in(db) else return false
  confirmed.grades.size == listed.grades.size and every i, grade in confirmed.grades {
    grade.name == listed.grades[i].name
      and grade.from == listed.grades[i].from
      and grade.price == offered[i]
  }
}

spec fn may_sell(db: State, id: Str) -> Bool {
  stored = db.requests.row(id) else return false
  saved = db.request(id) else return false
  db.pond(stored.owner, saved.pond_id)?.crop == saved.crop
}

export mutation decline(
  user: User,
  edit db: State,
  edit tx: Tx,
  now: Now,
  zone: ServerZone,
  seen: Seen<Standing>,
  reason: Reason,
) {
  claim succeeds == may_decide(old db, old tx.members, user, seen, :decline, local_date(now, zone))

  found = to_decide(db, tx.members, user, seen, :decline, calendar.today(now, zone))
  save(edit db, found, found.request.after(step(db, user, :declined, now, reason)))
  notices.tell_farm(edit tx, found, :answer)
}

// Records what was delivered, or corrects that. Either way, the statement then awaits the farm.
export mutation weigh(
  user: User,
  edit db: State,
  edit tx: Tx,
  now: Now,
  zone: ServerZone,
  seen: Seen<Standing>,
  landed: Statement,
) {
  claim succeeds
    == (may_record(landed, seen.value.confirmed)
      and may_decide(old db, old tx.members, user, seen, :weigh, local_date(now, zone)))
  claim if succeeds {
    db.request(seen.value.id)?.statement() is some(saved)
      and saved.graded == landed.graded
      and saved.rejected == landed.rejected
      and (landed.rejected == 0 or saved.reason == landed.reason)
  }

  found = to_decide(db, tx.members, user, seen, :weigh, calendar.today(now, zone))
  check_statement(landed, seen.value.confirmed)
  statement = if landed.rejected > 0 { landed } else { Statement { ..landed, reason: "" } }
  save(edit db, found, found.request.after(Step { ..step(db, user, :awaiting, now), statement }))
  notices.tell_farm(edit tx, found, :weight)
}

fn check_statement(landed: Statement, confirmed: Ladder?) {
  claim succeeds == may_record(landed, confirmed)

  if confirmed?.grades.size != landed.graded.size {
    fail calls.invalid("A statement has one line for each confirmed grade.")
  }

  if landed.paid_kilos() < 1 { fail calls.invalid("Enter at least 1 kg in a grade.") }
  if Kilos.of(landed.delivered()) is none {
    fail calls.invalid("The lines add up to more than 20,000,000 kg.")
  }

  if landed.rejected > 0 and landed.reason.is_blank() {
    fail calls.invalid("Say why those kilograms were rejected.", field: "reason")
  }
}

spec fn may_record(landed: Statement, confirmed: Ladder?) -> Bool {
  paid = landed.graded.sum(kilos => Int(kilos))
  confirmed?.grades.size == landed.graded.size
    and paid >= 1
    and paid + landed.rejected <= 20_000_000
    and (landed.rejected == 0 or not landed.reason.is_blank())
}

export mutation accept(
  user: User,
  edit db: State,
  edit tx: Tx,
  now: Now,
  zone: ServerZone,
  seen: Seen<Standing>,
) {
  claim succeeds == may_decide(old db, old tx.members, user, seen, :accept, local_date(now, zone))

  // A farm is only ever held to the statement and the prices that its screen showed.
  claim if succeeds {
    db.request(seen.value.id) is some(saved)
      and saved.status is :accepted
      and saved.statement() == seen.value.statement
      and saved.confirmed == seen.value.confirmed
  }

  found = to_decide(db, tx.members, user, seen, :accept, calendar.today(now, zone))
  statement = found.request.statement()
  save(edit db, found, found.request.after(Step { ..step(db, user, :accepted, now), statement }))
}

export mutation dispute(
  user: User,
  edit db: State,
  edit tx: Tx,
  now: Now,
  zone: ServerZone,
  seen: Seen<Standing>,
  reason: Reason,
) {
  claim succeeds == may_decide(old db, old tx.members, user, seen, :dispute, local_date(now, zone))

  found = to_decide(db, tx.members, user, seen, :dispute, calendar.today(now, zone))
  statement = found.request.statement()
  save(edit db, found, found.request.after(Step {
    ..step(db, user, :disputed, now, reason),
    statement,
  }))
}

// The farm says that nothing was delivered. A pond only counts as harvested while its request has a
// weight, so this gives it back its forecast.
export mutation deny_delivery(
  user: User,
  edit db: State,
  edit tx: Tx,
  now: Now,
  zone: ServerZone,
  seen: Seen<Standing>,
  reason: Reason,
) {
  claim succeeds
    == may_decide(old db, old tx.members, user, seen, :deny_delivery, local_date(now, zone))
  claim if succeeds { db.request(seen.value.id)?.status == :confirmed }

  found = to_decide(db, tx.members, user, seen, :deny_delivery, calendar.today(now, zone))
  save(edit db, found, found.request.after(step(db, user, :confirmed, now, reason)))
}

export mutation call_off(
  user: User,
  edit db: State,
  edit tx: Tx,
  now: Now,
  zone: ServerZone,
  seen: Seen<Standing>,
  reason: Reason,
) {
  claim succeeds == may_decide(old db, old tx.members, user, seen, :call_off, local_date(now, zone))

  found = to_decide(db, tx.members, user, seen, :call_off, calendar.today(now, zone))
  save(edit db, found, found.request.after(step(db, user, :canceled, now, reason)))
  if not access.is_own(user, found) { notices.tell_farm(edit tx, found, :call_off) }
}

// Finds the request that the user saw, if they may do this to it and it's still as they saw it.
fn to_decide(
  db: State,
  accounts: Members,
  user: User,
  seen: Seen<Standing>,
  action: Action,
  today: time.Date,
) -> FarmRequest {
  claim succeeds
    == (may_decide(db, accounts, user, seen, action, today)
      and (action is not :confirm or may_sell(db, seen.value.id)))
  claim if succeeds {
    result.id == seen.value.id
      and identical(db.requests.row(result.id), some(Private(result.farm_id, result.request)))
      and (result.farm_id == user.id or access.is_buyer(user))
      and access.is_allowed(
        user,
        result,
        action,
        access.situation(db, accounts, user, result, today),
      )
  }

  found = access.request_for_step(db, accounts, user, seen.value.id, action, today)
  seen.check_unchanged(harvests.standing_of(found, today))
  found
}

// The store's rules would all hold if every step were refused, so each step claims exactly when
// it's taken: the user may see the request and do this to it today, and it's still as they saw it.
spec fn may_decide(
  db: State,
  accounts: Members,
  user: User,
  seen: Seen<Standing>,
  action: Action,
  today: time.Date,
) -> Bool {
  opaque

  id = seen.value.id
  stored = db.requests.row(id) else return false
  saved = db.request(id) else return false
  found = FarmRequest { id, farm_id: stored.owner, request: saved }
  (stored.owner == user.id or access.is_buyer(user))
    and access.is_allowed(user, found, action, access.situation(db, accounts, user, found, today))
    and seen.value == harvests.standing_of(found, today)
}

fn step(db: State, user: User, status: Status, at: Moment, note: Note = "") -> Step {
  Step { status, by: account.name_of(db, user.id), by_id: user.id, at, note }
}

fn insert(edit db: State, id: Str, farm_id: Str, take asked: Request) {
  claim identical(db.request(id), some(old asked)) and db.requests.row(id)?.owner == farm_id

  db.requests.insert(id, Private(farm_id, asked))
}

fn save(edit db: State, found: FarmRequest, take changed: Request) {
  claim identical(db.request(found.id), some(old changed))

  db.requests.put(found.id, Private(found.farm_id, changed))
}
