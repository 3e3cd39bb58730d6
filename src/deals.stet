// The steps by which a farmer and a buyer agree on a harvest.
import calls { Seen }
import time
import server/backend { Now, ServerZone, Tx, User }
import server/private_rows { Private }
import ../share/units { Kilos, Price }
import ./access { Action, FarmRequest }
import ./account
import ./calendar { local_date }
import ./forecast { Projection }
import ./harvests { Standing }
import ./notices
import ./ponds
import ./request { Note, Reason, Request, Status, Step, Terms }
import ./state { Pond, State }

// `seen` is the week as the farmer's screen had it. The buyer gets the server's own figures, once
// they've been found to be the same.
export mutation ask(
  user: User,
  edit db: State,
  edit tx: Tx,
  zone: ServerZone,
  pond_id: Text,
  seen: Seen<Projection>,
  note: Note,
) -> Text {
  today = calendar.today(tx.now, zone)
  pond = access.pond(db, user, pond_id)
  check_crop_is_free(db, user, pond_id, pond, today)
  farm_email = tx.members.get(user.id)?.name else panic("the user is signed in")
  terms = terms_for(db, farm_email, pond, seen, today)
  history: List<Step> = [step(db, user, :waiting, tx.now, note)]
  id = tx.new_id()
  db.requests.insert(id, Private(user.id, Request { pond_id, crop: pond.crop, terms, history }))
  id
}

fn check_crop_is_free(db: State, user: User, pond_id: Str, pond: Pond, today: time.Date) {
  if access.sale(db, user, pond_id, pond.crop) is not none
      or access.open_request(db, user, pond_id, pond.crop, today) is not none {
    fail calls.invalid("A harvest has already been requested for this crop.")
  }
}

fn terms_for(
  db: State,
  farm_email: Str,
  pond: Pond,
  seen: Seen<Projection>,
  today: time.Date,
) -> Terms {
  claim if succeeds { pond.samples.size >= 2 }

  :ready(ready) = forecast.outlook(ponds.facts_of(db, pond, today))
    else fail calls.invalid("This pond has no forecast, so a harvest can't be requested yet.")
  week = ready.weeks.first_where(it => it.projection.week == seen.value.week)
    else fail calls.invalid("That week has passed, or is too far ahead. Choose another.")
  seen.check_unchanged(week.projection, "The forecast has changed. Check it, and ask again.")
  if week.projection.kilos == 0 {
    fail calls.invalid("There would be nothing to harvest then.")
  }

  Terms {
    farm_email,
    pond_name: pond.name,
    projection: week.projection,
    last_sample: ready.growth.latest,
  }
}

export mutation withdraw(
  user: User,
  edit db: State,
  now: Now,
  zone: ServerZone,
  seen: Seen<Standing>,
) {
  claim succeeds == may_decide(old db, user, seen, :withdraw, local_date(now, zone))

  found = to_decide(db, user, seen, :withdraw, calendar.today(now, zone))
  save(edit db, found, found.request.after(step(db, user, :withdrawn, now)))
}

// The price is saved in the request, and nothing reads it from the price list again.
export mutation confirm(
  user: User,
  edit db: State,
  edit tx: Tx,
  now: Now,
  zone: ServerZone,
  seen: Seen<Standing>,
  price: Price,
  note: Note,
) {
  claim succeeds == may_decide(old db, user, seen, :confirm, local_date(now, zone))
  claim if succeeds { db.request(seen.value.id)?.price == price }

  access.check_buyer(user)
  found = to_decide(db, user, seen, :confirm, calendar.today(now, zone))
  history = found.request.history + [step(db, user, :confirmed, now, note)]
  save(edit db, found, Request { ..found.request, status: :confirmed, price, history })
  notices.tell_farm(edit tx, found)
}

export mutation decline(
  user: User,
  edit db: State,
  edit tx: Tx,
  now: Now,
  zone: ServerZone,
  seen: Seen<Standing>,
  reason: Reason,
) {
  claim succeeds == may_decide(old db, user, seen, :decline, local_date(now, zone))

  access.check_buyer(user)
  found = to_decide(db, user, seen, :decline, calendar.today(now, zone))
  save(edit db, found, found.request.after(step(db, user, :declined, now, reason)))
  notices.tell_farm(edit tx, found)
}

// Records what was delivered, or corrects that.
export mutation weigh(
  user: User,
  edit db: State,
  now: Now,
  zone: ServerZone,
  seen: Seen<Standing>,
  kilos: Kilos,
) {
  claim succeeds == (kilos > 0 and may_decide(old db, user, seen, :weigh, local_date(now, zone)))
  claim if succeeds { db.request(seen.value.id)?.delivered() == kilos }

  access.check_buyer(user)
  found = to_decide(db, user, seen, :weigh, calendar.today(now, zone))
  if kilos == 0 { fail calls.invalid("Enter at least 1 kg.", field: "kilos") }
  save(edit db, found, found.request.after(Step { ..step(db, user, :delivered, now), kilos }))
}

export mutation call_off(
  user: User,
  edit db: State,
  now: Now,
  zone: ServerZone,
  seen: Seen<Standing>,
  reason: Reason,
) {
  claim succeeds == may_decide(old db, user, seen, :call_off, local_date(now, zone))

  found = to_decide(db, user, seen, :call_off, calendar.today(now, zone))
  save(edit db, found, found.request.after(step(db, user, :canceled, now, reason)))
}

// Finds the request that the user saw, if they may do this to it and it's still as they saw it.
fn to_decide(
  db: State,
  user: User,
  seen: Seen<Standing>,
  action: Action,
  today: time.Date,
) -> FarmRequest {
  claim succeeds == may_decide(db, user, seen, action, today)
  claim if succeeds {
    result.id == seen.value.id
      and identical(db.requests.row(result.id), some(Private(result.farm_id, result.request)))
      and (result.farm_id == user.id or access.is_buyer(user))
      and access.is_allowed(user, result, action, today)
  }

  found = access.request(db, user, seen.value.id)
  if access.refusal(user, found, action, today) is some(reason) { fail calls.forbidden(reason) }
  seen.check_unchanged(harvests.standing_of(found, today))
  found
}

// The store's rules would all hold if every step were refused, so each step claims exactly when
// it's taken: the user may see the request and do this to it today, and it's still as they saw it.
spec fn may_decide(
  db: State,
  user: User,
  seen: Seen<Standing>,
  action: Action,
  today: time.Date,
) -> Bool {
  opaque

  id = seen.value.id
  stored = db.requests.row(id) else return false
  saved = db.request(id) else return false
  found = FarmRequest { id, farm_id: stored.owner, request: saved }
  (stored.owner == user.id or access.is_buyer(user))
    and access.is_allowed(user, found, action, today)
    and seen.value == harvests.standing_of(found, today)
}

fn step(db: State, user: User, status: Status, at: Moment, note: Note = "") -> Step {
  Step { status, by: account.name_of(db, user.id), at, note }
}

fn save(edit db: State, found: FarmRequest, take changed: Request) {
  claim identical(db.request(found.id), some(old changed))

  db.requests.put(found.id, Private(found.farm_id, changed))
}
