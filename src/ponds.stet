// A farmer's own ponds.
import calls { Edit, Seen }
import time
import unicode
import server/backend { Now, ServerZone, Tx, User }
import server/private_rows { Private }
import ../share/crop { Estimates, PondName, Sample }
import ./access { FarmRequest }
import ./calendar { day_number, local_date, monday_number }
import ./expiry
import ./forecast { Deal, Facts, Outlook }
import ./harvests { Harvest }
import ./insights { Insights }
import ./prices
import ./request { is_open_in }
import ./state { EarlierCrop, Pond, State }

const max_ponds = 200
const days_to_undo = 14
const still_expected = "The buyer is expecting this crop. Withdraw it or call it off first."

// What the form for a pond has.
pub data Details { name: PondName, estimates: Estimates }

// `crop` is its crop's number, which tells that from one that looks the same.
pub data OwnPond { key id: Text, crop: Int, details: Details, samples: List<Sample> }

// What a farmer is told before undoing a new crop. `refusal` says why it can't be, as things stand.
pub data UndoOffer { returning_samples: Int, refusal: Text? }

// `harvest` is the request that holds the crop that's in the pond, or else the latest one for it.
pub data PondReport {
  pond: OwnPond,
  today: time.Date,
  outlook: Outlook,
  insights: Insights,
  harvest: Harvest?,
  undo: UndoOffer?,
}

pub data Farm { today: time.Date, reports: List<PondReport> }

fn details_of(pond: Pond) -> Details { Details { name: pond.name, estimates: pond.estimates } }

fn shown(id: Str, pond: Pond) -> OwnPond {
  OwnPond { id, crop: pond.crop, details: details_of(pond), samples: pond.samples }
}

pub fn facts_of(db: State, pond: Pond, today: time.Date) -> Facts {
  Facts { samples: pond.samples, estimates: pond.estimates, ladder: prices.ladder_in(db), today }
}

fn report(db: State, user: User, id: Str, pond: Pond, today: time.Date) -> PondReport {
  claim result.pond.id == id and is_report_on(result, db, user.id, pond, today)

  sale = access.sale(db, user, id, pond.crop)
  facts = Facts { ..facts_of(db, pond, today), deal: sale?.request.deal() }
  is_harvested = sale?.request.status.has_weight == true
  outlook: Outlook = if is_harvested { :harvested } else { forecast.outlook(facts) }
  prove is_harvested or is_outlook_of(outlook, db, pond, facts.deal, today)
  situation = access.Situation { today, is_own_crop_in_pond: true, is_farm_disabled: false }
  PondReport {
    pond: shown(id, pond),
    today,
    outlook,
    insights: if outlook is :ready(ready) { insights.about(ready, facts) } else { Insights {} },
    harvest: current_request(db, user, id, pond, today)
      .map(found => harvests.shown(db, user, found, today, access.actions(user, found, situation))),
    undo: undo_offer(db, user, id, pond, today),
  }
}

fn undo_offer(db: State, user: User, id: Str, pond: Pond, today: time.Date) -> UndoOffer? {
  claim is_offer_on(result, db, user.id, id, pond, today)

  earlier = try pond.earlier
  if time.days_between(earlier.replaced_on, today) > days_to_undo { return none }
  refusal: Text? = if has_weight(db, user, id, pond) {
    "The new crop has been weighed, so it can't be undone."
  } else if access.open_request(db, user, id, pond.crop, today) is not none {
    still_expected
  } else {
    none
  }

  UndoOffer { returning_samples: earlier.samples.size, refusal }
}

fn current_request(db: State, user: User, id: Str, pond: Pond, today: time.Date) -> FarmRequest? {
  if access.sale(db, user, id, pond.crop) is some(sold) { return sold }
  if access.open_request(db, user, id, pond.crop, today) is some(waiting) { return waiting }
  access.latest_request(db, user, id, pond.crop)
}

// Gives the ponds in the order that they were added.
export query list(user: User, db: State, now: Now, zone: ServerZone) -> Farm {
  claim succeeds == not access.is_buyer(user)
  claim if fails {
    fails calls.CallError(refusal) and identical(refusal, access.not_for_buyers())
  }

  claim if succeeds {
    every it in result.reports {
      db.pond(user.id, it.pond.id) is some(pond)
        and is_report_on(it, db, user.id, pond, local_date(now, zone))
    }
  }

  today = calendar.today(now, zone)
  Farm {
    today,
    reports: access.ponds(db, user).map((id, pond) => report(db, user, id, pond, today)),
  }
}

export query one(user: User, db: State, now: Now, zone: ServerZone, id: Text) -> PondReport {
  claim if succeeds {
    result.pond.id == id
      and db.pond(user.id, id) is some(pond)
      and is_report_on(result, db, user.id, pond, local_date(now, zone))
  }

  report(db, user, id, access.pond(db, user, id), calendar.today(now, zone))
}

export mutation add(
  user: User,
  edit db: State,
  edit tx: Tx,
  now: Now,
  zone: ServerZone,
  details: Details,
) -> Text {
  claim db.differs_only_in_ponds(old db)
  claim if succeeds {
    (old db).pond(user.id, result) is none
      and db.ponds.differs_only_at(old db.ponds, (user.id, result))
      and db.pond(user.id, result) is some(pond)
      and identical(pond, Pond { name: details.name, estimates: details.estimates })
  }

  if access.ponds(db, user).size >= max_ponds {
    fail calls.invalid("A farm can have up to {max_ponds} ponds.")
  }

  id = tx.new_id()
  check_details(db, user, id, details, calendar.today(now, zone))
  pond = Pond { name: details.name, estimates: details.estimates }
  db.ponds.insert((user.id, id), Private(user.id, pond))
  id
}

export mutation update(
  user: User,
  edit db: State,
  now: Now,
  zone: ServerZone,
  id: Text,
  change: Edit<Details>,
) -> Details {
  claim db.differs_only_in_ponds(old db)

  pond = growing(db, user, id)
  details = change.over(details_of(pond))
  check_details(db, user, id, details, calendar.today(now, zone))
  save(edit db, user, id, Pond { ..pond, name: details.name, estimates: details.estimates })
  details
}

// Starts the pond's next crop. The last one is set aside, and its requests stay in the list of
// harvests.
export mutation restock(
  user: User,
  edit db: State,
  now: Now,
  zone: ServerZone,
  seen: Seen<OwnPond>,
  details: Details,
) {
  claim saves_only_expiry(old db, db, user.id, seen.value.id)
  claim if succeeds {
    is_unexpected(old db, user.id, seen.value.id, local_date(now, zone))
  }

  claim if succeeds {
    db.pond(user.id, seen.value.id)?.earlier?.replaced_on == local_date(now, zone)
  }

  (id, today) = (seen.value.id, calendar.today(now, zone))
  pond = access.pond(db, user, id)
  check_no_open_request(db, user, id, pond, today)
  seen.check_unchanged(shown(id, pond))
  check_details(db, user, id, details, today)
  expiry.move_on(edit db, user, id, pond.crop)
  Pond { crop, estimates, samples, last_undone, .. } = pond
  save(edit db, user, id, Pond {
    name: details.name,
    estimates: details.estimates,
    crop: max(crop, last_undone) + 1,
    earlier: EarlierCrop { crop, estimates, samples, replaced_on: today },
    last_undone,
  })
}

// Puts back the crop that `restock` set aside. It has its old number, and so its requests.
export mutation undo_restock(
  user: User,
  edit db: State,
  now: Now,
  zone: ServerZone,
  seen: Seen<OwnPond>,
  offered: Seen<UndoOffer>,
) {
  claim saves_only_expiry(old db, db, user.id, seen.value.id)
  claim succeeds == may_undo(old db, user, seen.value, offered.value, local_date(now, zone))
  claim db.ponds.differs_only_at(old db.ponds, (user.id, seen.value.id))

  // The store's rules then hold the rest of the pond to what it was before the new crop.
  claim if succeeds {
    db.pond(user.id, seen.value.id) is some(pond)
      and pond.crop == (old db).pond(user.id, seen.value.id)?.earlier?.crop
      and pond.samples.size == offered.value.returning_samples
  }

  (id, today) = (seen.value.id, calendar.today(now, zone))
  pond = access.pond(db, user, id)
  earlier = pond.earlier else fail calls.invalid("This pond has no new crop to undo.")
  offer = undo_offer(db, user, id, pond, today)
    else fail calls.invalid("It's too late. A new crop can only be undone for {days_to_undo} days.")
  if offer.refusal is some(reason) { fail calls.invalid(reason) }
  changed = "This pond has changed, so nothing was undone. Check it, and try again."
  seen.check_unchanged(shown(id, pond), changed)
  offered.check_unchanged(offer, changed)
  expiry.move_on(edit db, user, id, pond.crop)
  EarlierCrop { crop, estimates, samples, .. } = earlier
  save(edit db, user, id, Pond {
    name: pond.name,
    estimates,
    crop,
    samples,
    earlier: none,
    last_undone: pond.crop,
  })
}

export mutation remove(
  user: User,
  edit db: State,
  now: Now,
  zone: ServerZone,
  seen: Seen<OwnPond>,
) {
  claim saves_only_expiry(old db, db, user.id, seen.value.id)
  claim if succeeds {
    is_unexpected(old db, user.id, seen.value.id, local_date(now, zone))
  }

  id = seen.value.id
  pond = access.pond(db, user, id)
  check_no_open_request(db, user, id, pond, calendar.today(now, zone))
  seen.check_unchanged(shown(id, pond))
  expiry.move_on(edit db, user, id, pond.crop)
  db.ponds.remove((user.id, id))
}

// The user's pond, for a change that only makes sense while there are shrimp in it.
pub fn growing(db: State, user: User, id: Str) -> Pond {
  pond = access.pond(db, user, id)
  if has_weight(db, user, id, pond) {
    fail calls.invalid("This pond has been harvested. Start a new crop first.")
  }

  pond
}

fn has_weight(db: State, user: User, id: Str, pond: Pond) -> Bool {
  access.sale(db, user, id, pond.crop)?.request.status.has_weight == true
}

fn check_no_open_request(db: State, user: User, id: Str, pond: Pond, today: time.Date) {
  if access.open_request(db, user, id, pond.crop, today) is not none {
    fail calls.invalid(still_expected)
  }
}

// Apart from ponds, all that can have changed is that requests for this pond's crop have expired.
spec fn saves_only_expiry(was: State, now: State, farm_id: Str, pond_id: Str) -> Bool {
  now.differs_only_in_ponds(was)
    or (was.pond(farm_id, pond_id) is some(pond)
      and identical(now, State { ..was, ponds: now.ponds, requests: now.requests })
      and every id: Text {
        expiry.has_moved_on(was, now, id, farm_id, pond_id, pond.crop)
      })
}

// No request for the crop that's in this pond is open today.
spec fn is_unexpected(db: State, farm_id: Str, pond_id: Str, today: time.Date) -> Bool {
  opaque

  db.pond(farm_id, pond_id) is some(pond) and every id: Text {
    not is_open_in(db.crop_request(id, farm_id, pond_id, pond.crop), monday_number(today))
  }
}

// It's the farmer's own pond, it's as they were shown it, and nothing stands in the way.
spec fn may_undo(db: State, user: User, seen: OwnPond, offer: UndoOffer, today: time.Date) -> Bool {
  pond = db.pond(user.id, seen.id) else return false
  not access.is_buyer(user)
    and db.ponds.row((user.id, seen.id))?.owner == user.id
    and seen.crop == pond.crop
    and seen.details == Details { name: pond.name, estimates: pond.estimates }
    and seen.samples == pond.samples
    and is_offer_on(offer, db, user.id, seen.id, pond, today)
    and offer.refusal is none
}

// An undo is offered up to the 14th day after a new crop was started, and not otherwise. It comes
// with a refusal just when that crop is waiting, confirmed or weighed.
spec fn is_offer_on(
  offer: UndoOffer?,
  db: State,
  farm_id: Str,
  pond_id: Str,
  pond: Pond,
  today: time.Date,
) -> Bool {
  earlier = pond.earlier else return offer is none
  if day_number(today) > day_number(earlier.replaced_on) + 14 { return offer is none }
  offer is some(it)
    and it.returning_samples == earlier.samples.size
    and (it.refusal is none) == every id: Text {
      not is_open_in(db.crop_request(id, farm_id, pond_id, pond.crop), monday_number(today))
        and db.crop_request(id, farm_id, pond_id, pond.crop)?.status.has_weight != true
    }
}

fn check_details(db: State, user: User, id: Str, details: Details, today: time.Date) {
  // The buyer tells a farm's ponds apart by their names.
  is_taken = access.ponds(db, user).any((other_id, other) => {
    other_id != id and unicode.name_key(other.name) == unicode.name_key(details.name)
  })

  if is_taken {
    fail calls.invalid("You already have a pond with that name.", field: "name")
  }

  calendar.check_recent(details.estimates.stock.counted_on, today, "estimates.stock.counted_on")
}

pub fn save(edit db: State, user: User, id: Str, take pond: Pond) {
  claim identical(db.pond(user.id, id), some(old pond))

  db.ponds.put((user.id, id), Private(user.id, pond))
}

// ## What a report has to say

// A pond is valued from its own samples and estimates, today, by the list in force and by the
// grades that are confirmed for its crop. Once that crop is weighed, it has no forecast.
spec fn is_report_on(
  report: PondReport,
  db: State,
  farm_id: Str,
  pond: Pond,
  today: time.Date,
) -> Bool {
  opaque

  Pond { name, estimates, samples, .. } = pond
  report.today == today
    and report.pond.crop == pond.crop
    and report.pond.details == Details { name, estimates }
    and report.pond.samples == samples
    and is_offer_on(report.undo, db, farm_id, report.pond.id, pond, today)
    and every id: Text {
      if db.crop_request(id, farm_id, report.pond.id, pond.crop) is some(saved) {
        match saved.status {
          :awaiting | :disputed | :accepted => report.outlook is :harvested
          :confirmed => saved.confirmed is some(ladder)
            and is_outlook_of(
              report.outlook,
              db,
              pond,
              Deal { week: saved.terms.projection.week, ladder },
              today,
            )
          else => true
        }
      }
    }
    and (is_outlook_of(report.outlook, db, pond, none, today) or any id: Text {
      db.crop_request(id, farm_id, report.pond.id, pond.crop)?.status.is_sold() == true
    })
}

spec fn is_outlook_of(
  outlook: Outlook,
  db: State,
  pond: Pond,
  deal: Deal?,
  today: time.Date,
) -> Bool {
  opaque

  Pond { samples, estimates, .. } = pond
  identical(outlook, forecast.outlook(Facts {
    samples,
    estimates,
    ladder: prices.ladder_in(db),
    deal,
    today,
  }))
}
