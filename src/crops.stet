// Starting a pond's next crop, and undoing that. The calls for both are in ponds.stet.
import calls { Seen }
import time
import server/backend { User }
import ./access { FarmRequest }
import ./calendar { day_number, monday_number }
import ./expiry
import ./ponds { Details, OwnPond }
import ./request { is_open_in }
import ./state { EarlierCrop, Pond, State }

const days_to_undo = 14
const still_expected = "The buyer is expecting this crop. Withdraw it or call it off first."

// What a farmer is told before undoing a new crop. `refusal` says why it can't be, as things stand.
pub data UndoOffer { returning_samples: Int, refusal: Text? }

// The last crop is set aside, and its requests stay in the list of harvests.
pub fn start(edit db: State, user: User, seen: Seen<OwnPond>, details: Details, today: time.Date) {
  id = seen.value.id
  pond = access.pond(db, user, id)
  check_no_open_request(db, user, id, pond, today)
  seen.check_unchanged(ponds.shown(id, pond))
  ponds.check_details(db, user, id, details, today)
  expiry.move_on(edit db, user, id, pond.crop)
  Pond { crop, estimates, samples, last_undone, .. } = pond
  ponds.save(edit db, user, id, Pond {
    name: details.name,
    estimates: details.estimates,
    crop: max(crop, last_undone) + 1,
    earlier: EarlierCrop { crop, estimates, samples, replaced_on: today },
    last_undone,
  })
}

// Puts back the crop that `start` set aside. It has its old number, and so its requests.
pub fn undo(
  edit db: State,
  user: User,
  seen: Seen<OwnPond>,
  offered: Seen<UndoOffer>,
  today: time.Date,
) {
  id = seen.value.id
  pond = access.pond(db, user, id)
  earlier = pond.earlier else fail calls.invalid("This pond has no new crop to undo.")
  offer = undo_offer(db, user, id, pond, today)
    else fail calls.invalid("It's too late. A new crop can only be undone for {days_to_undo} days.")
  if offer.refusal is some(reason) { fail calls.invalid(reason) }
  changed = "This pond has changed, so nothing was undone. Check it, and try again."
  seen.check_unchanged(ponds.shown(id, pond), changed)
  offered.check_unchanged(offer, changed)
  expiry.move_on(edit db, user, id, pond.crop)
  EarlierCrop { crop, estimates, samples, .. } = earlier
  ponds.save(edit db, user, id, Pond {
    name: pond.name,
    estimates,
    crop,
    samples,
    earlier: none,
    last_undone: pond.crop,
  })
}

pub fn undo_offer(db: State, user: User, id: Str, pond: Pond, today: time.Date) -> UndoOffer? {
  claim is_offer_on(result, db, user.id, id, pond, today)

  earlier = try pond.earlier
  if time.days_between(earlier.replaced_on, today) > days_to_undo { return none }
  refusal: Text? = if has_weight(access.sale(db, user, id, pond.crop)) {
    "The new crop has been weighed, so it can't be undone."
  } else if access.open_request(db, user, id, pond.crop, today) is not none {
    still_expected
  } else {
    none
  }

  UndoOffer { returning_samples: earlier.samples.size, refusal }
}

// Whether the crop that has this sale has been weighed, accepted or not.
pub fn has_weight(sale: FarmRequest?) -> Bool { sale?.request.status.has_weight == true }

pub fn check_no_open_request(db: State, user: User, id: Str, pond: Pond, today: time.Date) {
  if access.open_request(db, user, id, pond.crop, today) is not none {
    fail calls.invalid(still_expected)
  }
}

// ## What a change of crop has to do

// Apart from ponds, all that can have changed is that requests for this pond's crop have expired.
pub spec fn saves_only_expiry(was: State, now: State, farm_id: Str, pond_id: Str) -> Bool {
  now.differs_only_in_ponds(was)
    or (was.pond(farm_id, pond_id) is some(pond)
      and identical(now, State { ..was, ponds: now.ponds, requests: now.requests })
      and every id: Text {
        expiry.has_moved_on(was, now, id, farm_id, pond_id, pond.crop)
      })
}

// No request for the crop that's in this pond is open today.
pub spec fn is_unexpected(db: State, farm_id: Str, pond_id: Str, today: time.Date) -> Bool {
  opaque

  db.pond(farm_id, pond_id) is some(pond) and every id: Text {
    not is_open_in(db.crop_request(id, farm_id, pond_id, pond.crop), monday_number(today))
  }
}

// It's the farmer's own pond, it's as they were shown it, and nothing stands in the way.
pub spec fn may_undo(
  db: State,
  user: User,
  seen: OwnPond,
  offer: UndoOffer,
  today: time.Date,
) -> Bool {
  pond = db.pond(user.id, seen.id) else return false
  not access.is_buyer(user)
    and db.ponds.row((user.id, seen.id))?.owner == user.id
    and seen.crop == pond.crop
    and seen.details == Details { name: pond.name, estimates: pond.estimates }
    and seen.samples == pond.samples
    and is_offer_on(offer, db, user.id, seen.id, pond, today)
    and offer.refusal is none
}

// An undo is offered up to the 14th day after a new crop was started, and not otherwise. It comes
// with a refusal just when that crop is waiting, confirmed or weighed.
pub spec fn is_offer_on(
  offer: UndoOffer?,
  db: State,
  farm_id: Str,
  pond_id: Str,
  pond: Pond,
  today: time.Date,
) -> Bool {
  earlier = pond.earlier else return offer is none
  if day_number(today) > day_number(earlier.replaced_on) + 14 { return offer is none }
  offer is some(it)
    and it.returning_samples == earlier.samples.size
    and (it.refusal is none) == every id: Text {
      not is_open_in(db.crop_request(id, farm_id, pond_id, pond.crop), monday_number(today))
        and db.crop_request(id, farm_id, pond_id, pond.crop)?.status.has_weight != true
    }
}
