// How the store's rules find rows. access.stet has lookups much like these, but the rules don't use
// them, since a mistake there would then be in the rules too.
import time
import server/private_rows { Private }
import ../../share/crop { CropNumber }
import ../calendar { day_number, monday_number_at }
import ../request { is_open_in, Request }
import ../state { Pond, State }

// Only the rules and `is_left_behind` may use this, which a claim in main.stet checks.
pub fn inside<T: Copy + Owned>(stored: Private<T>?) -> T? {
  row = try stored
  row.read(private_rows.read_as(row.owner))
}

// If `inside` lost a row, the rules would let anything be done to it. These are lemmas because a
// claim on `inside` itself makes their proofs far slower.
pub proof fn rules_see_every_request(owner: Text, saved: Request) {
  claim inside(some(Private(owner, saved))) is some(found) and identical(found, saved)
}

pub proof fn rules_see_every_pond(owner: Text, saved: Pond) {
  claim inside(some(Private(owner, saved))) is some(found) and identical(found, saved)
}

// The id of a request for this crop that's open in every time zone.
pub fn surely_open_request(
  db: State,
  farm_id: Str,
  pond_id: Str,
  crop: CropNumber,
  at: Moment,
) -> Text? {
  claim if result is some(id) {
    is_open_in(db.crop_request(id, farm_id, pond_id, crop), monday_number_at(at + 14h))
  }

  claim if result is none {
    every id: Text {
      not is_open_in(db.crop_request(id, farm_id, pond_id, crop), monday_number_at(at + 14h))
    }
  }

  ids = db.requests.all_with_key(it => it.open_crop, (pond_id, crop)).keys()
  prove every id: Text {
    if db.crop_request(id, farm_id, pond_id, crop) is some(saved) and saved.status.is_open() {
      ids.has(id)
    }
  }

  for done, id in ids {
    invariant every i in 0..done {
      not is_open_in(db.crop_request(ids[i], farm_id, pond_id, crop), monday_number_at(at + 14h))
    }

    stored = db.requests.get(id)
    is_for_crop = inside(stored)?.pond_id == pond_id and inside(stored)?.crop == crop
    if stored?.owner == farm_id and is_for_crop and is_surely_open(inside(stored), at) { return id }
  }

  none
}

// Whether a request for this crop is saved as waiting or confirmed, however long ago its week was.
pub fn has_open_request(
  db: State,
  farm_id: Str,
  pond_id: Str,
  crop: CropNumber,
  except: Text?,
) -> Bool {
  claim result == any id: Text {
    id != except and db.crop_request(id, farm_id, pond_id, crop)?.status.is_open() == true
  }

  ids = db.requests.all_with_key(it => it.open_crop, (pond_id, crop)).keys()
  prove every id: Text {
    (ids.has(id) and db.requests.row(id)?.owner == farm_id)
      == (db.crop_request(id, farm_id, pond_id, crop)?.status.is_open() == true)
  }

  ids.any(id => id != except and db.requests.get(id)?.owner == farm_id)
}

// The id of the request that has a weight for this crop, whether or not the farm has accepted it.
pub fn weighed_request(db: State, farm_id: Str, pond_id: Str, crop: CropNumber) -> Text? {
  claim every id: Text {
    (result == id) == (db.crop_request(id, farm_id, pond_id, crop)?.status.has_weight == true)
  }

  (id, stored) = try db.requests.find(it => it.sold_crop, (pond_id, crop))
  if stored.owner == farm_id and inside(stored)?.status.has_weight == true { id } else { none }
}

// Whether this request is saved as waiting, though its crop has gone or has been requested again.
pub fn is_left_behind(db: State, id: Str) -> Bool {
  stored = db.requests.get(id)
  asked = inside(stored) else return false
  if asked.status is not :waiting { return false }
  newest_first = db.requests.all_with_key(it => it.crop, (asked.pond_id, asked.crop)).reversed()
  inside(db.ponds.get((stored?.owner else "", asked.pond_id)))?.crop != asked.crop
    or newest_first.limit(1).keys().first() != id
}

// A request that may have expired somewhere doesn't count.
pub fn is_surely_open(saved: Request?, at: Moment) -> Bool {
  claim result == is_open_in(saved, monday_number_at(at + 14h))

  asked = saved else return false
  asked.status is :confirmed or (asked.status is :waiting and days_until(asked, at + 14h) >= 0)
}

// This is 0 during the request's week, and negative after it.
pub fn days_until(asked: Request, clock: Moment) -> Int {
  claim result == day_number(asked.terms.projection.week) - monday_number_at(clock)

  time.days_between(time.date(clock).monday(), asked.week())
}
