// A request expires by the calendar, so it would wait again if the clock or TZ were set back. Once
// its farm has moved on, the expiry is saved.
import server/backend { User }
import server/private_rows { Private }
import server/rules
import ../share/crop { CropNumber }
import ./request { Request }
import ./rules/lookups { is_left_behind }
import ./state { database, State }

// Call this when the farm removes a pond, restocks it, undoes its crop or requests that again,
// after checking that none of the crop's requests is open today.
pub fn move_on(edit db: State, user: User, pond_id: Str, crop: CropNumber) {
  claim identical(db, State { ..old db, requests: db.requests })
  claim every id: Text { has_moved_on(old db, db, id, user.id, pond_id, crop) }

  spec was = db
  ids = db.requests.all_with_key(it => it.open_crop, (pond_id, crop)).keys()
  prove every id: Text {
    if db.crop_request(id, user.id, pond_id, crop)?.status == :waiting { ids.has(id) }
  }

  for done, id in ids {
    invariant identical(db, State { ..was, requests: db.requests })
    invariant every i in 0..done { has_moved_on(was, db, ids[i], user.id, pond_id, crop) }
    invariant every other: Text {
      identical(db.requests.row(other), was.requests.row(other))
        or has_moved_on(was, db, other, user.id, pond_id, crop)
    }

    if db.requests.get(id)?.owner == user.id { save_as_expired(edit db, id) }
  }
}

// Saves the expiries that an earlier release didn't, before the server takes any call. There's no
// limit to how many there are, so each change takes only some.
pub fn catch_up() {
  saved = database.state()
  ids = saved.requests
    .all_with_key(it => it.is_settled, false)
    .keys()
    .filter(id => is_left_behind(saved, id))
  for some_ids in ids.chunks(1_000) {
    database.change(rules.no_caller(), (db, _) => expire_left_behind(edit db, some_ids))
  }
}

fn expire_left_behind(edit db: State, ids: [Text]) {
  claim identical(db, State { ..old db, requests: db.requests })
  claim every id: Text {
    identical(db.requests.row(id), (old db).requests.row(id))
      or (is_left_behind(old db, id) and expired_if_waiting(old db, db, id))
  }

  was = copy db
  for id in ids {
    invariant identical(db, State { ..was, requests: db.requests })
    invariant every other: Text {
      identical(db.requests.row(other), was.requests.row(other))
        or (is_left_behind(was, other) and expired_if_waiting(was, db, other))
    }

    if is_left_behind(was, id) { save_as_expired(edit db, id) }
  }
}

// This adds no step, since a history would then tell the buyer when the pond was emptied.
pub fn save_as_expired(edit db: State, id: Str) {
  claim identical(db, State { ..old db, requests: db.requests })
  claim db.requests.differs_only_at(old db.requests, id)
  claim expired_if_waiting(old db, db, id)

  stored = db.requests.get(id) else return
  if stored.read(private_rows.read_as(stored.owner)) is some(saved) and saved.status is :waiting {
    db.requests.put(id, Private(stored.owner, Request { ..saved, status: :expired }))
  }
}

// The request with this id has expired if it was waiting for this crop, and is otherwise the same.
pub spec fn has_moved_on(
  was: State,
  now: State,
  id: Str,
  farm_id: Str,
  pond_id: Str,
  crop: CropNumber,
) -> Bool {
  if was.crop_request(id, farm_id, pond_id, crop) is not none {
    expired_if_waiting(was, now, id)
  } else {
    identical(now.requests.row(id), was.requests.row(id))
  }
}

spec fn expired_if_waiting(was: State, now: State, id: Str) -> Bool {
  if was.request(id) is some(saved) and saved.status is :waiting {
    now.requests.row(id)?.owner == was.requests.row(id)?.owner
      and identical(now.request(id), some(Request { ..saved, status: :expired }))
  } else {
    identical(now.requests.row(id), was.requests.row(id))
  }
}
