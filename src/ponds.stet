// The calls about a farmer's own ponds, and the editing of one. A pond's report is made in
// reports.stet, and its crops are started and undone in crops.stet. Their calls stay here, since a
// call's address has its file's name, and a page that's open across an upgrade still uses that.
import calls { Edit, Seen }
import time
import unicode
import server/backend { Now, ServerZone, Tx, User }
import server/private_rows { Private }
import ../share/crop { CropNumber, Estimates, PondName, Sample }
import ./access
import ./calendar { local_date }
import ./crops { is_unexpected, may_undo, saves_only_expiry, UndoOffer }
import ./expiry
import ./reports { Farm, is_report_on, PondReport, report }
import ./state { Pond, State }

const max_ponds = 200

// What the form for a pond has.
pub data Details { name: PondName, estimates: Estimates }

pub data OwnPond { key id: Text, crop: CropNumber, details: Details, samples: List<Sample> }

fn details_of(pond: Pond) -> Details { Details { name: pond.name, estimates: pond.estimates } }

pub fn shown(id: Str, pond: Pond) -> OwnPond {
  OwnPond { id, crop: pond.crop, details: details_of(pond), samples: pond.samples }
}

// ## Reports

// Gives the ponds in the order that they were added.
export query list(user: User, db: State, now: Now, zone: ServerZone) -> Farm {
  claim succeeds == not access.is_buyer(user)
  claim if fails {
    fails calls.CallError(refusal) and identical(refusal, access.not_for_buyers())
  }

  claim if succeeds {
    every it in result.reports {
      db.pond(user.id, it.pond.id) is some(pond)
        and is_report_on(it, db, user.id, pond, local_date(now, zone))
    }
  }

  today = calendar.today(now, zone)
  Farm {
    today,
    reports: access.ponds(db, user).map((id, pond) => report(db, user, id, pond, today)),
  }
}

export query one(user: User, db: State, now: Now, zone: ServerZone, id: Text) -> PondReport {
  claim if succeeds {
    result.pond.id == id
      and db.pond(user.id, id) is some(pond)
      and is_report_on(result, db, user.id, pond, local_date(now, zone))
  }

  report(db, user, id, access.pond(db, user, id), calendar.today(now, zone))
}

// ## Adding, editing and removing

export mutation add(
  user: User,
  edit db: State,
  edit tx: Tx,
  now: Now,
  zone: ServerZone,
  details: Details,
) -> Text {
  claim db.differs_only_in_ponds(old db)
  claim if succeeds {
    (old db).pond(user.id, result) is none
      and db.ponds.differs_only_at(old db.ponds, (user.id, result))
      and db.pond(user.id, result) is some(pond)
      and identical(pond, Pond { name: details.name, estimates: details.estimates })
  }

  if access.ponds(db, user).size >= max_ponds {
    fail calls.invalid("A farm can have up to {max_ponds} ponds.")
  }

  id = tx.new_id()
  check_details(db, user, id, details, calendar.today(now, zone))
  pond = Pond { name: details.name, estimates: details.estimates }
  db.ponds.insert((user.id, id), Private(user.id, pond))
  id
}

export mutation update(
  user: User,
  edit db: State,
  now: Now,
  zone: ServerZone,
  id: Text,
  change: Edit<Details>,
) -> Details {
  claim db.differs_only_in_ponds(old db)

  pond = growing(db, user, id)
  details = change.over(details_of(pond))
  check_details(db, user, id, details, calendar.today(now, zone))
  save(edit db, user, id, Pond { ..pond, name: details.name, estimates: details.estimates })
  details
}

export mutation remove(
  user: User,
  edit db: State,
  now: Now,
  zone: ServerZone,
  seen: Seen<OwnPond>,
) {
  claim saves_only_expiry(old db, db, user.id, seen.value.id)
  claim if succeeds {
    is_unexpected(old db, user.id, seen.value.id, local_date(now, zone))
  }

  id = seen.value.id
  pond = access.pond(db, user, id)
  crops.check_no_open_request(db, user, id, pond, calendar.today(now, zone))
  seen.check_unchanged(shown(id, pond))
  expiry.move_on(edit db, user, id, pond.crop)
  db.ponds.remove((user.id, id))
}

// The user's pond, for a change that only makes sense while there are shrimp in it.
pub fn growing(db: State, user: User, id: Str) -> Pond {
  pond = access.pond(db, user, id)
  if crops.has_weight(access.sale(db, user, id, pond.crop)) {
    fail calls.invalid("This pond has been harvested. Start a new crop first.")
  }

  pond
}

pub fn check_details(db: State, user: User, id: Str, details: Details, today: time.Date) {
  // The buyer tells a farm's ponds apart by their names.
  is_taken = access.ponds(db, user).any((other_id, other) => {
    other_id != id and unicode.name_key(other.name) == unicode.name_key(details.name)
  })

  if is_taken {
    fail calls.invalid("You already have a pond with that name.", field: "name")
  }

  calendar.check_recent(details.estimates.stock.counted_on, today, "estimates.stock.counted_on")
}

pub fn save(edit db: State, user: User, id: Str, take pond: Pond) {
  claim identical(db.pond(user.id, id), some(old pond))

  db.ponds.put((user.id, id), Private(user.id, pond))
}

// ## Crops

export mutation restock(
  user: User,
  edit db: State,
  now: Now,
  zone: ServerZone,
  seen: Seen<OwnPond>,
  details: Details,
) {
  claim saves_only_expiry(old db, db, user.id, seen.value.id)
  claim if succeeds {
    is_unexpected(old db, user.id, seen.value.id, local_date(now, zone))
  }

  claim if succeeds {
    db.pond(user.id, seen.value.id)?.earlier?.replaced_on == local_date(now, zone)
  }

  crops.start(edit db, user, seen, details, calendar.today(now, zone))
}

export mutation undo_restock(
  user: User,
  edit db: State,
  now: Now,
  zone: ServerZone,
  seen: Seen<OwnPond>,
  offered: Seen<UndoOffer>,
) {
  claim saves_only_expiry(old db, db, user.id, seen.value.id)
  claim succeeds == may_undo(old db, user, seen.value, offered.value, local_date(now, zone))
  claim db.ponds.differs_only_at(old db.ponds, (user.id, seen.value.id))

  // The store's rules then hold the rest of the pond to what it was before the new crop.
  claim if succeeds {
    db.pond(user.id, seen.value.id) is some(pond)
      and pond.crop == (old db).pond(user.id, seen.value.id)?.earlier?.crop
      and pond.samples.size == offered.value.returning_samples
  }

  crops.undo(edit db, user, seen, offered, calendar.today(now, zone))
}
