// The weekly samples of a farmer's pond. Each call has the number of the crop that was on the
// screen when the farmer began, since another may have taken its place.
import calls { Seen }
import server/backend { Now, ServerZone, User }
import ../share/crop { CropNumber, Sample }
import ./access
import ./calendar
import ./ponds
import ./state { Pond, State }

// A sample may be entered late, so it goes in by its day.
export mutation add(
  user: User,
  edit db: State,
  now: Now,
  zone: ServerZone,
  pond_id: Text,
  crop: Seen<CropNumber>,
  sample: Sample,
) {
  claim db.differs_only_in_ponds(old db)
  claim if succeeds { changes_only_crop(old db, db, user.id, pond_id, crop.value) }

  crop.check_unchanged(
    access.pond(db, user, pond_id).crop,
    "This pond's crop has changed, so the sample wasn't added. Check the pond, and enter it again.",
  )
  pond = ponds.growing(db, user, pond_id)
  calendar.check_recent(sample.day, calendar.today(now, zone), "day")
  if pond.samples.any(it => it.day == sample.day) {
    fail calls.invalid("That day has a sample. To change it, remove it first.", field: "day")
  }

  samples = (pond.samples + [sample]).sorted_by(it => it.day)
  ponds.save(edit db, user, pond_id, Pond { ..pond, samples })
}

export mutation remove(
  user: User,
  edit db: State,
  pond_id: Text,
  crop: Seen<CropNumber>,
  seen: Seen<Sample>,
) {
  claim db.differs_only_in_ponds(old db)
  claim if succeeds { changes_only_crop(old db, db, user.id, pond_id, crop.value) }

  crop.check_unchanged(
    access.pond(db, user, pond_id).crop,
    "This pond's crop has changed, so nothing was removed. Check it, and try again.",
  )
  pond = ponds.growing(db, user, pond_id)
  saved = pond.samples.first_where(it => it.day == seen.value.day) else return
  seen.check_unchanged(saved)
  samples = pond.samples.filter(it => it.day != saved.day)
  ponds.save(edit db, user, pond_id, Pond { ..pond, samples })
}

// This crop is the one in the pond, and no pond has changed but for that crop's samples.
spec fn changes_only_crop(
  was: State,
  now: State,
  farm_id: Text,
  pond_id: Text,
  crop: CropNumber,
) -> Bool {
  before = was.pond(farm_id, pond_id) else return false
  after = now.pond(farm_id, pond_id) else return false
  before.crop == crop
    and identical(after, Pond { ..before, samples: after.samples })
    and now.ponds.differs_only_at(was.ponds, (farm_id, pond_id))
}
